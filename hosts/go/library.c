// cgo compiles the C files beside a package, so this brings in the generated ones.
#include "native/retrystorm_rt.c"
#include "native/retrystorm_try.c"
