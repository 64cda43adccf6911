#!/bin/sh
# Builds the library, and runs the Go tests against it. It runs in the package's folder.
set -eu

stet build --lib c retrystorm.stet -o hosts/go/native
cd hosts/go
go vet ./...
go test -count=1 ./...
