// Package retrystorm previews what a set of timeouts and retry policies does to a graph of services.
package retrystorm

// #cgo LDFLAGS: ${SRCDIR}/native/libretrystorm.a
// #include <stdlib.h>
// #include "native/retrystorm.h"
import "C"

import (
	"embed"
	"encoding/json"
	"errors"
	"fmt"
	"runtime"
	"unicode/utf8"
	"unsafe"
)

// Go overlooks a package's subfolders unless they're embedded. This makes `go mod vendor` copy the
// built library, and the build cache notice a new one. The linker leaves the unused copy out.
//
//go:embed native
var _ embed.FS

// Each error from this package wraps one of these. The first two have messages that suit a customer.
var (
	ErrInvalidScenario = errors.New("invalid scenario")
	ErrTooLarge        = errors.New("too large")
	ErrInvalidOptions  = errors.New("invalid options")
	// ErrInternal means that the library had a bug or ran out of memory. Only that call is lost.
	ErrInternal = errors.New("internal error")
)

var refusals = map[C.retrystorm_Refusal]error{
	C.retrystorm_Refusal_invalid_scenario: ErrInvalidScenario,
	C.retrystorm_Refusal_invalid_options:  ErrInvalidOptions,
	C.retrystorm_Refusal_too_large:        ErrTooLarge,
}

// Simulate runs a scenario until no work is left. Any number of goroutines may call it at once.
func Simulate(scenario Scenario, options Options) (*Report, error) {
	// The encoder would replace the bad bytes, and so make different names the same.
	for _, name := range scenario.names() {
		if !utf8.ValidString(name) {
			return nil, fmt.Errorf("%w: the name %q isn't UTF-8", ErrInvalidScenario, name)
		}
	}
	scenarioJSON, err := json.Marshal(scenario)
	if err != nil {
		return nil, fmt.Errorf("%w: %w", ErrInternal, err)
	}
	optionsJSON, err := json.Marshal(options)
	if err != nil {
		return nil, fmt.Errorf("%w: %w", ErrInternal, err)
	}
	reportJSON, err := simulateJSON(scenarioJSON, optionsJSON)
	if err != nil {
		return nil, err
	}
	var report Report
	if err := json.Unmarshal(reportJSON, &report); err != nil {
		return nil, fmt.Errorf("%w: %w", ErrInternal, err)
	}
	return &report, nil
}

// ParseScenario reads a scenario that a person wrote as JSON. Unlike json.Unmarshal, it refuses a
// setting that's unknown, repeated or out of range, or that's missing and has no default.
func ParseScenario(data []byte) (Scenario, error) {
	checkedJSON, err := call(func(heap *C.retrystorm_Heap, result *C.retrystorm_TextOrError) C.retrystorm_TryStatus {
		return C.retrystorm_try_read_scenario(heap, lend(data), result)
	})
	if err != nil {
		return Scenario{}, err
	}
	var scenario Scenario
	if err := json.Unmarshal(checkedJSON, &scenario); err != nil {
		return Scenario{}, fmt.Errorf("%w: %w", ErrInternal, err)
	}
	return scenario, nil
}

func simulateJSON(scenario, options []byte) ([]byte, error) {
	return call(func(heap *C.retrystorm_Heap, result *C.retrystorm_TextOrError) C.retrystorm_TryStatus {
		return C.retrystorm_try_simulate(heap, lend(scenario), lend(options), result)
	})
}

// call runs one of the library's exports with a heap of its own, and returns a copy of its text.
func call(export func(*C.retrystorm_Heap, *C.retrystorm_TextOrError) C.retrystorm_TryStatus) ([]byte, error) {
	// The reason that a call stopped is kept by its thread.
	runtime.LockOSThread()
	defer runtime.UnlockOSThread()

	// The library keeps pointers to the heap, so that can't be in Go's memory. Freeing it frees
	// the result too.
	heap := (*C.retrystorm_Heap)(C.calloc(1, C.sizeof_retrystorm_Heap))
	if heap == nil {
		return nil, fmt.Errorf("%w: out of memory", ErrInternal)
	}
	defer C.free(unsafe.Pointer(heap))
	defer C.retrystorm_free_heap(heap)

	var result C.retrystorm_TextOrError
	if export(heap, &result) != C.retrystorm_RETURNED {
		return nil, fmt.Errorf("%w: %s", ErrInternal, C.GoString(C.retrystorm_stopped()))
	}
	if result.kind == C.retrystorm_TextOrError_failed {
		failure := (*C.retrystorm_Error)(unsafe.Pointer(&result.anon0))
		return nil, fmt.Errorf("%w: %s", refusals[failure.refusal], copyText(failure.message))
	}
	return copyText(*(*C.retrystorm_Text)(unsafe.Pointer(&result.anon0))), nil
}

func lend(data []byte) C.retrystorm_Bytes {
	return C.retrystorm_Bytes{data: (*C.uint8_t)(unsafe.SliceData(data)), size: C.size_t(len(data))}
}

func copyText(text C.retrystorm_Text) []byte {
	return append([]byte(nil), unsafe.Slice((*byte)(unsafe.Pointer(text.data)), text.size)...)
}
