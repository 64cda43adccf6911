# Retry Storm Sandbox

A library for Go that simulates requests passing through services with queues, timeouts and retries.
It shows how a brief slowdown can become an outage that sustains itself, so that a console can preview
timeout settings before they're applied.

You supply services, worker counts, retry policies, traffic and faults. You get back how each
client's requests ended, each service's useful and wasted work, the call paths that multiply the load
most, and a timeline.

## Try it
You need Stet, Go and a C compiler.

    stet release retrystorm.stet --lib c -o hosts/go/native
    cd hosts/go
    go run ./cmd/preview ../../examples/storm.json
    go run ./cmd/preview -budget 10 ../../examples/storm.json

The example's database is slow from 10 s to 12 s. Retries then keep its queue full for good, as these
lines of the first run show. In the second, retry budgets of 10% end the outage at about 16 s.

    time  requests that succeeded    api in  queue  auth in  queue  db in  queue
    8s    #################### 100%  1042    0      1043     0      1041   0
    10s   ....................   1%  1864    0      1862     0      5519   1000
    38s   ....................   0%  2102    0      2101     0      6308   1000

    path                load   attempts  retries
    users > api > db    4.74x  94760     59808

## Call it from Go
Build it as above, and put `require retrystorm v0.0.0` and `replace retrystorm => PATH/hosts/go` in
your go.mod. Any number of goroutines may call `Simulate` at once.

```go
package main

import (
	"fmt"
	"log"

	"retrystorm"
)

func main() {
	report, err := retrystorm.Simulate(retrystorm.Scenario{
		Services: []retrystorm.Service{{Name: "db", Workers: 2, WorkMs: 10}},
		Clients: []retrystorm.Client{{
			Name: "users", PerSecond: 100, UntilMs: 10_000,
			Call: retrystorm.CallPolicy{Service: "db", TimeoutMs: 100, MaxAttempts: 3},
		}},
		Faults: []retrystorm.Fault{{Service: "db", FromMs: 2000, UntilMs: 2500, DelayMs: 200}},
	}, retrystorm.Options{})
	if err != nil {
		log.Fatal(err)
	}
	fmt.Printf("%+v\n", report.Clients[0].Requests)
	fmt.Println(report.Services[0].Wasted.WorkMs, "ms wasted")
	fmt.Println(report.Paths[0].Path, report.Paths[0].Amplification)
}
```

[scenario.go](hosts/go/scenario.go) describes every setting, and [report.go](hosts/go/report.go) every
result. [NOTES.md](NOTES.md) has the finer rules, such as those for ties.

A bad scenario gives `ErrInvalidScenario`, with a message that says what's wrong. One that needs more
than `Options.MaxAttempts` or `Options.MaxSamples` gives `ErrTooLarge`, and no partial report. The
default of a million attempts takes 1 to 3 s and about 130 MB. A call can't be canceled.

## What's checked
**Proved,** for one call, one budget or one service at a time:
- Once a request or a child call has ended, its outcome never changes.
- A reply to an attempt that has timed out, or that comes at or after its deadline, changes nothing.
- After a failure or a timeout, a call retries if its attempt limit and the budget that it's given
  both allow it, and otherwise ends. The retry is charged to that budget.
- A budget never pays for more retries than its burst plus its percentage of first attempts.
- A service never has more busy workers than it owns, or a longer queue than its limit.

The compiler also checks that a simulation uses no clock, file or outside randomness.

**Checked on every run:** no report is made while an original request has no outcome.

**Only tested:** the event loop that joins those parts, which includes firing each timeout and
charging the right budget; useful and wasted work; the paths; the timeline; the checks on a scenario;
and the Go package. Whole reports are compared with a separate, plain model on thousands of small
scenarios that have no randomness, and the rules are tested on thousands more that do. The Go tests
include concurrent calls and runs of the largest default size.
