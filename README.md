# Retry Storm Sandbox

This is a library for Go that simulates requests passing through services with queues, timeouts and
retries. It shows how a brief slowdown can become an outage that sustains itself, so that a console can
preview timeout settings before they're applied.

You supply a *scenario* of services, worker counts, retry policies, traffic and faults. You get back a
*report* of how each client's requests ended, each service's useful and wasted work, the call paths
that add the most extra attempts, and a timeline. A report is one random draw, so
[run several seeds](#a-report-is-one-draw-so-run-several-seeds) before you call settings safe.

## Call it from Go
You need Stet, Go and a C compiler. Run these commands from this folder, to build the library and make
a Go module that uses it. Your own backend needs the same `require` and `replace` in its go.mod.

    stet release retrystorm.stet --lib c -o hosts/go/native
    mkdir -p tmp/backend
    cd tmp/backend
    go mod init backend
    go mod edit -require=retrystorm@v0.0.0 -replace=retrystorm=../../hosts/go

Save this program there as main.go, and run it with `go run .`. It slows a database for half a second.

```go
package main

import (
	"fmt"
	"log"

	"retrystorm"
)

func main() {
	report, err := retrystorm.Simulate(retrystorm.Scenario{
		Services: []retrystorm.Service{{Name: "db", Workers: 2, WorkMs: 10}},
		Clients: []retrystorm.Client{{
			Name: "users", PerSecond: 100, UntilMs: 10_000,
			Call: retrystorm.CallPolicy{Service: "db", TimeoutMs: 100, MaxAttempts: 3},
		}},
		Faults: []retrystorm.Fault{{Service: "db", FromMs: 2000, UntilMs: 2500, DelayMs: 200}},
	}, retrystorm.Options{})
	if err != nil {
		log.Fatal(err)
	}
	fmt.Printf("%+v\n", report.Clients[0].Requests)
	fmt.Println(report.Services[0].Wasted.WorkMs, "ms wasted")
	fmt.Println(report.Paths[0].Path, report.Paths[0].Amplification)
}
```

The retries keep the database overloaded, so every request after the first two seconds times out:

    {Total:1000 Succeeded:200 Failed:0 TimedOut:800}
    25200 ms wasted
    [users db] 2.6

[scenario.go](hosts/go/scenario.go) describes every setting, and [report.go](hosts/go/report.go)
describes every result. [NOTES.md](NOTES.md) has the finer rules, such as those for ties. Any number of
goroutines may call `Simulate` at once. If you vendor your modules, `go mod vendor` copies the built
library too, so run it after each build.

### A report is one draw, so run several seeds
Near the tipping point, luck decides whether a slowdown becomes an outage. Set the `delay_ms` in
[the storm example](examples/storm.json) to 10, and all 20,000 requests succeed for the file's own seed.
But 12 of the seeds from 0 to 19 end in an outage, in which only 5,421 to 6,184 do.

Adding, removing or reordering services or clients can change the draw as a new seed does. Add a last
service that nobody calls to that scenario, and with the same seed, 5,601 succeed instead of 20,000.

So run several seeds before you call settings safe or blame an edit. Judge settings by their worst run,
and an edit by the runs of all the seeds before and after it. More seeds can find a rarer outage, but
no number of them rules one out.

This program tries 20 seeds. Save it in place of the first, and run `go run . ../../examples/storm.json`.
It reads the file with `ParseScenario`, since `json.Unmarshal` would take a missing setting for zero.

```go
package main

import (
	"fmt"
	"log"
	"os"

	"retrystorm"
)

func main() {
	data, err := os.ReadFile(os.Args[1])
	if err != nil {
		log.Fatal(err)
	}
	scenario, err := retrystorm.ParseScenario(data)
	if err != nil {
		log.Fatal(err)
	}
	for seed := int64(0); seed < 20; seed++ {
		scenario.Seed = seed
		report, err := retrystorm.Simulate(scenario, retrystorm.Options{})
		if err != nil {
			log.Fatal(err)
		}
		requests := report.Clients[0].Requests
		fmt.Printf("seed %d: %d of %d succeeded\n", seed, requests.Succeeded, requests.Total)
	}
}
```

### Errors and limits
A bad scenario gives `ErrInvalidScenario`, with a message that says what's wrong. That includes some
settings whose report would mislead: a budget's percentage needs a burst of at least 1, and `jitter` or
a `max_backoff_ms` above 0 needs a `backoff_ms`. To turn retries off, give a budget of 0% and a burst of 0.

A scenario that needs more than `Options.MaxAttempts` or `Options.MaxSamples` gives `ErrTooLarge`, and
no partial report. The default of a million attempts takes 1 to 3 s and 140 to 250 MB. A very large
scenario takes more, such as 460 MB for 200,000 clients, and so does a large `Options.TopPaths`, such
as 700 MB for every path of a chain of 4,000 services. Nothing here caps a call's memory, so the
backend has to limit it, and a call can't be canceled.

## Watch a storm, and cure it
The preview command prints the report for a scenario in a JSON file. Once you've built the library,
run these commands from this folder:

    cd hosts/go
    go run ./cmd/preview ../../examples/storm.json
    go run ./cmd/preview -budget 10 ../../examples/storm.json
    go run ./cmd/preview -deadlines 15 ../../examples/storm.json

The example's database is slow from 10 s to 12 s. Retries then keep its queue full for good, as these
lines of the first run show:

    time  requests that succeeded    api in  queue  auth in  queue  db in  queue
    8s    #################### 100%  1042    0      1043     0      1041   0
    10s   ....................   1%  1865    0      1863     0      5513   1000
    38s   ....................   0%  2105    0      2105     0      6273   1000

    path                load   attempts  retries
    users > api > db    4.74x  94760     59808

**Retry budgets** limit the retries that a caller sends. In the second run, budgets of 10% on the
callers end the outage at about 16 s.

**Deadlines** stop the database from spending the outage on jobs that nobody awaits any more.
`-deadlines MS` makes every service pass its requester's deadline down to its own calls, and drop a job
that has no time left, or less than MS, when a worker is free for it. In a scenario, those are a
service's `honor_deadlines` and `min_time_left_ms`. Any call may also have a `deadline_ms`, which covers
all of its attempts and backoffs.

| Options | Succeeded, of 20,000 | Dropped by db | Late replies from db | The outage |
|-|-:|-:|-:|-|
| none | 5,048 | 0 | 24,919 | lasts |
| `-deadlines 0` | 5,148 | 65,261 | 24,351 | lasts |
| `-deadlines 15` | 19,497 | 4,426 | 165 | ends with the fault, at 12 s |
| `-deadlines 15 -budget 10` | 19,185 | 949 | 165 | ends with the fault, at 12 s |

Dropping only the jobs that have expired isn't enough. The first live job in a long queue is about to
expire too, so the database starts it and replies late all the same. Its work takes 10 to 14 ms, so
with a minimum of 15 it starts only jobs that it can finish.

**A service can say when to retry,** so that senders don't spend all of their attempts before there's
room. If it has a queue limit or honors deadlines, it may set `retry_after_ms`. An attempt that it
rejects or drops is then retried after that long or the call's own backoff, whichever is longer, if the
call's deadline leaves time.

## What's proved, and what's only tested
A *call* is a client's request, or one that a service makes. It sends one *attempt* at a time, and an
attempt that a service accepts is a *job*. An attempt *expires* at its timeout or its call's deadline,
whichever is sooner.

### Proved
These hold for every scenario that gets a report.

- **Every request ends exactly once.** Each client makes just the number of requests that its rate and
  times call for. Every call ends, its outcome never changes, and the event loop can't run forever.
- **A late reply revives nothing.** An attempt is set to time out when it expires, and a reply from then
  on is only noted as late. A call succeeds by a good reply in time, and in no other way.
- **Retries keep to their limits.** No call makes more attempts than its policy allows. Nobody retries
  more than their own budget's burst plus its percentage of their first attempts, and no budget saves
  up more than its burst. A budget with a percentage refuses no retry until it has paid for one.
- **A retry waits as it was asked.** After a reply in time that's recorded as a rejection or a drop, it
  waits at least that service's `retry_after_ms`.
- **Deadlines are kept.** No attempt is sent at or after its call's deadline, and no call ends after it,
  whether it's the call's own or was passed down. A service that honors deadlines never starts a job
  that has no time left, or less than its minimum, and no other job is recorded as dropped.
- **A service keeps to its size.** Its count of busy workers and its queue never pass their limits.
- **The report counts everything once.** That covers each client's requests by outcome, each sender's
  retries that were sent, and each service's attempts and the work that the run recorded.
- **No budget or backoff misleads** in the two ways under [Errors and limits](#errors-and-limits), and
  those two checks refuse nothing else.

These are proved of one part by itself, and how a whole run uses that part is only tested.

- **A call** does retry after a failure or a timeout if its limit, its deadline and its budget allow it.
  It waits the longer of the backoff that was drawn and what the reply asked for. A retry that the
  deadline stops is counted as out of time, and the budget neither pays for it nor refuses it.
- **A queue** is first in, first out, and rejects a job only when it's full.
- **The ranking of paths** puts the most extra attempts first. It leaves out a path that an attempt took
  only if the list is full of others with at least as many.

The proofs begin at the decoded scenario, and end at the report before it's encoded. They don't show
that a scenario isn't wrongly refused, or that nothing panics. Indexes and overflow are checked at run
time, where a failure gives `ErrInternal` and no report. The compiler also checks that a simulation uses
no clock, file or outside randomness.

### Only tested
Everything else is only tested, including some things that the proved rules rely on.

- **Timing and chance.** Tests cover when requests begin, how long work, faults and backoffs take, the
  order of events, the fairness of ties, and the random settings.
- **What becomes of an attempt.** Tests cover which replies are good, that only a queue rejects, that
  each rejection and drop is recorded as one, and that nothing else asks for a wait. They also check
  that a job holds one worker, makes the right calls, and runs to its end unless it's dropped.
- **The rest of the report.** Tests cover which work is useful and which is wasted, blocked time, late
  replies, retries that were refused or out of time, and the timeline. They also cover finding the
  paths, counting their attempts, ordering those that tie, and passing the ranking on to the report.
- **The way in and out.** Tests cover the other checks on a scenario, the messages, the limits on a
  run, the JSON, the Go package and the preview, and that saved previews keep their numbers.

Whole reports are compared with a separate, plain model on thousands of small scenarios, and the rules
are tested on thousands more. The Go tests include concurrent calls, runs of the largest default size
and this page's two programs. To check it all, run `stet prove` and then `stet test --scripts`.
