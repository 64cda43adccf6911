# Retry Storm Sandbox

A library for Go that simulates requests passing through services with queues, timeouts and retries.
It shows how a brief slowdown can become an outage that sustains itself, so that a console can preview
timeout settings before they're applied.

You supply services, worker counts, retry policies, traffic and faults. You get back how each
client's requests ended, each service's useful and wasted work, the call paths that add the most
extra attempts, and a timeline. A report is one random draw, so
[run several seeds](#a-report-is-one-draw-so-run-several-seeds) before you call settings safe.

## Try it
You need Stet, Go and a C compiler.

    stet release retrystorm.stet --lib c -o hosts/go/native
    cd hosts/go
    go run ./cmd/preview ../../examples/storm.json
    go run ./cmd/preview -budget 10 ../../examples/storm.json
    go run ./cmd/preview -deadlines 15 ../../examples/storm.json

The example's database is slow from 10 s to 12 s. Retries then keep its queue full for good, as these
lines of the first run show. In the second, retry budgets of 10% on the callers end the outage at
about 16 s.

    time  requests that succeeded    api in  queue  auth in  queue  db in  queue
    8s    #################### 100%  1042    0      1043     0      1041   0
    10s   ....................   1%  1865    0      1863     0      5513   1000
    38s   ....................   0%  2105    0      2105     0      6273   1000

    path                load   attempts  retries
    users > api > db    4.74x  94760     59808

### Deadlines, and why they need a minimum
The database spends that outage on jobs that nobody awaits any more. The third run cures that:
`-deadlines MS` makes every service pass its requester's deadline down to its own calls, and drop a job
that has no time left, or less than MS, when a worker is free for it.

| Options | Succeeded, of 20,000 | Dropped by db | Late replies from db | The outage |
|-|-:|-:|-:|-|
| none | 5,048 | 0 | 24,919 | lasts |
| `-deadlines 0` | 5,148 | 65,261 | 24,351 | lasts |
| `-deadlines 15` | 19,497 | 4,426 | 165 | ends with the fault, at 12 s |
| `-deadlines 15 -budget 10` | 19,185 | 949 | 165 | ends with the fault, at 12 s |

Dropping only the jobs that have expired isn't enough. The first live job in a long queue is about to
expire too, so the database starts it and replies late all the same. Its work takes 10 to 14 ms, so
with a minimum of 15 it starts only jobs that it can finish.

In a scenario, those are a service's `honor_deadlines` and `min_time_left_ms`. Any call may also have a
`deadline_ms`, which covers all of its attempts and backoffs.

### Retry after
A service that has a queue limit or honors deadlines may set `retry_after_ms`, so that senders don't
spend all of their attempts before there's room. An attempt that it rejects or drops is then retried
after that long or the call's own backoff, whichever is longer, if the call's deadline leaves time.

## Call it from Go
Build it as above, and put `require retrystorm v0.0.0` and `replace retrystorm => PATH/hosts/go` in
your go.mod. If you vendor your modules, `go mod vendor` copies the built library too, so run it after
each build. Any number of goroutines may call `Simulate` at once.

```go
package main

import (
	"fmt"
	"log"

	"retrystorm"
)

func main() {
	report, err := retrystorm.Simulate(retrystorm.Scenario{
		Services: []retrystorm.Service{{Name: "db", Workers: 2, WorkMs: 10}},
		Clients: []retrystorm.Client{{
			Name: "users", PerSecond: 100, UntilMs: 10_000,
			Call: retrystorm.CallPolicy{Service: "db", TimeoutMs: 100, MaxAttempts: 3},
		}},
		Faults: []retrystorm.Fault{{Service: "db", FromMs: 2000, UntilMs: 2500, DelayMs: 200}},
	}, retrystorm.Options{})
	if err != nil {
		log.Fatal(err)
	}
	fmt.Printf("%+v\n", report.Clients[0].Requests)
	fmt.Println(report.Services[0].Wasted.WorkMs, "ms wasted")
	fmt.Println(report.Paths[0].Path, report.Paths[0].Amplification)
}
```

[scenario.go](hosts/go/scenario.go) describes every setting, and [report.go](hosts/go/report.go) every
result. [NOTES.md](NOTES.md) has the finer rules, such as those for ties. Read a scenario that
someone wrote as JSON with `ParseScenario`, since `json.Unmarshal` takes a missing setting for zero.

A bad scenario gives `ErrInvalidScenario`, with a message that says what's wrong. That includes some
settings whose report would mislead: a budget's percentage needs a burst of at least 1, and `jitter` or
a `max_backoff_ms` above 0 needs a `backoff_ms`. To turn retries off, give a budget of 0% and a burst of 0.

A scenario that needs more than `Options.MaxAttempts` or `Options.MaxSamples` gives `ErrTooLarge`, and
no partial report. The default of a million attempts takes 1 to 3 s and 140 to 250 MB. A very large
scenario takes more, such as 460 MB for 200,000 clients, and so does a large `Options.TopPaths`, such
as 700 MB for every path of a chain of 4,000 services. Nothing here caps a call's memory, so the
backend has to limit it, and a call can't be canceled.

### A report is one draw, so run several seeds
Near the tipping point, luck decides whether a slowdown becomes an outage. With the storm example's
`delay_ms` at 10, all 20,000 requests succeed for the file's own seed. But 12 of the seeds from 0 to 19
end in an outage, in which only 5,421 to 6,184 do.

Adding, removing or reordering services or clients can change the draw as a new seed does. Add a last
service that nobody calls to that scenario, and with the same seed, 5,601 succeed instead of 20,000.

So run several seeds before you call settings safe or blame an edit. Judge settings by their worst run,
and an edit by the runs of all the seeds before and after it. More seeds can find a rarer outage, but
no number of them rules one out.

```go
for seed := int64(0); seed < 20; seed++ {
	scenario.Seed = seed
	report, err := retrystorm.Simulate(scenario, retrystorm.Options{})
	if err != nil {
		log.Fatal(err)
	}
	requests := report.Clients[0].Requests
	fmt.Printf("seed %d: %d of %d succeeded\n", seed, requests.Succeeded, requests.Total)
}
```

## What's checked
A *call* is a client's request, or one that a service makes. It sends one *attempt* at a time, and an
attempt that a service accepts is a *job*. An attempt *expires* at its timeout or its call's deadline,
whichever is sooner.

**Proved** of the event loop that `Simulate` runs, for every scenario that gets a report:
- Each client makes just the number of requests that its rate and times call for. Every request and
  child call ends, and its outcome never changes afterward. The report counts each request once, as
  its own client's success, failure or timeout.
- An attempt is set to time out when it expires, and once it has timed out, nothing revives it. A reply
  that's delivered at or after its expiry is noted as late and does nothing else. A call succeeds when
  a good reply is delivered in time, and in no other way.
- No call makes more attempts than its policy allows.
- A call's deadline is its own, counted from its first attempt, or the one that a service which honors
  deadlines passed down, whichever is sooner. No attempt is sent at or after it, and no call ends
  after it.
- A service that honors deadlines never starts a job that has no time left, or less than its minimum.
  No other job is ever recorded as dropped.
- When an attempt ends with a reply that's recorded as a rejection or a drop, its retry waits at least
  that service's `retry_after_ms`, counted from the reply.
- Each retry is paid for by the budget of its own sender: the client, or the service whose job made
  the call. That budget has the scenario's settings, earns only from its owner's first attempts, and
  never holds more than its burst. So nobody retries more than their burst plus their percentage of
  first attempts. The report gives each sender's own count of retries sent.
- A budget with a percentage above 0 never turns retries off: it refuses none until it has paid for one.
- A service's count of busy workers never passes the scenario's number, nor its queue the limit.
- The report counts each attempt once at its service, as rejected, dropped, useful or wasted. The
  useful and the wasted work add up to the work that the run recorded.

**Also proved:**
- No scenario gets a report if it has a percentage above 0 with no burst, or `jitter` or a
  `max_backoff_ms` above 0 with no `backoff_ms`. Those two checks refuse nothing else. Their messages
  are only tested.
- The event loop can't run forever.
- For one call: after a failure or a timeout it does retry if its limit, its deadline and its budget
  allow it, and otherwise ends with that outcome. A retry that the deadline stops is counted as out of
  time, and the budget neither pays for it nor refuses it. Its wait is the longer of the backoff that
  was drawn and what the reply asked for. The length of the backoff is only tested.
- For the ranking of paths: they come in order of extra attempts, which are a path's attempts less its
  client's requests. One that an attempt took is left out only if the list is full, and then it has no
  more extra attempts than any that's in. Finding the paths, counting their attempts and passing the
  list on to the report are only tested.
- For one queue: it's first in, first out, and rejects a job only when it's full.

The compiler also checks that a simulation uses no clock, file or outside randomness.

**Where the proofs stop.** They begin at the decoded scenario and end at the report before it's
encoded. They don't show that a scenario isn't wrongly refused, or that nothing panics. Indexes and
overflow are checked at run time, where a failure gives `ErrInternal` and no report.

**Only tested:**
- That nothing but a service's queue rejects an attempt, and that each rejection and drop is recorded
  as one. The proved rules on drops, `retry_after_ms` and the report's counts rely on that record.
- That requests begin at the right times, that work, faults and backoffs take the right times, and
  that events happen in order.
- That the order within a millisecond favors no client, whatever its route, and that the order in which
  parallel calls are listed favors none of them. But among one request's attempts, the call that was
  made first goes first, so a direct call wins a tie with one that goes through another service. And a
  call that takes no time is still a new attempt, so it can lose a tie with the next request, which
  then finds that job's worker busy.
- Which replies are good: that a rejection, a drop, an injected error, a failed child call or a call
  that there's no time to make gives a failure.
- That only a rejection or a drop asks for a wait, and for no more than `retry_after_ms`.
- That every job that's accepted is dropped or runs to its end, even if it's abandoned, holds one
  worker meanwhile, and makes the right calls, and that a dropped job passes its worker on at once.
- Which work is useful and which is wasted; blocked time, late replies, and retries that were refused
  or out of time in the report; each path's numbers, and the order of paths that tie; and the timeline.
- That a scenario with no deadline settings, or no `retry_after_ms`, gives the numbers that it gave
  before those existed, if it's still accepted.
- Faults and the random settings: error percentages and how they add up, jitter, and that no two
  clients or services share their random numbers.
- The other checks on a scenario, the limits on a run, the JSON and the Go package.

Whole reports are compared with a separate, plain model on thousands of small scenarios, with and
without random settings, deadlines and `retry_after_ms`, and the rules are tested on thousands more.
The Go tests check that every setting reaches the library and every result comes back, and include
concurrent calls and runs of the largest default size. They also run this page's Go examples, the first
from a vendored copy too.
