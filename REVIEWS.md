# Reviews

The owner has since settled all seven of the questions below. NOTES.md and README.md have the answers.

## 2027-01-07, at b904853: no bug found

Tried through the Go package and the preview, on a release build:
- 30,000 small scenarios against a throwaway model of NOTES.md's rules, with ties, budgets, deadlines,
  drops and `retry_after_ms`, but no jitter or other random setting. For 29,986, the whole report was
  the model's under some order of ties. The other 14 have too many orders to search, and are undecided.
- Known answers from queueing theory: a mean queue of 1.59 (M/D/1 gives 1.6), and 19.9% rejected
  (Erlang B gives 19.9%). README.md's table for the storm example is right too.
- Times and budgets of 1,000,000,000, a million attempts in several shapes, a chain and a cycle of
  100,000 services, 20,000 calls from one service, 200,000 clients or faults, and a 100 KB name. The
  slowest took 8 s.
- Odd names and seeds, bad options, and JSON that's repeated, cut short, deeply nested or out of range.
- 32 goroutines at once, mixing good calls with refused ones. Each report was the same.

### For the owner to decide
Each of these follows NOTES.md, but could mislead or hurt a user.
1. **Within one request, the shorter route always wins a tie.** Let api call db and proxy in parallel,
   where proxy takes no time and calls db, and db has 1 worker, 10 ms of work and a queue limit of 0.
   Both attempts reach db in the same millisecond. Of 1,000 requests, 100 ms apart, db rejects proxy's
   attempt every time and api's never, for each of three seeds and both listed orders. If api's two
   calls may retry once after 10 ms, proxy's paths get all of the extra attempts. README.md, as
   reviewed, says that the order favors no route. Should such ties be random too?
2. **A budget with a burst of 0 silently turns retries off.** In Go, `RetryBudget{Percent: 100}` has
   that burst. On the storm example's callers it sends no retries, and 18,249 requests succeed. With a
   burst of 1, only 5,048 do. So a forgotten field shows a generous budget as a cure. JSON has to give
   the burst. Should a percentage above 0 with a burst of 0 be refused?
3. **Nothing caps a call's memory.** A chain of 8,000 services (700 KB of JSON), with one request and a
   `TopPaths` of 8,000, took 3.3 GB and 14 s, and can't be canceled. With the default options, nothing
   that I tried took over 450 MB. Is it enough to leave that to the backend?

## 2027-01-07, at ee27f1d: no bug found

Tried what the review above left out, through the Go package and the preview, on a release build:
- The random settings: 1,000 scenarios with jitter, spread work, injected errors and random arrivals,
  mixed with budgets, deadlines and `retry_after_ms`. Over 200 seeds each, the means of the clients' and
  services' numbers were those of a throwaway model, within chance. That could miss a slight bias.
- 10,000 such scenarios, with seeds at both ends of the range. With the newer settings left out, builds
  from before deadlines and before `retry_after_ms` gave the same numbers. Splitting or reordering faults,
  or adding a far deadline, changed nothing. Paths added up to their services, a fine timeline added up
  to a coarse one, and `MaxAttempts` was exact.
- A long-lived backend: 800,000 calls, good and refused, and 20,000 short-lived threads left it at 12 MB.
  Running out of memory gave `ErrInternal`, and the next call was right. So were 20,000 goroutines
  started at once, and calls under the profiler, the race detector and strict cgo checks.
- Graphs with 500,000 paths or 320,000 calls (3 s at most), README.md's Go example from another module,
  and the preview with odd flags, a pipe and a full disk.

README.md's list of what's proved wasn't checked again, as the issue asked.

### For the owner to decide
None of these breaks NOTES.md, but each could mislead or hinder a user. The three above are still open.
1. **Near the tipping point, one run can call unsafe settings safe.** In the storm example, set the
   fault's `delay_ms` to 10. All 20,000 requests succeed for 8 of the seeds from 0 to 19, including the
   file's own. For the other 12, only 5,421 to 6,184 do. Adding a last service that nobody calls,
   `{"name": "idle", "workers": 1}`, also changes the random numbers: with the file's seed, 20,000 becomes
   5,601. So a customer may blame an outage on an edit that has no part in it. Should the console be
   told to run several seeds, and should such an edit leave the others' numbers alone?
2. **A call that takes no time fares worse than a slower one.** A client sends api 100 evenly spaced
   requests a second for 10 s, with 1 attempt and a timeout of 1,000 ms. Service api has 1 worker and a
   queue limit of 0, and calls cache, which has 100 workers. If api works for 9 ms and cache for 1 ms,
   none of the 1,000 is rejected, nor if api works for 10 ms and makes no call. If api works for 10 ms and
   cache for 0 ms, the default, 339 are. Each job holds its worker for 10 ms in all three, but in the last
   its call ties with the next request. Should a job that's under way win that tie?
3. **`jitter` and `max_backoff_ms` silently do nothing without `backoff_ms`.** A call with 10 attempts,
   jitter and a `max_backoff_ms` of 5,000 spends them all on a full queue in one millisecond, and fails.
   With a `backoff_ms` of 1 it succeeds (db has 1 worker, 100 ms of work and a queue limit of 0, and the
   requests are at 0 and 10 ms). A customer could conclude that backoff doesn't help. Should that be
   refused, as an unusable minimum or `retry_after_ms` is?
4. **A backend that vendors its modules can't build.** README.md's example runs, but after
   `go mod vendor` it stops at `native/retrystorm.h: No such file or directory`. Does the backend vendor?
