# Reviews

## 2027-01-07, at b904853: no bug found

Tried through the Go package and the preview, on a release build:
- 30,000 small scenarios against a throwaway model of NOTES.md's rules, with ties, budgets, deadlines,
  drops and `retry_after_ms`, but no jitter or other random setting. For 29,986, the whole report was
  the model's under some order of ties. The other 14 have too many orders to search, and are undecided.
- Known answers from queueing theory: a mean queue of 1.59 (M/D/1 gives 1.6), and 19.9% rejected
  (Erlang B gives 19.9%). README.md's table for the storm example is right too.
- Times and budgets of 1,000,000,000, a million attempts in several shapes, a chain and a cycle of
  100,000 services, 20,000 calls from one service, 200,000 clients or faults, and a 100 KB name. The
  slowest took 8 s.
- Odd names and seeds, bad options, and JSON that's repeated, cut short, deeply nested or out of range.
- 32 goroutines at once, mixing good calls with refused ones. Each report was the same.

### For the owner to decide
Each of these follows NOTES.md, but could mislead or hurt a user.
1. **Within one request, the shorter route always wins a tie.** Let api call db and proxy in parallel,
   where proxy takes no time and calls db, and db has 1 worker, 10 ms of work and a queue limit of 0.
   Both attempts reach db in the same millisecond. Of 1,000 requests, 100 ms apart, db rejects proxy's
   attempt every time and api's never, for each of three seeds and both listed orders. If api's two
   calls may retry once after 10 ms, proxy's paths get all of the extra attempts. README.md, as
   reviewed, says that the order favors no route. Should such ties be random too?
2. **A budget with a burst of 0 silently turns retries off.** In Go, `RetryBudget{Percent: 100}` has
   that burst. On the storm example's callers it sends no retries, and 18,249 requests succeed. With a
   burst of 1, only 5,048 do. So a forgotten field shows a generous budget as a cure. JSON has to give
   the burst. Should a percentage above 0 with a burst of 0 be refused?
3. **Nothing caps a call's memory.** A chain of 8,000 services (700 KB of JSON), with one request and a
   `TopPaths` of 8,000, took 3.3 GB and 14 s, and can't be canceled. With the default options, nothing
   that I tried took over 450 MB. Is it enough to leave that to the backend?
