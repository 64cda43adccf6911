# Notes

## Open questions
None.

## Rules that must always hold
1. Every original request ends exactly once, as a success, a failure or a timeout.
2. A late reply never revives an attempt that has timed out.
3. A retry is sent only when its attempt limit, its call's deadline and its sender's retry budget all
   allow it.
4. Work goes on after its requester has given up, unless a service that honors deadlines drops the job
   or leaves out its calls. All work is counted once, as useful or wasted.
5. A service never runs more jobs than it has workers, or queues more than its limit.
6. The same scenario always gives the same preview, and never a part of one.
7. No path that's left out of a report has more extra attempts than one that's in it.
8. The order in which a service's parallel calls are listed favors none of them.
9. No attempt is sent at or after its call's deadline, and no call ends after it, whether the deadline
   is its own or was passed down.
10. A service that honors deadlines never starts a job that has no time left, or less than its minimum.
11. Saved previews keep their numbers. A scenario that uses no `deadline_ms`, `honor_deadlines` or
    `min_time_left_ms` gives the numbers that it gave before those settings existed, for the same seed.
    Likewise for `retry_after_ms`. The exception is a scenario that rule 13 refuses.
12. When a rejection or a drop ends an attempt, its retry is never sent sooner than the service asked.
13. No scenario gets a report if it has a budget with a percentage above 0 and a burst of 0, or a call
    with `jitter` or a `max_backoff_ms` above 0 and a `backoff_ms` of 0. That's so even if the client is
    switched off, nobody calls the service or the call can't retry.

## Other rules
### Time and ties
- Time is in whole milliseconds. The network takes none, and a job may take none.
- Ties within a millisecond go in this order. So a worker that's just been freed can take an attempt that
  arrives at the same time, and the seed matters even with no random setting.
  1. Faults begin and end.
  2. Timeouts come next, then replies, then the ends of work, each with the earliest attempt first.
  3. New attempts come last, in a random order that favors no caller. A call that takes no time is still
     a new attempt, so it can lose a tie with the next request, which finds that job's worker busy.
     Among one request's attempts, the earliest call goes first, so a direct call wins a tie with one
     that goes through another service. Each job makes its parallel calls in a random order of its own,
     and other calls in their listed order.
- A change of timeouts, retries or workers leaves the original requests' times as they were.

### Jobs
- A rejection or a drop does no work, and replies at once with a failure. A job whose child call failed
  or timed out replies with a failure too.
- An abandoned job keeps its place in the queue and counts toward its limit, so an attempt that finds
  the queue full is rejected, however little time it has. Unless its service honors deadlines, the job
  then runs, and makes and retries its calls.
- A fault affects a job according to when it gets a worker, and for the whole of its own work.

### Retries
- Failures, rejections, drops and timeouts are all retried, and the last attempt decides a call's
  outcome. When an attempt ends, and before any wait, the attempt limit is checked, then the deadline,
  and then the budget, which is charged then. If one of them says no, the call ends at once. A retry
  that would be sent at or after the deadline, given its wait, counts as `out_of_time`.
- A retry budget is the sender's: a client's, or a service's, which all of that service's calls share.
  It doesn't limit the retries that arrive.
- A retry's wait is the longer of its backoff, after jitter, and the `retry_after_ms` that a rejection or
  a drop asked for, counted from the reply. What's asked holds back just that one retry:
  `max_backoff_ms` doesn't shorten it, later backoffs don't grow from it, and it isn't passed up.
  Timeouts, injected errors, jobs that fail and drops whose reply is late ask for no wait. A job keeps
  its worker while its call waits, which is blocked time.

### Deadlines
- A call's `deadline_ms` runs from its first attempt, and 0 means none. An attempt that expires at the
  deadline is an ordinary timeout. A deadline that no attempt, full backoff or wait that was asked for
  reaches changes no numbers, even with jitter.
- At a service that honors deadlines, a job's deadline is the moment when its attempt expires. Each of
  its calls has that deadline, or its own if that's sooner. Other services pass none down. When a job is
  dropped, the worker goes at once to the next in the queue.
- A job's own work is never interrupted. If its deadline has come when it would make a call, it makes
  none, and fails. The minimum plays no part in that, and no retry counts as `out_of_time`.

### The report
- A run goes on until all work is done, and the totals include it, though the timeline ends when the
  last client stops.
- Useful work is work whose reply was used all the way up to an original request that succeeded. So a
  prompt, good reply to a service whose own requester has given up is wasted.
- A dropped job is never a wasted job or a late reply. Paths and the timeline count it as an attempt,
  which leaves the queue when it's dropped.
- A path is a list of names, so two calls from one service to another count as one path with twice
  the load. Only a route that some attempt took is a path, so none is reported with 0 attempts.
- A path's extra attempts are its attempts less its client's requests, and may be negative. Of two paths
  with equal extra attempts, the one with more attempts comes first, and then the one whose first
  attempt was sent earlier.

### What's refused
- Bad options are reported before a bad scenario, and too many attempts before too many samples. A
  scenario's message is about its first problem in this list. For items 5 to 7, services come before
  clients.
  1. A name isn't UTF-8. Go checks this one even before the options.
  2. A setting is wrong by itself, which is all that `ParseScenario` checks. No number but the seed may
     be over 1,000,000,000. A fault's or a client's `until_ms` has to be after its `from_ms`, even if
     it's switched off by having no delay and no errors, or a rate of 0, which is otherwise accepted.
  3. Two services or clients share a name.
  4. A fault is on a service that doesn't exist.
  5. A budget breaks rule 13. The message names its owner. A budget of 0% may have any burst.
  6. A call breaks rule 13. The message names the caller, the service that it calls and the setting,
     which is `jitter` if the call has both.
  7. A call is to a service that doesn't exist.
  8. Services call each other in a cycle.
  9. The delays of one service's faults add up to over 1,000,000,000 ms.
  10. A service has a retry budget and makes no calls. Any other sender may have one, even if none of
      its calls can retry.
  11. A service has a `min_time_left_ms` above 0, and doesn't honor deadlines.
  12. A service has a `retry_after_ms` above 0 and no queue limit, and doesn't honor deadlines. A limit
      of 0 is a limit, and so is one that's never reached.

### The preview command
- Its flags replace the file's settings before items 3 to 12 are checked, so they can mend a file that
  would be refused. `-budget` gives its budget, with a burst of 10, to every client and to every service
  that makes calls. `-deadlines` replaces every service's `honor_deadlines` and `min_time_left_ms`.
- It exits with 2 if it isn't given just one file, or for a flag that it can't read, an `-interval` of 0
  or a `-deadlines` that's out of range. It exits with 1 for any other problem, and prints no report
  either way.
