# Notes

## Open questions
None.

## Rules that must always hold
1. Every original request ends exactly once, as a success, a failure or a timeout.
2. A late reply never revives an attempt that has timed out.
3. A retry is sent only when its attempt limit, its call's deadline and the service's retry budget all
   allow it.
4. Work goes on after its requester has given up, unless a service that honors deadlines drops the job
   or leaves out its calls. All work is counted once, as useful or wasted.
5. A service never runs more jobs than it has workers, or queues more than its limit.
6. The same scenario always gives the same preview, and never a part of one.
7. No path that's left out of a report has more extra attempts than one that's in it.
8. The order in which a service's parallel calls are listed favors none of them.
9. No attempt is sent at or after its call's deadline, and no call ends after it, whether the deadline
   is its own or was passed down.
10. A service that honors deadlines never starts a job that has no time left, or less than its minimum.
11. A scenario that uses no `deadline_ms`, `honor_deadlines` or `min_time_left_ms` gives the numbers
    that it gave before those settings existed, for the same seed. Likewise for `retry_after_ms`. The
    exception is a scenario that rule 13 refuses.
12. When a rejection or a drop ends an attempt, its retry is never sent sooner than the service asked.
13. No scenario gets a report if it has a budget with a percentage above 0 and a burst of 0, or a call
    with `jitter` or a `max_backoff_ms` above 0 and a `backoff_ms` of 0.

## Other rules
- Time is in whole milliseconds. The network takes none, and a job may take none.
- Within a millisecond, faults begin and end first. Then come timeouts, replies, the ends of work and
  new attempts, in that order. So a reply is late at the moment when its attempt expires, and a worker
  that's just been freed can take an attempt that arrives at the same time.
- New attempts of the same millisecond go in a random order that favors no caller, so the seed matters
  even with no random setting. Those that serve one original request go with the earliest call first,
  so a direct call wins a tie with one that goes through another service. Timeouts, replies and the
  ends of work go with the earliest attempt first.
- A call that takes no time is still a new attempt. So it can lose a tie with the next request, which
  then finds the worker of the job that made the call still busy.
- Each job sends its parallel calls in a random order of its own, which the seed decides. Calls that
  are made in turn keep their listed order.
- Queues are first in, first out. A full one rejects a new attempt at once, as a failure.
- Nothing is ever canceled. An abandoned job keeps its place in the queue. Unless its service honors
  deadlines, it then runs, and makes and retries its calls. The run goes on until all such work is
  done, and the totals include it, though the timeline ends when the last client stops.
- Failures, rejections, drops and timeouts are all retried, and the last attempt decides a call's
  outcome. A job whose child call timed out replies with a failure.
- A rejection or a drop asks its sender to wait the service's `retry_after_ms`, counted from the reply,
  and 0 means none. That one retry of that one call waits the longer of that and its own backoff, after
  jitter. `max_backoff_ms` doesn't shorten what was asked, and later backoffs don't grow from it. A job
  keeps its worker while its call waits, which is blocked time.
- Timeouts, injected errors and jobs that fail ask for no wait, so none is passed up. Nor does a drop
  whose reply is late, since the timeout has already ended that attempt.
- A call's `deadline_ms` runs from its first attempt, and 0 means none. An attempt expires at its
  timeout or at that deadline, whichever is sooner, and either is an ordinary timeout.
- A retry that would be sent at or after the deadline, given the jitter that was drawn and the wait that
  the service asked for, isn't sent, and the call ends at once. The attempt limit is checked first,
  then the deadline, then the budget. So such a retry counts as `out_of_time`, and is neither charged
  nor refused.
- A deadline that no attempt, full backoff or wait that was asked for reaches changes no numbers, even
  with jitter.
- At a service that honors deadlines, a job's deadline is the moment when its attempt expires. Each of
  its calls has that deadline, or its own if that's sooner. Other services pass none down.
- Such a service drops a job when it would get a worker, if it has no time left or less than
  `min_time_left_ms`, and the worker goes at once to the next in the queue. Until then the job counts
  toward the queue's limit, so one that finds the queue full is rejected, however little time it has.
- A dropped job does no work, and replies at once with a failure. It's never a wasted job or a late
  reply. Paths and the timeline count it as an attempt, which leaves the queue when it's dropped.
- A job's own work is never interrupted. If its deadline has come when it would make a call, it makes
  none, and fails. The minimum plays no part in that, and no retry counts as `out_of_time`.
- A retry budget is the sender's: a client's, or a service's, which all of that service's calls share.
  It doesn't limit the retries that arrive.
- The budget is asked, and charged, when an attempt fails, before any wait. If it refuses, the call
  ends then. A budget of 0% may have any burst, and with a burst of 0 it turns retries off.
- Useful work is work whose reply was used all the way up to an original request that succeeded. So a
  prompt, good reply to a service whose own requester has given up is wasted.
- A fault affects a job according to when it gets a worker, and for the whole of its own work.
- A path is a list of names, so two calls from one service to another count as one path with twice
  the load. Only a route that some attempt took is a path, so none is reported with 0 attempts.
- Paths are ranked by their extra attempts, the most first. That's a path's attempts less its client's
  requests, and it may be negative. Of two with equal extra attempts, the one with more attempts comes
  first, and then the one whose first attempt was sent earlier.
- A change of timeouts, retries or workers leaves the original requests' times as they were.
- A scenario is refused if its services call each other in a cycle, if two services or clients share
  a name, if a name isn't UTF-8, or if the delays of one service's faults add up to over
  1,000,000,000 ms. That's also the largest number that any setting but the seed can have, so that no
  sum overflows.
- A fault or a client whose `until_ms` equals its `from_ms` is refused, even if it's switched off. One
  millisecond is long enough. A fault with no delay and no errors is accepted, and so is a client with
  a rate of 0, since that's how a customer switches them off.
- A retry budget on a service that makes no calls is refused. A service that makes calls may have one
  even if none of them can retry, and so may any client.
- Rule 13 applies even if the client is switched off, nobody calls the service or the call can't retry.
  The message names the budget's owner, or else the caller, the service that it calls and the setting,
  which is `jitter` if the call has both.
- A `min_time_left_ms` above 0 is refused on a service that doesn't honor deadlines.
- A `retry_after_ms` above 0 is refused on a service that has no queue limit and doesn't honor
  deadlines. A limit of 0 is a limit, and so is one that's never reached.
- `preview -budget` gives its budget to every client, and to every service that makes calls. That
  replaces their own, so it accepts a file in which one of them has a percentage with no burst.
- `preview -deadlines` replaces every service's `honor_deadlines` and `min_time_left_ms`, so it accepts
  a file that has only the latter, or a `retry_after_ms` with no queue limit. Calls keep their own
  `deadline_ms`, and services their `retry_after_ms`.
- The library doesn't cap a call's memory, and the backend can't cancel a call. It's for the backend
  to limit a scenario's size and keep its options small. README.md has the figures.
