# Notes

## Open questions
- **Whose is "the service's retry budget"?** It's taken to be the budget of the service that sends
  the retry, shared by all of its calls, and not that of the service that receives it. A client can
  have one too.
- **What is "useful" work?** It's taken to be work whose reply was used all the way up to an original
  request that succeeded. So a prompt, good reply to a service whose own requester has given up is
  wasted.
- **Which paths multiply the load "most"?** They're ranked by attempts per original request, and not
  by volume, so a quiet client's path can come first. The report has both numbers.

## Rules that must always hold
1. Every original request ends exactly once, as a success, a failure or a timeout.
2. A late reply never revives an attempt that has timed out.
3. A retry is sent only when both its attempt limit and the service's retry budget allow it.
4. Work goes on after its requester has given up, and all work is counted once, as useful or wasted.
5. A service never runs more jobs than it has workers, or queues more than its limit.
6. The same scenario always gives the same preview, and never a part of one.
