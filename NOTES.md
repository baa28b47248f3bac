# Notes

## Open questions about the spec

- **Whose failure is a call that lost time to two faults?** It goes to the one that lost it the most,
  since nothing says how it would have ended otherwise. So a Catalog that's 20 times slower, and
  fails nobody under 500 ms timeouts, is named second once the Product DB is 20 times slower too.
  And at 120 customers a second with 3 s timeouts, where it would fill the Gateway's queue alone, it
  isn't named while a slow Product DB holds that queue up more. If the two rules on blame are meant
  to go by what the slowness would do alone, the first case breaks one and the second the other.

## Rules that must always hold

- Every customer request ends exactly once, as a success, a failure or a timeout.
- A service whose only failures come from something it calls is never named as the cause, even if
  it's slow.
- A service whose own slowness keeps failing requests is named as a cause, whatever fails below it.
- An open breaker passes only its trial calls.

## Other rules that a user would notice

- Customers wait 3 s and never retry. Being turned away by a full queue is a failure, and so is an
  error that began as a timeout further down.
- A worker is tied up while it waits on its own calls, which it makes one at a time.
- The Storefront carries on without Suggestions. Every other call is required.
- A retry comes 50 ms after any failure, including a breaker's refusal. With backoff the pause
  starts at about 200 ms and doubles.
- A new timeout or slowdown doesn't affect a wait or a piece of work that has already begun.
- Each service but the Gateway has one breaker, which its callers share. It opens when 10 of the
  last 20 calls failed, closes after three good trials, and rests again if one fails.
  Calls that were already in the queue are still served. Switching a breaker off closes it.
- A service that drops abandoned calls does so before it starts work or makes another call. It
  doesn't interrupt work. A breaker's trial is never dropped, and nor is a call that it's waiting on.
  A caller that's waiting on a dropped call stops too, even if that call was optional.
- A piece of work counts as wasted, in full, if anyone above it gave up before it was done.
- A call counts as coming from retries if it's a retry or is made for one. The load's multiple is
  all the calls that reached a service, divided by its first tries.
- Rates and the diagnosis cover the last three whole seconds. A symptom needs three failures too.
- Slowness is a service's own failure when it makes calls fail, even if those are further up. Three
  such failures make it a cause. Whatever explains the most failures comes first.
- A failure is traced only to its own service or to one that it depends on. A queue whose workers
  aren't stuck on anything belongs to its own service.
- A call's wait in a queue is blamed on whatever held up the workers for the longest part of it.
- A full queue belongs to whatever the workers are stuck on. But for now, a service that retries have
  overloaded is named, even with no fault, unless those retries came from trouble below it.
- A stopped call is blamed where the service's latest failure began, until a trial shows otherwise.
  So a repaired service may stay named until the rest of each breaker on the way has ended.
- The totals stop at the last whole second, as the charts do.
- A timeout is named as the cause, in place of a service, if it's shorter than an average healthy
  call, or if two thirds of it went on ordinary work.
- It's an outage when the rounded share of customers served is under 50%. Only all is 100%, and
  only none is 0%.
- Dots are slower than the calls that they stand for, and each layer of the map is drawn 0.6 s
  behind the one above. So dots that were sent before a breaker opened can still be seen arriving.
- The list of requests holds still under the pointer, under the keyboard's focus, and while a tree is open.
  After a tree that the pointer opened, only the pointer holds it, until she moves into or within it
  with Tab, Up, Down, Page Up, Page Down, Home or End, or opens a tree by the keys.
- While the first drill waits for its outage, the coach goes back to its first step once five of the
  clock's seconds in a row have ended with "All is well" and the Product DB slowed less than 4 times.
  The shop, its clock and her settings carry on.
- An incident's faults and traffic are locked until it's solved. Every drill starts from the same
  seed, and nothing is kept after a reload.
- The shop starts paused on a device that asks for reduced motion, and stands still in a hidden tab.
