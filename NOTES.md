# Notes

## Open questions about the spec

- **Can a slow service be the cause if no call to it fails?** Here it can, when its slowness makes
  its callers time out. It can't while calls to it do fail and all of those failures began elsewhere.
- **Whose failure is a full queue?** Here it belongs to whatever the workers are stuck on, so the
  Gateway is a symptom when it overflows because of a database. A service that calls nothing always
  owns its queue, so one that retries have overloaded is named as a cause, even with no fault,
  and even if a slow caller provoked those retries.
- **How far back does "any failed request" go?** The latest 500 can be opened, and the latest 50
  successes. Keeping them all would use memory without limit.

## Rules that must always hold

- Every customer request ends exactly once, as a success, a failure or a timeout.
- A service whose only failures come from something it calls is never named as the cause.
- An open breaker passes only its trial calls.

## Other rules that a user would notice

- Customers wait 3 s and never retry. Being turned away by a full queue is a failure, and so is an
  error that began as a timeout further down.
- A worker is tied up while it waits on its own calls, which it makes one at a time.
- The Storefront carries on without Suggestions. Every other call is required.
- A retry comes 50 ms after any failure, including a breaker's refusal. With backoff the pause
  starts at about 200 ms and doubles.
- A new timeout or slowdown doesn't affect a wait or a piece of work that has already begun.
- Each service but the Gateway has one breaker, which its callers share. It opens when 10 of the
  last 20 calls failed, closes after three good trials, and rests again if one fails.
  Calls that were already in the queue are still served. Switching a breaker off closes it.
- A service that drops abandoned calls does so before it starts work or makes another call. It
  doesn't interrupt work. A breaker's trial is never dropped, and nor is a call that it's waiting on.
- A piece of work counts as wasted, in full, if anyone above it gave up before it was done.
- A call counts as coming from retries if it's a retry or is made for one. The load's multiple is
  all the calls that reached a service, divided by its first tries.
- Rates and the diagnosis cover the last three whole seconds. A symptom needs three failures too.
- A failure is traced only to its own service or to one that it depends on. A queue whose workers
  aren't stuck on anything belongs to its own service.
- A call's wait in a queue is blamed on whatever held up the workers for the longest part of it.
- The totals stop at the last whole second, as the charts do.
- A timeout is named as the cause, in place of a service, if it's shorter than an average healthy
  call, or if two thirds of it went on ordinary work.
- It's an outage when fewer than half of the customers are served. Only all is 100%, and only none is 0%.
- Dots are slower than the calls that they stand for, and each layer of the map is drawn 0.6 s
  behind the one above. So dots that were sent before a breaker opened can still be seen arriving.
- The list of requests holds still under the pointer, under the keyboard's focus, and while a tree is open.
- An incident's faults and traffic are locked until it's solved. Every drill starts from the same
  seed, and nothing is kept after a reload.
- The shop starts paused on a device that asks for reduced motion, and stands still in a hidden tab.
