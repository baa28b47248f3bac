# Retry Storm

Retry Storm is a practice shift for an engineer who is new to being on call. Made-up requests travel
through the twelve services of an online shop, and you watch timeouts and retries turn one slow
database into an outage that outlives its cause. Then you tune the calls until the shop recovers,
while a console tells the cause from its symptoms.

It's a web page with no server, written in Stet. Stet's pages are experimental, and this one has
been tried only in Chromium.

## Run it

You need Stet, and Node 22.15 or later. In this folder, run:

    stet run --watch

1. Open http://127.0.0.1:8080. The console says "All is well". If the shop has started paused, press
   **Resume**.
2. Press **Slow the Product DB**, and wait ten seconds. The console now says "Outage". It names the
   Product DB as the only cause, and lists six other services as symptoms. The charts show that 0% of
   customers are served, and that retries have multiplied the database's load about 27 times.
3. Press **Open a failed request**. Its tree shows that one customer's request became 43 calls, of
   which 38 came from retries.

From there, the coach at the top leads you out of the storm. Five incidents to solve alone come next,
and then free play.

## What's proved and what's only tested

Stet's prover shows that these hold for every input:

- The ledger of requests ends each one exactly once, as a success, a failure or a timeout.
- A call that only passes on a failure from below is never blamed on its own service, and the
  diagnosis names nothing that has fewer than three failures blamed on it.
- An open breaker passes only its trial calls.
- A retry budget grants at most 10 retries plus its share of the first tries that it's told of.
- While "Checkouts first" is on, a queue gives a free worker to a checkout's call if one is waiting.
- Neither a call's error nor the time that it loses to its own slow work is ever blamed on a retry
  storm at its service.

Those proofs cover the parts. For the most part, it's only tested that the simulation uses those parts
for every call, and that the page draws what they say. So no rule is proved from end to end. Most
claims take their numbers, such as three trials, from the code's constants, and tests pin those.

Retries, dropping, most of the blame for a queue, the console's evidence, the share of checkouts, the
other measurements, the drills and the coach are only tested. [The rules](#the-rules) say just where
each proof stops.

## Using it

- **The map** has a dot for every call. Pick a service to slow it down or give it errors. A dashed
  ring marks a retry storm, and a service shows what's left of its budget while that's on.
- **Tune the calls** to one service or to all: the timeout, retries, a retry budget, backoff,
  dropping abandoned calls, and circuit breakers.
- **Checkouts first** is one switch for the whole shop, which puts checkouts ahead in every queue.
- **The charts** show how many customers and checkouts are served, how retries multiply the load,
  and how much work is for callers who gave up. A dashed line marks each of your changes.
- **The console** names the cause, gives its evidence, and lists the symptoms. A cause is a service,
  a timeout that's too short, or a retry storm at a service.
- **Click a request** to open its tree of calls, which can go on growing after its customer has left.
  The list has the latest 500 requests that failed or timed out, and the latest 50 successes.
  A refused retry has a line where it would have been, and isn't counted as a call.

At 1280×720, the map, the charts, the first two causes and the controls all fit the window.
From 320 px wide, every row of a tree can be read in full. On a narrow phone, a row's bars go below
its words.

## The rules

The rules in bold must always hold, and below each is what's proved of it and what's only tested.
The other rules are those that a user would notice. They're only tested, unless a line that begins
"Proved" says the same.

### Requests and calls

- Customers wait 3 s and never retry. Being turned away by a full queue is a failure, and so are
  giving way to a checkout and an error that began as a timeout further down.
- A worker is tied up while it waits on its own calls, which it makes one at a time.
- The Storefront carries on without Suggestions. Every other call is required.
- A new timeout or slowdown doesn't affect a wait or a piece of work that has already begun.
- A service that drops abandoned calls does so before it starts work or makes another call. It
  doesn't interrupt work. A breaker's trial is never dropped, and nor is a call that it's waiting on.
  A caller that's waiting on a dropped call stops too, even if that call was optional.

**Every customer request ends exactly once, as a success, a failure or a timeout.**

- Proved: each request is either waiting or has ended once, with an outcome that never changes. The
  totals account for all of them, and none waits longer than three seconds (`ledger.stet`).
- Proved: the list gives a request that same outcome. The counts behind the chart of customers add
  up to the totals, apart from the second that's under way and those over a minute old
  (`world.stet`, `world/customers.stet`, `history.stet`, `report.stet`).
- Only tested: that the outcome is the right one for what happened to the request's calls, that the
  list has the latest requests once each, and that the totals and the chart show the same moment.

### Retries and their budgets

- A retry comes 50 ms after any failure, including a breaker's refusal. With backoff the pause
  starts at about 200 ms and doubles.
- A call comes from retries if it's a retry, or is made for a retry further up. Any other call is a
  first try.
- Each service but the Gateway has one retry budget, which its callers share. It's off at first, or
  has a share of 10% to 100% in tens, and it holds at most 10 retries.
- Each first try that reaches the service adds that share of a retry, even if the queue is full. One
  that its breaker stops adds nothing.
- Each retry of a call to the service costs one, even after a breaker's refusal, and is never
  refunded. The calls that are made for it cost nothing. The Retries setting still limits each call.
- When a retry is refused, its caller goes on at once as if it had used its last, and no blame moves.

**In any stretch of time when a retry budget is on and unchanged, it grants at most 10 retries plus
its share of the first tries.**

- Proved: a budget keeps that limit, for the first tries that it's told of. It refuses a retry just
  when it's on and has less than one saved. It's full when it's switched on, and a new share keeps
  what's saved (`budget.stet`).
- Proved: the pause before a retry begins only once a budget has granted it. A refusal adds no call
  or failure, and no breaker hears of it (`world.stet`, `world/retries.stet`).
- Only tested: that no retry is made without asking, that the budget is the called service's, and
  that it's told of just the first tries that the load chart counts. Random sessions check the limit
  from the trees of calls.

### Circuit breakers

- Each service but the Gateway has one breaker, which its callers share. Switching it off closes it.
- When a breaker opens, the calls that were already in the queue are still served.

**An open breaker passes only its trial calls. It stops a checkout's call like any other, and nobody
gives way to a call that it stops.**

- Proved: a closed breaker that's switched on opens as soon as 10 of its last 20 answers are
  failures, and stays closed until then. It counts only the calls that it has passed since it closed.
- Proved: an open breaker passes nothing while it rests, and at most three trials after each rest.
  Three good trials close it, a bad one starts a whole rest, and no other answer moves it. A call that
  it stops leaves the service's queue just as it was, even a checkout's while those come first
  (`breaker.stet`, `station.stet`).
- Proved: when a call that a breaker passed ends, that breaker is told whether it succeeded, unless
  it was dropped (`world.stet`). That a trial is never dropped is checked on every call.
- Only tested: that every call does end, once, and is still known to be a trial if it was one. Also
  that only its switch resets a breaker, and that a shop with breakers recovers after a repair.

### Checkouts first

- The switch is off when a drill starts, and a flip applies at once to the calls that are waiting.
- A checkout's call is any call that's made for a "Check out" request, retries included, and even if
  its caller has given up.
- A call that gives way to a checkout fails at once, and is blamed, retried and reported to its
  breaker as if it had found the queue full just then. Its tree says "Gave way to a checkout". One
  that had already timed out doesn't fail again: it stays a timeout, and its tree says both.

**While "Checkouts first" is on, no other call gets a worker while a checkout's call waits in the
same queue.** That goes for every service, the Gateway too.

- Proved: while it's on, a free worker takes the first checkout's call in the queue, or else the
  first call. While it's off, it takes the first call. A queue has no other way to give out a worker
  (`station.stet`).
- Proved: a new call that its breaker passes joins the back of the queue, unless that's full. While
  the switch is on, a checkout's call gets in even then, if any other call is waiting, and the last
  of those gives way. While it's off, no call gives way. A new call never pushes out a checkout's,
  reorders the rest or interrupts work.
- Proved: the code that delivers a call and the code that gives out a worker both pass on the switch's
  true setting. A call is marked as a checkout's only for a "Check out" request, and always for one
  (`world.stet`).
- Only tested: that nothing else reorders a queue, so that first means oldest and last means newest.
  Also that the page's switch changes the setting and interrupts no work, that free workers are given
  out at once, and what becomes of a call that gave way. Random sessions check who gets each worker.

### Blame for a failed call

- Each failed call is blamed on one thing, which is at its own service or at one that it depends on.
  If it lost time to two faults, that's the one that lost it more.
- A timeout gets the blame, in place of a service, if it's shorter than an average healthy call, or
  if two thirds of it went on ordinary work. Then only its evidence shows that the service is slow.
- A queue belongs to whatever its workers are stuck on. Work for retries that came from trouble below
  the service is owed to that trouble. If the workers aren't stuck on anything, the queue belongs to
  its own service, or to a retry storm there.
- A call that a full queue turns away is blamed on what that queue belongs to. A call's wait in a
  queue is blamed on whatever held up the workers for the longest part of it.
- A call that a breaker stops is blamed where the service's latest failure began, until a trial shows
  otherwise. So a repaired service, or a storm that's over, may stay named until the rest of each
  breaker on the way has ended.

### Causes and symptoms

- The diagnosis covers the last three whole seconds. A cause needs three failures that are blamed on
  it, and a symptom needs three failed calls. Whatever explains the most failures comes first.
- Slowness is a service's own failure when it makes calls fail, even if those are further up.

**A service whose only failures come from something it calls is never named as the cause, even if it's
slow. One whose own slowness keeps failing requests is named, whatever fails below it.**

- Proved: a call that passes on a failure from below is never blamed on its own service, and no
  failure is blamed on a caller. A service is blamed for its call's error only if its own work went
  wrong. It's blamed for its call's timeout only if that call was slowed down, or waited in a queue
  that's blamed on the service (`request.stet`, `world.stet`).
- Proved: nothing is blamed on a service's slowness unless one of its calls really was slowed down
  (`slowness.stet`).
- Proved: a service isn't named if its failed calls in the last three seconds were all blamed
  elsewhere, unless another call's failure was blamed on its slowness. Nothing is named with fewer
  than three failures blamed on it. A service with three is named, if one is its own failed call or
  is from its slowness. The map and the console agree on causes and symptoms (`diagnosis.stet`,
  `report.stet`).
- Only tested: the blame for a call that waits in a queue, is turned away by one, gives way in one,
  or is stopped by a breaker. The proofs would let any of those be blamed on its own service.
- Only tested: that a slow service gets the blame when it should, how long that lasts, when a timeout
  gets it instead, and that the diagnosis hears of every failure. Random sessions compare what's named
  with the faults that were really switched on.

### Retry storms

- It's a storm at a service whenever over half of the calls that are queued or being served there
  come from retries, and none of its work in the last 3,000 ms was slowed or ended in an error.
  Slowed work counts until it ends.
- The diagnosis goes by work that was done. So a storm may be named at a service whose errors are
  switched on, if it has had none for three seconds, as after a breaker's rest.
- A storm is ranked with the other causes. It doesn't make its service a cause.

**A service's own slowness or errors are never put down to a retry storm.**

- Proved: a call that ends in an error is never blamed on a storm at its own service, and nor is the
  time that a call loses after it has left the queue (`request.stet`).
- Proved: a queue isn't newly blamed on a storm at its service until three seconds after that
  service's latest error, or the end of its latest slowed work (`world/holdups.stet`).
- Proved: a storm is named when three failures are blamed on it, and only then (`report.stet`).
- Only tested: that an error counts against the right service, how many of a queue's calls come from
  retries, and the blame for a wait that was partly a storm's and partly a fault's.

### The console's evidence

- A cause's evidence gives the calls that its own breaker stopped, and those that breakers above it
  stopped and that are blamed on it. If nothing else is out of line, it gives the share of their time
  that timed-out calls lost to it, and the calls that were turned away by queues that it held up.
- A timeout's evidence speaks of ordinary work only if that took over half the time of the calls that
  it cut short. Otherwise it names what they lost the most time to.
- If any work that its service finished was slowed, a timeout's evidence gives the time of an average
  call's work at that pace. So it says "about 60 ms" of a Checkout that's 4× slower, even if the one
  trial in those seconds was a short call or a long one.
- What a service "can handle" goes by its own work. So for one that waits on others, it's "at most".

**Each sentence of the console's evidence is true of the seconds that it covers, and every cause has
some.**

- Only tested. Random sessions read each sentence back, and recount its figures from the trees of
  calls. They check a share of lost time only against all the time that was lost, so the share that
  one cause gets rests on examples (`findings.tests`).

### Figures

- Rates and shares cover the last three whole seconds. The totals stop at the last whole second, as
  the charts do.
- A share is rounded, but only all is 100% and only none is 0%. A rate that isn't zero but rounds to
  it reads "under 1", in the console and on the map.
- It's an outage when the rounded share of customers served is under 50%.
- The share of checkouts is of those that ended in the same three seconds as the share of customers
  covers. It's "–" if none did.
- A piece of work counts as wasted, in full, if anyone above it gave up before it was done.
- The load's multiple is all the calls that reached a service, divided by its first tries.

### The map and the list

- The shop starts paused on a device that asks for reduced motion, and stands still in a hidden tab.
- Dots are slower than the calls that they stand for, and each layer of the map is drawn 0.6 s
  behind the one above. So dots that were sent before a breaker opened can still be seen arriving.
- The list of requests holds still under the pointer, under the keyboard's focus, and while a tree is
  open. After a tree that the pointer opened, only the pointer holds it, until she moves into or
  within it with Tab, Up, Down, Page Up, Page Down, Home or End, or opens a tree by the keys.

### The drills and the coach

- Every drill starts from the same seed, and nothing is kept after a reload.
- An incident's faults and traffic are locked until it's solved. In the sixth drill, so is all tuning
  but the budgets, "Checkouts first" included.
- While the first drill waits for its outage, the coach goes back to its first step once five of the
  clock's seconds in a row have ended with "All is well" and the Product DB slowed less than 4 times.
  The shop, its clock and her settings carry on.
- Once 20 seconds in a row have ended at that step without an outage, the coach says so until one
  comes. Its button then puts the customers, faults and tuning back as they were when the drill
  began, "Checkouts first" included, and slows the Product DB 5×. The clock carries on.
- If she has changed anything in a drill, "Do it for me" starts the incident afresh, clock and all,
  before it gives the answer. The coach says so until her next change. The first drill starts afresh
  in the storm that follows the repair, and slowing and repairing the Product DB before then, as the
  coach asks, isn't counted as a change. Nor is one that the button for an outage has put back.

**In every drill, the coach's help leads to the goal, whatever she changed before she took it.**

- Only tested. Random sessions make changes in each drill, and at each step of the first, and then
  press only the coach's buttons. "Do it for me" has a minute of the shop's clock to reach the goal
  (`progress.tests`).

## The tests

    stet prove      # proves the claims
    stet test       # runs the tests, some of which need Chromium
    stet release    # does both in full, and writes the site to site/dist

Random sessions audit every call, and recount the measurements from the trees of calls. Page tests
read the figures, lists and drawings back.

Twenty-four recorded sessions guard against a change that moves a call by accident (`recorded.tests`).
Each makes random changes from a fixed seed, and sums up the times and the verdict of every call in
one number. Twelve of them also use budgets and sum up the blame, and none turns on "Checkouts
first". They show that something has changed, and not which version is right. So record them afresh
only when a change is meant to move calls or their blame, and say so in its commit. This prints the new
numbers, to put in place of the old:

    stet eval site/src/sim/world/recorded.tests 'fingerprint(each(Recording.all), each(0..12))'

## The code

All of it is in `site/src/`, and a file's tests are beside it.

- `sim/` has the rules, the simulation and the drills, with no vars or views.
  - Start at `world.stet`, which has the clock and a call's life. Its parts in `world/` have how
    requests begin and end (`customers.stet`), the blame for a queue (`holdups.stet`), and a retry's
    price and pause (`retries.stet`).
  - `request.stet` has a request's tree of calls. `station.stet` has one service's queue and workers,
    with its `breaker.stet` and `budget.stet`.
  - `history.stet` has each second's measurements, `diagnosis.stet` finds the causes in them, and
    `report.stet` is what the page reads once a second.
  - `drills.stet` has the coach's steps, and `progress.stet` has how far she has got in them.
- `session.stet` has the page's state, and `list_hold.stet` has what holds the list of requests still.
- `app.stet` lays out the page, and `views/` has its parts. The console's sentences are in
  `views/findings.stet`.

The tests of the running shop are in `sim/world/`, with a file for each subject. They share
`sim/helpers.tests`, and `sim/world.tests` has the few steps that need a World's private parts. The
page tests share `helpers.tests`. Keep the spec functions, and the tests' recounts and audits, apart
from the code that they check, so that one slip can't change both.

The page uses Stet's look, icons, dialog, tabs, data table, tree view and zoomable frame. It leaves out
extra/panes, since the columns rearrange themselves to fit the window; tooltips and toasts, since
explanations here stay on the screen; and shortcuts, since nearly every action is a slider or a switch.
