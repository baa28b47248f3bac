# Retry Storm

A practice shift on call for an online shop. Made-up requests travel through twelve services, and
you watch timeouts and retries turn one slow database into an outage that outlives its cause.

It's a web page with no server, written in Stet. Stet's pages are experimental, and this one has
been tried only in Chromium.

    stet run --watch    # serves it locally, and needs Node 22.15 or later
    stet test           # runs the tests, some of which need Chromium
    stet prove          # proves the claims
    stet release        # writes the site to site/dist

## Using it

Press **Slow the Product DB** and follow the coach. Four incidents to solve alone come next, and
then free play.

- **The map** has a dot for every call. Pick a service to slow it down or give it errors.
- **Tune the calls** to one service or to all: the timeout, retries, backoff, dropping abandoned
  calls, and circuit breakers.
- **The charts** show how many customers are served, how retries multiply the load, and how much
  work is for callers who gave up. A dashed line marks each of your changes.
- **The console** names the cause, gives its evidence, and lists the symptoms.
- **Click a request** to open its tree of calls, which can go on growing after its customer has left.
  "Any failed request" means the latest 500, and the latest 50 successes can be opened too.

## The rules that it keeps

**Every customer request ends exactly once, as a success, a failure or a timeout.**

- Proved: each request in the ledger is either waiting or has ended once, with one outcome that
  never changes. The totals account for all of them, and none waits longer than three seconds
  (`ledger.stet`).
- Proved: a listed request has the outcome that the ledger gave it. The counts behind the chart of
  customers add up to the ledger's total for each outcome, apart from the second that's under way
  and those over a minute old (`world.stet`, `history.stet`, `report.stet`).
- Only tested: that the simulation gives the ledger the right answer for each request, that the list
  has the latest requests once each, and that the page reads its totals and bars at the same moment.

**A service whose only failures come from something it calls is never named as the cause, even if it's
slow. One whose own slowness keeps failing requests is named, whatever fails below it.**

- Proved: a call that passes on its callee's failure is never blamed on its own service, and no
  failure is blamed on a caller. An error is a service's own only if its own work went wrong. A call
  that timed out is its own only if that call was slowed down, or waited in a queue that's blamed
  on the service (`request.stet`, `world.stet`).
- Proved: a look at a queue blames its own service only if that calls nothing, or if at some point in
  the last 50 ms it was serving a slowed call or no other delay was found (`world.stet`). That a
  service's workers hold only its own calls is checked at run time.
- Proved: nothing is traced to a service's slowness unless one of its calls really was slowed down
  (`slowness.stet`). How long such blame lasts is only tested.
- Proved: the report that the page draws never names a service whose failed calls in the last three
  seconds were all traced elsewhere, unless another call's failure was traced to its slowness. It
  names nothing without three failures traced to it. It does name a service that has those, if one
  is from its slowness or is a failed call of its own making. It gives the map and the console the
  same services, as causes and as symptoms (`diagnosis.stet`, `report.stet`).
- Only tested: the blame for a call that waits in a queue, is turned away by one, or is stopped by a
  breaker. The proofs would let any of those be blamed on its own service, so the rule as a whole
  isn't proved.
- Only tested: finding the delays and choosing among them, and when a timeout is named in place of a
  service. So it's only tested that a failure is traced to slowness when it should be. Random
  sessions compare what's named with the faults that were really switched on, and after a repair.
  Other tests slow a service, a little or a lot, with each kind of fault below it.

**An open breaker passes only its trial calls.**

- Proved: an open breaker passes nothing while it rests and at most three trials after each rest,
  and ignores answers to anything but its current trials. A call that it stops doesn't enter the
  service's queue. Three good trials close it, and a bad one starts a whole rest (`breaker.stet`,
  `station.stet`).
- Proved: a closed breaker that's switched on opens as soon as 10 of its last 20 answers are
  failures, and stays closed until then. It counts only the calls that it has passed since it closed.
- Proved: when a call that a breaker passed ends, that breaker is told whether it succeeded, unless
  it was dropped (`world.stet`). That a trial is never dropped is checked on every call.
- Only tested: that every call does end, once and with the pass that it was given, that only its
  switch resets a breaker, and that a shop with breakers recovers after a repair.

The claims take their numbers, such as three trials, from the code's constants, and tests pin those.
Retries, dropping, the other measurements, the drills and all that the page draws are only tested.
Random sessions audit every call and recount the measurements from the trees. Page tests read the
figures, lists and drawings back.

## The code

- `site/src/sim/` has the rules, the simulation and the drills, with no vars or views. Start at
  `world.stet`.
- `site/src/session.stet` has the page's state.
- `site/src/views/` has the parts of the page.

It uses Stet's look, icons, dialog, tabs, data table, tree view and zoomable frame. It leaves out
extra/panes, since the columns rearrange themselves to fit the window; tooltips and toasts, since
explanations here stay on the screen; and shortcuts, since nearly every action is a slider or a switch.
