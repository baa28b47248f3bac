# Retry Storm

A practice shift on call for an online shop. Made-up requests travel through twelve services, and
you watch timeouts and retries turn one slow database into an outage that outlives its cause.

It's a web page with no server, written in Stet. Stet's pages are experimental, and this one has
been tried only in Chromium.

    stet run --watch    # serves it locally, and needs Node 22.15 or later
    stet test           # runs the tests, some of which need Chromium
    stet prove          # proves the claims
    stet release        # writes the site to site/dist

## Using it

Press **Slow the Product DB** and follow the coach. Four incidents to solve alone come next, and
then free play.

- **The map** has a dot for every call. Pick a service to slow it down or give it errors.
- **Tune the calls** to one service or to all: the timeout, retries, backoff, dropping abandoned
  calls, and circuit breakers.
- **The charts** show how many customers are served, how retries multiply the load, and how much
  work is for callers who gave up. A dashed line marks each of your changes.
- **The console** names the cause, gives its evidence, and lists the symptoms.
- **Click a request** to open its tree of calls, which can go on growing after its customer has left.

## The rules that it keeps

**Every customer request ends exactly once, as a success, a failure or a timeout.**
It's proved that each request in the ledger is either waiting or has ended once, that the totals
account for all of them, and that none waits longer than three seconds (`ledger.stet`). That the
simulation gives the ledger the right answer for each request is only tested.

**A service whose only failures come from something it calls is never named as the cause.**
It's proved that the diagnosis never names a service whose failed calls were all traced elsewhere,
names nothing without three failures traced to it, and does name a service that has those and one
failed call of its own making (`diagnosis.stet`). Tracing a failure to where it began is only
tested, by examples and by random sessions that compare what's named with the faults that were
really switched on.

**An open breaker passes only its trial calls.**
It's proved that an open breaker passes nothing while it rests and at most three trials after each
rest, that it ignores answers to anything but its current trials, and that a call which it stops
doesn't enter the service's queue (`breaker.stet`, `station.stet`). When a breaker opens, and that
the simulation reports each answer to it, are only tested.

The rest of the simulation, the drills and all that the page draws are only tested. Page tests read
the figures, lists and drawings back.

## The code

- `site/src/sim/` has the rules, the simulation and the drills, with no vars or views. Start at
  `world.stet`.
- `site/src/session.stet` has the page's state.
- `site/src/views/` has the parts of the page.

It uses Stet's look, icons, dialog, tabs, data table, tree view and zoomable frame. It leaves out
extra/panes, since the columns rearrange themselves to fit the window; tooltips and toasts, since
explanations here stay on the screen; and shortcuts, since nearly every action is a slider or a switch.
