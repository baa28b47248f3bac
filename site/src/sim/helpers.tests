// What the tests of the simulation share: shops to start from, ways to run them, and ways to read
// them back. The few steps that need a World's private parts are in world.tests.
import random { Rng }
import ./diagnosis { Origin }
import ./history { Counts, Period }
import ./progress
import ./request { Call, Request, Verdict }
import ./settings { Change, Percent, PolicyChange, Retries, Scope, Slowdown, TimeoutMs, Traffic }
import ./shop { Service }
import ./station { CallId }
import ./world { World, jam, run_second, send_in }

// Shops to start from.

// A shop with no retries, and no customers but those that a test sends in.
pub fn quiet_shop(changes: List<Change>) -> World {
  var world = World(1)
  _ = run(edit world, [Change.traffic(0), :policy(:everywhere, :retries(0))] + changes, 0)
  world
}

// The sessions have a breaker that rests for 2 s, and each call that it passes gets this verdict.
pub fn shop_with_failing_sessions(verdict: Verdict) -> World {
  var world = quiet_shop([
    :policy(:only(:sessions), :breaker(true)),
    :policy(:only(:sessions), :rest(2)),
    :policy(:only(:sessions), :timeout(50)),
  ])

  match verdict {
    :failed => world.apply(:errors(:sessions, 100))
    :timed_out => world.apply(:slowdown(:sessions, 20))
    :rejected => jam(edit world, :sessions)
    else => panic("that isn't a way for a service to fail")
  }

  world
}

pub fn free_play_without_retries() -> World {
  var world = progress.opening_world(:free_play)
  world.apply(:policy(:everywhere, :retries(0)))
  world
}

pub fn storm() -> World {
  var world = World(1)
  _ = run(edit world, [:slowdown(:product_db, 5)], 15)
  world
}

// Free play, just after the repair of a Product DB that was five times slower for 15 s.
pub fn repaired_storm() -> World {
  var world = progress.opening_world(:free_play)
  expect_only_cause([run(edit world, [:slowdown(:product_db, 5)], 15)], :service(:product_db))
  world.apply(:slowdown(:product_db, 1))
  world
}

// A busy shop in which each service is tuned differently. Its timeouts leave little to spare, so
// that a storm often outlives its fault.
pub fn tightly_tuned_shop(seed: Int, edit rng: Rng) -> World {
  var world = World(seed)
  world.apply(:traffic(Traffic(rng.between(60, 120))))
  for service in Service.all {
    usual_ms = shop.usual_total_ms(service, :buy)
    changes: List<PolicyChange> = [
      :timeout(TimeoutMs(50 + rng.below(usual_ms * 4))),
      :retries(Retries(rng.between(0, 4))),
      :backoff(rng.chance(0.2)),
      :breaker(rng.chance(0.2)),
      :dropping(rng.chance(0.2)),
    ]
    for change in changes { world.apply(:policy(:only(service), change)) }
  }

  world
}

// Ways to run a shop.

pub fn run(edit world: World, changes: List<Change>, seconds: Int) -> Period {
  for change in changes { world.apply(change) }
  world.advance(seconds * 1000)
  world.history.window()
}

// Makes the changes, gives them ten seconds to settle, and returns each second's window after that.
pub fn watch(edit world: World, changes: List<Change>, seconds: Int) -> List<Period> {
  var windows: List<Period> = [run(edit world, changes, 10)]
  for _ in 0..seconds { windows.push(run(edit world, [], 1)) }
  windows
}

// Sends in one customer, and returns the calls made for them in the next half second. Those go to
// the gateway, the cart and the sessions.
pub fn add_to_cart(edit world: World) -> List<Call> {
  _ = send_in(edit world, :add_to_cart)
  world.advance(500)
  world.requests[world.ledger.started].calls
}

// Any change at all, except that only `broken` is given faults. Generated values lean toward small
// numbers, and these don't.
pub fn random_change(broken: Service, edit rng: Rng) -> Change {
  scope: Scope = if rng.chance(0.5) { :everywhere } else { :only(Service.all[rng.below(12)]) }
  match rng.below(10) {
    0 => :traffic(Traffic(rng.between(0, 120)))
    1 => :slowdown(broken, Slowdown(rng.between(1, 20)))
    2 => :slowdown(broken, 1)
    3 => :errors(broken, Percent(rng.between(0, 100)))
    4 => :errors(broken, 0)
    5 => :policy(scope, :timeout(TimeoutMs(50 << rng.below(6))))
    6 => :policy(scope, :retries(Retries(rng.between(0, 4))))
    7 => :policy(scope, :backoff(rng.chance(0.5)))
    8 => :policy(scope, :breaker(rng.chance(0.5)))
    else => :policy(scope, :dropping(rng.chance(0.5)))
  }
}

// A session at the controls: each change is followed by a wait.
pub type Pause = Int where 0 <= it <= 3
pub type Session = List<(Change, Pause)> where it.size <= 8

// The shop forgets its settled requests as each second ends. So this far into one is the last stop
// at which a test that moves the clock by itself can see them all.
pub const before_forgetting_ms = 999

// Runs the shop, and keeps each request in `trees` as it last was, even if the shop forgets it.
pub fn record_trees(edit world: World, seconds: Int, edit trees: Map<Int, Request>) {
  for _ in 0..seconds {
    run_second(edit world, seen => {
      for id, tree in seen.requests {
        if not (trees.get(id)?.is_settled() else false) { trees[id] = tree }
      }
    })
  }
}

pub fn trees_in_next(edit world: World, seconds: Int) -> List<Request> {
  var trees = Map<Int, Request>()
  record_trees(edit world, seconds, edit trees)
  trees.values()
}

// Ways to read it back.

pub fn call_at(world: World, id: CallId) -> read Call { world.requests[id.request].calls[id.index] }

pub fn verdicts(calls: [Call]) -> List<Verdict> { calls.filter_map(call => call.ending?.verdict) }

pub fn served_percent(windows: [Period]) -> Int {
  windows.sum(window => window.ended_as(:success)) * 100
    / windows.sum(window => window.outcomes.sum())
}

pub fn callers_named(window: Period) -> List<Service> {
  causes = diagnosis.causes(window.failures)
  Service.all.filter(named => causes.has(:service(named)) and not shop.callees(named).is_empty())
}

pub fn expect_only_cause(windows: [Period], cause: Origin) {
  for window in windows { expect diagnosis.causes(window.failures) == [cause] }
}

// Works out a service's measurements since a time afresh, from the calls in the trees.
pub fn recount(calls: [Call], service: Service, since: Int, now: Int) -> Counts {
  var counts = Counts {}
  for call in calls {
    if call.service != service { continue }
    if call.sent_at > since {
      match (call.ending?.verdict, call.provoked_by) {
        (some(:blocked), _) => counts.blocked += 1
        (_, some(_)) => counts.retries += 1
        else => counts.first_tries += 1
      }
    }

    if call.ending is some(ending) and ending.at > since and ending.verdict != :dropped {
      if ending.verdict == :succeeded { counts.succeeded += 1 } else { counts.failed += 1 }
      if call.is_retry_refused { counts.refused += 1 }
    }

    if call.work is some(work) and since < work.started_at + work.ms <= now {
      counts.jobs += 1
      counts.work_ms += work.ms
      counts.usual_ms += work.usual_ms
      if call.has_own_error { counts.errors += 1 }
      if call.is_wasted() { counts.wasted_ms += work.ms }
    }
  }

  counts
}
