// Circuit breakers in a running shop. ../breaker.tests has the tests of one alone.
import ../diagnosis
import ../helpers {
  add_to_cart, call_at, callers_named, quiet_shop, run, shop_with_failing_sessions, storm, verdicts,
}
import ../request { Ending, Verdict }
import ../settings { Change }
import ../shop { Service }
import ../world { World }

test "the tenth error, timeout or full queue opens a breaker, for the rest that was set" {
  verdict = each(Verdict.failed, Verdict.timed_out, Verdict.rejected)
  var world = shop_with_failing_sessions(verdict)
  for _ in 0..9 {
    expect verdicts(add_to_cart(edit world)) == [:failed, :failed, verdict]
  }

  expect not world.station(:sessions).breaker.is_open

  tenth = add_to_cart(edit world)[2]
  expect world.station(:sessions).breaker.is_open
  expect tenth.ending?.at == world.station(:sessions).breaker.rests_until - 2000
}

test "a trial that meets an error, a timeout or a full queue starts another rest" {
  verdict = each(Verdict.failed, Verdict.timed_out, Verdict.rejected)
  var world = shop_with_failing_sessions(verdict)
  for _ in 0..10 { _ = add_to_cart(edit world) }

  // That's more rounds than it has trials, so it would close or stick if it misheard them.
  for _ in 0..4 {
    expect verdicts(add_to_cart(edit world)) == [:failed, :failed, :blocked]
    world.advance(2000)
    trial = add_to_cart(edit world)[2]
    expect trial.is_trial() and trial.ending?.verdict == verdict
    expect trial.ending?.at == world.station(:sessions).breaker.rests_until - 2000
  }
}

test "in a storm, only trial calls reach a database whose breaker is open" {
  var world = storm(), trials = 0
  world.apply(:policy(:only(:product_db), :breaker(true)))
  world.apply(:policy(:everywhere, :dropping(each(false, true))))
  world.apply(:errors(:product_db, 100))
  for _ in 0..10_000 {
    was_open = world.station(:product_db).breaker.is_open
    world.advance(1)
    database = world.station(:product_db)
    if not was_open or not database.breaker.is_open { continue }
    for id in database.queued() + database.serving {
      if call_at(world, id).sent_at < world.now() { continue }
      expect call_at(world, id).is_trial()
      trials += 1
    }
  }

  // Ten seconds hold at most three rests.
  expect 1 <= trials <= 9
}

test "an open breaker stays open through other changes, and closes when it's switched off" {
  var world = shop_with_failing_sessions(:failed)
  for _ in 0..10 { _ = add_to_cart(edit world) }
  world.apply(:policy(:everywhere, :breaker(true)))
  world.apply(:policy(:only(:cart), :breaker(false)))
  expect verdicts(add_to_cart(edit world))[2] == :blocked
  world.apply(:policy(:only(:sessions), :breaker(false)))
  expect verdicts(add_to_cart(edit world))[2] == :failed
}

test "a call that a breaker stops is blamed where the service's latest failure began" {
  var world = quiet_shop([:errors(:cart, 100), :policy(:only(:cart), :breaker(true))])
  for _ in 0..10 { _ = add_to_cart(edit world) }
  expect add_to_cart(edit world)[1].ending
    is some(Ending { verdict: :blocked, origin: some(:service(:cart)), .. })

  _ = run(edit world, [:errors(:cart, 0), :errors(:sessions, 100)], 3)
  expect add_to_cart(edit world)[1].is_trial()
  expect add_to_cart(edit world)[1].ending
    is some(Ending { verdict: :blocked, origin: some(:service(:sessions)), .. })
}

test "abandoned trials keep a breaker open, and its service named, only if they really fail" {
  are_trials_too_slow = each(false, true)
  var world = World(1)
  _ = run(edit world, [:policy(:only(:catalog), :breaker(true)), :errors(:catalog, 100)], 2)
  impatient: List<Change> = [
    :errors(:catalog, 0),
    :slowdown(:catalog, 20),
    :policy(:everywhere, :dropping(true)),
    :policy(:everywhere, :timeout(50)),
    :policy(:only(:catalog), :timeout(if are_trials_too_slow { 100 } else { 500 })),
  ]
  window = run(edit world, impatient, 8)
  expect world.station(:catalog).breaker.is_open == are_trials_too_slow

  // Its callers' 50 ms is too short for a healthy call, so that's blamed for their timeouts.
  expect callers_named(window) == (if are_trials_too_slow { [Service.catalog] } else { [] })
  _ = run(edit world, [:slowdown(:catalog, 1), :policy(:everywhere, :timeout(500))], 8)
  expect not world.station(:catalog).breaker.is_open
}

test "a repaired service isn't blamed for good while its trials wait on a slow database" {
  var world = World(7)
  setup: List<Change> = [
    :policy(:everywhere, :dropping(true)),
    :policy(:only(:catalog), :breaker(true)),
    :policy(:only(:catalog), :timeout(1000)),
  ]
  expect callers_named(run(edit world, setup + [:errors(:catalog, 100)], 3)) == [:catalog]
  window = run(edit world, [:errors(:catalog, 0), :slowdown(:product_db, 20)], 30)
  expect diagnosis.causes(window.failures) == [:service(:product_db)]
}

test "a breaker closes after a repair, even if the customers have left before its trials" {
  var world = World(7)
  setup: List<Change> = [
    :policy(:everywhere, :dropping(true)),
    :policy(:everywhere, :breaker(true)),
    :policy(:everywhere, :backoff(true)),
    :policy(:everywhere, :retries(4)),
  ]
  expect run(edit world, setup + [:errors(:storefront, 100)], 20).success_percent() == 0
  expect run(edit world, [:errors(:storefront, 0)], 30).success_percent() == 100
}

test "a shop with breakers recovers in full from any repaired fault, whatever its other defenses" {
  set_time_limit(120s)
  broken = Service.all[each(0..12)]
  setup: List<Change> = [
    :policy(:everywhere, :breaker(true)),
    :policy(:everywhere, :retries(4)),
    :policy(:everywhere, :dropping(each(false, true))),
    :policy(:everywhere, :backoff(each(false, true))),
    :checkouts_first(each(false, true)),
    each(Change.errors(broken, 100), Change.slowdown(broken, 20)),
  ]
  var world = World(7)
  _ = run(edit world, setup, 15)
  window = run(edit world, [:slowdown(broken, 1), :errors(broken, 0)], 45)
  expect window.success_percent() == 100 and window.failures.is_empty()
}
