// When a retry storm begins, what ends it, and when it's named as the cause.
import random
import ../diagnosis { Origin }
import ../helpers {
  add_to_cart, call_at, expect_only_cause, free_play_without_retries, quiet_shop, repaired_storm,
  run, served_percent, storm, tightly_tuned_shop, trees_in_next, watch,
}
import ../progress
import ../request { Call }
import ../settings { Change, PolicyChange }
import ../shop { Service }
import ../world { holdup_at, queue_at_sessions }

test "the storm outlives the fault, until the retries are reined in" {
  var world = storm()
  expect run(edit world, [:slowdown(:product_db, 1)], 20).success_percent() == 0
  cure = each(PolicyChange.retries(0), PolicyChange.breaker(true), PolicyChange.dropping(true))
  expect run(edit world, [:policy(:everywhere, cure)], 15).success_percent() == 100
}

test "a storm that outlives its fault is named in place of the database, until breakers end it" {
  var world = repaired_storm()
  windows = watch(edit world, [], 60)
  expect_only_cause(windows, :storm(:product_db))
  for window in windows {
    counts = window.counts(:product_db)
    expect window.success_percent() == 0
    expect diagnosis.standing(:product_db, window.failures) == :symptom
    expect 350 <= window.per_second(counts.calls()) <= 450
    expect 10 <= window.per_second(counts.first_tries) <= 20
  }

  cured = run(edit world, [:policy(:everywhere, :breaker(true))], 15)
  expect cured.success_percent() == 100 and diagnosis.causes(cured.failures).is_empty()
}

test "in a storm, a database that's a little slow or has a few errors is the only cause" {
  var world = repaired_storm()
  expect_only_cause(watch(edit world, [], 0), :storm(:product_db))
  fault = each(Change.slowdown(:product_db, 2), Change.errors(:product_db, 5))
  expect_only_cause(watch(edit world, [fault], 60), :service(:product_db))
}

test "with no retries, no failure is ever put down to a storm" {
  var world = free_play_without_retries()
  for second in 0..85 {
    window = run(edit world, [:slowdown(:product_db, if second < 15 { 5 } else { 1 })], 1)
    expect not window.failures.any(failure => failure.origin is :storm(_))
  }
}

test "timeouts of 100 ms start a storm with no fault at all, and are named beside it" {
  var world = progress.opening_world(:free_play)
  windows = watch(edit world, [:policy(:everywhere, :timeout(100))], 60)
  named = windows.map(window => diagnosis.causes(window.failures))
  expect 72 <= served_percent(windows) <= 76
  expect named.count(causes => causes.first() == :storm(:orders_db)) >= 55
  expect named.all(causes => causes.has(:timeout(:storefront)) and causes.has(:timeout(:checkout)))
}

test "it's a storm only if over half of the calls that are queued or being served come from retries" {
  (first_tries, retries, is_storm) = each((5, 5, false), (5, 6, true), (4, 3, false), (0, 4, true))
  var world = quiet_shop([])
  queue_at_sessions(edit world, first_tries, retries)
  world.advance(1)
  expect holdup_at(edit world, :sessions)
    == (if is_storm { Origin.storm(:sessions) } else { :service(:sessions) })
}

test "it's no storm until three seconds after slowed or failed work has ended" {
  var world = quiet_shop([each(Change.slowdown(:sessions, 20), Change.errors(:sessions, 100))])
  work = add_to_cart(edit world)[2].work else panic("the sessions had a free worker")
  (quiet_ms, expected) = each((2999, Origin.service(:sessions)), (3000, Origin.storm(:sessions)))
  world.advance(work.started_at + work.ms + quiet_ms - world.now())
  queue_at_sessions(edit world, 0, 9)
  expect holdup_at(edit world, :sessions) == expected
}

test "a call that joined a storm's queue is blamed on the slowness that then kept it there" {
  var world = repaired_storm()
  world.advance(10_000)
  id = world.station(:product_db).queue.last()?.id else panic("a storm has a queue")
  expect call_at(world, id).queued_behind == :storm(:product_db)
  world.apply(:slowdown(:product_db, 20))
  world.advance(500)
  expect call_at(world, id).ending?.origin == :service(:product_db)
}

// For each millisecond, whether any of these calls was slowed or went wrong in the 3 s before it.
fn faulty_moments(calls: [Call], until: Int) -> List<Bool> {
  var moments = List.filled(until + 4000, false)
  for call in calls {
    work = call.work else continue
    end = work.started_at + work.ms
    if call.is_slowed() { moments[work.started_at + 1..end + 3000].fill(true) }
    if call.has_own_error { moments[end + 1..end + 3000].fill(true) }
  }

  moments
}

// A service with errors can still have a storm, if a breaker has kept it from erring for 3 s.
test "however the calls are tuned, a service's slowness or errors aren't put down to a storm" {
  set_time_limit(120s)
  seed = each(0..24)
  var rng = random.new(seed)
  var world = tightly_tuned_shop(seed, edit rng)
  broken = [Service.product_db, :orders_db, :suggestions, :payments][seed % 4]
  fault = each(Change.slowdown(broken, 2), Change.errors(broken, 20))
  world.apply(fault)
  world.apply(:checkouts_first(each(false, true)))
  calls = trees_in_next(edit world, 20)
    .flat_map(tree => tree.calls)
    .filter(call => call.service == broken)
  is_faulty = faulty_moments(calls, world.now())
  for call in calls {
    ending = call.ending else continue
    if ending.origin != :storm(broken) { continue }
    expect fault is :errors(_, _) and ending.verdict != :failed
    expect ending.verdict == :blocked or is_faulty[call.sent_at..ending.at + 1].has(false)
  }
}
