// Putting checkouts first: who gets a worker, who gives way, and who is served in the end.
import random
import ../helpers {
  before_forgetting_ms, call_at, expect_only_cause, quiet_shop, repaired_storm, run, served_percent,
  tightly_tuned_shop, verdicts, watch,
}
import ../history { Period }
import ../progress
import ../request { Call, Ending, root }
import ../shop { Service }
import ../station { CallId }
import ../world { World, holdup_at, jam, leave_retries, send_in, trip_breaker }

fn gateway_call(world: World, request: Int) -> Call { world.requests[request].calls[root] }

test "a flip applies to the calls that are already waiting, and interrupts no work" {
  is_on = each(false, true)
  var world = quiet_shop([:slowdown(:gateway, 20), :checkouts_first(not is_on)])
  oldest = send_in(edit world, :add_to_cart, 25)
  world.advance(1)
  checkout = send_in(edit world, :buy)
  world.apply(:checkouts_first(is_on))
  world.advance(1)
  expect world.station(:gateway).queue.size == 2
  while world.station(:gateway).queue.size == 2 { world.advance(1) }
  expect world.station(:gateway).queued().map(id => id.request)
    == [if is_on { oldest } else { checkout }]
  world.advance(2000)
  expect world.ledger.successes == 26
}

test "a call whose worker is taken by a checkout in the same millisecond has its wait blamed" {
  var world = quiet_shop([:checkouts_first(true)])
  overtaken = send_in(edit world, :add_to_cart, 24)
  checkout = send_in(edit world, :buy)
  world.advance(1)
  expect gateway_call(world, checkout).work is not none
  expect gateway_call(world, overtaken).work is none
  expect gateway_call(world, overtaken).queued_behind == :service(:gateway)
}

test "a customer who gives way at the gateway fails at once, with the blame of one who's turned away" {
  var world = quiet_shop([:slowdown(:sessions, 20), :checkouts_first(true)])
  newest = send_in(edit world, :add_to_cart, 24 + 80)
  world.advance(100)
  turned_away = send_in(edit world, :search)
  checkout = send_in(edit world, :buy)
  expect gateway_call(world, turned_away).ending
    == Ending { verdict: :rejected, at: 100, origin: holdup_at(edit world, :gateway) }
  expect gateway_call(world, newest).ending
    == Ending { verdict: :gave_way, at: 100, origin: holdup_at(edit world, :gateway) }
  expect holdup_at(edit world, :gateway).place() == :sessions
  expect world.requests[newest].is_settled() and world.requests[newest].outcome == :failure
  expect world.ledger.failures == 2 and world.ledger.waiting.has(checkout)
}

// A search takes the last place in the Product DB's queue, and a checkout comes 200 ms after it.
// Returns the search's calls to the database.
fn search_then_checkout(edit world: World) -> List<Call> {
  world.apply(:checkouts_first(true))
  jam(edit world, :product_db, spare: 1)
  search = send_in(edit world, :search)
  world.advance(200)
  _ = send_in(edit world, :buy)

  // The tests go on to read this second's counts, so it mustn't end.
  world.advance(before_forgetting_ms - 200)
  world.requests[search].calls[3..]
}

test "a call that gives way is retried, on the budget, and counts as one failure" {
  retries_left = each(0, 5)
  var world = quiet_shop([:policy(:only(:product_db), :retries(1))])
  leave_retries(edit world, :product_db, retries_left)
  tries = search_then_checkout(edit world)
  ending = tries[0].ending else panic("it gave way")
  expect ending.origin == :service(:product_db)
  expect ending.at == world.requests[3].calls[3].sent_at and tries[0].finished_at == ending.at
  if retries_left == 0 {
    expect verdicts(tries) == [:gave_way] and tries[0].is_retry_refused

    // The other failure is the checkout's timeout.
    expect world.history.current.counts(:product_db).failed == 2
  } else {
    expect verdicts(tries) == [:gave_way, :rejected] and tries[1].sent_at == ending.at + 50
  }
}

test "a call that has timed out gives way without failing again" {
  var world = quiet_shop([:policy(:only(:product_db), :timeout(50))])
  tries = search_then_checkout(edit world)
  expect verdicts(tries) == [:timed_out] and tries[0].has_given_way
  expect tries[0].finished_at == world.requests[3].calls[3].sent_at
  expect world.history.current.counts(:product_db).failed == 2
  expect world.requests[2].is_settled() and world.ledger.failures == 2
}

test "a trial that gives way starts another rest" {
  var world = quiet_shop([:policy(:only(:product_db), :breaker(true)), :checkouts_first(true)])
  jam(edit world, :product_db, spare: 1)
  trip_breaker(edit world, :product_db)
  search = send_in(edit world, :search)
  world.advance(200)
  _ = send_in(edit world, :buy)
  world.advance(200)
  trial = world.requests[search].calls[3]
  expect trial.is_trial() and trial.ending?.verdict == :gave_way
  expect trial.ending?.at == world.station(:product_db).breaker.rests_until - 3000
}

// This goes by the request's journey, and not by what the stations have been told.
fn is_for_checkout(world: World, id: CallId) -> Bool { world.requests[id.request].journey == :buy }

// Checks the calls that have just got a worker, and returns how many older ones they went ahead of.
fn audit_turns(world: World, service: Service) -> Int {
  queued = world.station(service).queued()
  var passed_over = 0
  for id in world.station(service).serving {
    if call_at(world, id).work?.started_at != world.now() { continue }
    older = queued.filter(other => call_at(world, other).sent_at < call_at(world, id).sent_at)
    if not world.settings.puts_checkouts_first {
      expect older.is_empty()
    } else if is_for_checkout(world, id) {
      expect not older.any(other => is_for_checkout(world, other))
    } else {
      expect older.is_empty() and not queued.any(other => is_for_checkout(world, other))
    }

    passed_over += older.size
  }

  passed_over
}

test "in a busy shop, no other call gets a worker or keeps a place that a checkout's call needs" {
  set_time_limit(120s)
  seed = each(0..12)
  var rng = random.new(seed), passed_over = 0, kept_places = Set<(Service, Int)>()
  var world = tightly_tuned_shop(seed, edit rng)
  world.apply(:slowdown([Service.product_db, :gateway][seed % 2], 20))
  world.apply(:policy(:everywhere, :breaker(false)))
  for ms in 0..12_000 {
    if ms % 1500 == 0 { world.apply(:checkouts_first(ms != 0 and ms != 6000)) }
    world.advance(1)
    for service in Service.all {
      passed_over += audit_turns(world, service)
      oldest = world.station(service).queued().first_where(id => not is_for_checkout(world, id))
        else continue
      if world.settings.puts_checkouts_first and call_at(world, oldest).sent_at < world.now() {
        kept_places.add((service, world.now()))
      }
    }

    if world.now() % 1000 != before_forgetting_ms { continue }
    for _, tree in world.requests {
      for call in tree.calls {
        if tree.journey == :buy and call.ending?.verdict == :rejected {
          expect not kept_places.has((call.service, call.sent_at))
        }
      }
    }
  }

  expect passed_over > 0
}

fn checkouts_percent(windows: [Period]) -> Int {
  windows.sum(window => window.checkouts_served) * 100
    / windows.sum(window => window.checkouts_ended)
}

fn serves_no_checkout(windows: [Period]) -> Bool {
  windows.all(window => window.checkout_percent() == 0)
}

test "with no fault, every customer and checkout is served, whoever comes first" {
  var world = progress.opening_world(:free_play)
  windows = watch(edit world, [:checkouts_first(each(false, true))], 60)
  expect served_percent(windows) == 100 and checkouts_percent(windows) == 100
  expect run(edit world, [:traffic(0)], 10).checkout_percent() is none
}

test "putting checkouts first saves them from a storm, and doesn't end it" {
  var world = repaired_storm()
  expect serves_no_checkout(watch(edit world, [], 60))

  first = watch(edit world, [:checkouts_first(true)], 60)
  expect checkouts_percent(first) >= 97 and 13 <= served_percent(first) <= 17
  expect_only_cause(first, :storm(:product_db))

  off_again = watch(edit world, [:checkouts_first(false)], 60)
  expect off_again.all(window => window.success_percent() == 0)
}

test "in a storm with checkouts first, other customers give way after a wait at the gateway" {
  var world = repaired_storm()
  _ = run(edit world, [:checkouts_first(true)], 20)
  rows = world.list_ended().filter(row => gateway_call(world, row.id).ending?.verdict == :gave_way)
  expect not rows.is_empty()
  for row in rows {
    call = gateway_call(world, row.id)
    expect row.calls == 1 and row.outcome == :failure and row.journey != :buy
    expect (call.ending?.at else 0) > call.sent_at
  }
}

test "with a slow database, checkouts are served only if they come first and retries have budgets" {
  var world = progress.opening_world(:free_play)
  _ = run(edit world, [:slowdown(:product_db, 5)], 15)
  first = watch(edit world, [:checkouts_first(true)], 60)
  expect serves_no_checkout(first)

  both = watch(edit world, [:policy(:everywhere, :budget(10))], 60)
  expect checkouts_percent(both) >= 97 and 32 <= served_percent(both) <= 38

  budgets = watch(edit world, [:checkouts_first(false)], 60)
  expect serves_no_checkout(budgets) and 17 <= served_percent(budgets) <= 23
  expect_only_cause(first + both + budgets, :service(:product_db))
}

test "putting checkouts first saves them from slow suggestions, which they never call" {
  var world = progress.opening_world(:free_play)
  usual = watch(edit world, [:policy(:everywhere, :timeout(3000)), :slowdown(:suggestions, 20)], 60)
  expect checkouts_percent(usual) < 10

  first = watch(edit world, [:checkouts_first(true)], 60)
  expect checkouts_percent(first) >= 97 and 13 <= served_percent(first) <= 17
  expect_only_cause(usual + first, :service(:suggestions))
}

test "putting checkouts first can't save them from slow payments, and costs nobody else" {
  var world = progress.opening_world(:free_play)
  windows = watch(edit world, [:checkouts_first(true), :slowdown(:payments, 20)], 60)
  expect serves_no_checkout(windows) and 83 <= served_percent(windows) <= 87
  expect_only_cause(windows, :service(:payments))
}
