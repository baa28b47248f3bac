// Dropping the calls that nobody is waiting for.
import ../helpers { add_to_cart, quiet_shop, run, shop_with_failing_sessions, verdicts }
import ../request { Verdict }
import ../settings { Change, TimeoutMs }
import ../world { abandon_request, send_in }

// The cart works for at least 100 ms, and the gateway gives up on it after 50.
const impatient_with_cart: List<Change> = [
  :slowdown(:cart, 20), :policy(:only(:cart), :timeout(50)),
]

test "a call that's abandoned during its work finishes that, and is dropped before its next call" {
  drops = each(false, true)
  var world = quiet_shop(impatient_with_cart + [:policy(:only(:cart), :dropping(drops))])
  calls = add_to_cart(edit world)
  work = calls[1].work else panic("the cart had a free worker")
  expect calls.size == (if drops { 2 } else { 3 })
  expect (calls[1].finished_at == work.started_at + work.ms) == drops
  expect world.station(:cart).serving.is_empty()
}

test "a call that's abandoned during a pause is dropped before its retry" {
  drops = each(false, true)
  var world = quiet_shop([
    :errors(:sessions, 100),
    :policy(:only(:sessions), :retries(4)),
    :policy(:only(:cart), :timeout(50)),
    :policy(:only(:cart), :dropping(drops)),
  ])
  tries = add_to_cart(edit world).count(call => call.service == :sessions)
  expect tries == (if drops { 1 } else { 5 })
}

test "a call that's dropped before its work isn't retried, or held against the service" {
  var world = shop_with_failing_sessions(:failed)
  for _ in 0..9 { _ = add_to_cart(edit world) }

  // As failures these would open the breaker, and as successes they'd push out those nine.
  world.apply(:policy(:only(:sessions), :dropping(true)))
  _ = run(edit world, impatient_with_cart + [:policy(:only(:sessions), :retries(4))], 0)
  for _ in 0..20 {
    calls = add_to_cart(edit world)
    expect verdicts(calls) == [:failed, :timed_out, :dropped] and calls[2].work is none
  }

  expect world.history.window().counts(:sessions).failed == 0
  world.apply(:policy(:only(:sessions), :dropping(false)))
  expect verdicts(add_to_cart(edit world))[2..4] == [:failed, :blocked]
}

test "the calls for an abandoned trial are dropped only once that trial has timed out" {
  var world = quiet_shop([:errors(:cart, 100), :policy(:only(:cart), :breaker(true))])
  for _ in 0..10 { _ = add_to_cart(edit world) }
  (timeout_ms, expected) = each(
    (TimeoutMs(500), [Verdict.succeeded, Verdict.succeeded]),
    (TimeoutMs(50), [Verdict.timed_out, Verdict.dropped]),
  )
  changes: List<Change> = [
    :errors(:cart, 0),
    :slowdown(:cart, 20),
    :policy(:only(:sessions), :dropping(true)),
    :policy(:only(:cart), :timeout(timeout_ms)),
  ]
  _ = run(edit world, changes, 3)
  _ = send_in(edit world, :add_to_cart)
  world.advance(20)
  abandon_request(edit world, 11)
  world.advance(500)
  calls = world.requests[11].calls
  expect calls[1].is_trial() and verdicts(calls[1..]) == expected
}
