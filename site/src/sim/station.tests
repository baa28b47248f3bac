fn call(request: Int) -> CallId { CallId { request, index: 0 } }

fn other(request: Int) -> Arrival {
  Arrival { id: call(request), comes_from_retries: false, is_checkout: false }
}

fn checkout(request: Int) -> Arrival { Arrival { ..other(request), is_checkout: true } }

test "three workers and a queue of sixty take 63 calls, oldest first" {
  var station = Station(:orders_db)
  for n in 1..=63 {
    expect station.receive(other(n), 0, false) is :accepted(_, none)
  }

  expect station.receive(other(64), 0, false) is :rejected(_)
  for n in 1..=3 { expect station.start_next(false) == call(n) }
  expect station.start_next(false) is none
  station.release(call(2), false)
  expect station.start_next(false) == call(4)
}

test "of a hundred calls to an open breaker, only the three trials reach the queue" {
  var station = Station(:orders_db)
  station.breaker.set_enabled(true)
  while station.breaker.admit(0) is some(pass) { station.breaker.record(pass, false, 0, 50) }
  for now in 0..100 { _ = station.receive(other(now), now, false) }
  expect station.queued() == [call(50), call(51), call(52)]
}

test "the call after the one that takes the last worker has to wait" {
  var station = Station(:orders_db)
  for n in 1..=3 {
    expect not station.is_busy()
    _ = station.receive(other(n), 0, false)
  }

  expect station.is_busy()
}

test "a worker takes the oldest checkout's call only while checkouts come first" {
  var station = Station(:cart)
  for arrival in [other(1), other(2), checkout(3), other(4), checkout(5), checkout(6)] {
    _ = station.receive(arrival, 0, false)
  }

  for (checkouts_first, next) in [
    (true, 3), (false, 1), (true, 5), (true, 6), (true, 2), (true, 4),
  ] {
    expect station.start_next(checkouts_first) == call(next)
  }
}

test "in a full queue, checkouts take the places of the other calls, newest first" {
  var station = Station(:orders_db)
  for n in 1..=63 {
    _ = station.receive(if n is 1 | 10 | 20 { other(n) } else { checkout(n) }, 0, false)
    _ = station.start_next(false)
  }

  expect station.receive(checkout(64), 0, false) is :rejected(_)
  expect station.receive(other(65), 0, true) is :rejected(_)
  for n in [20, 10] {
    expect station.receive(checkout(100 + n), 0, true) is :accepted(_, gone) and gone == call(n)
  }

  // The only other call has a worker.
  expect station.receive(checkout(66), 0, true) is :rejected(_)
  expect station.queued()[57..] == [call(63), call(120), call(110)]
}

test "an open breaker stops a checkout's call too" {
  var station = Station(:orders_db)
  for n in 1..=63 { _ = station.receive(other(n), 0, true) }
  station.breaker.set_enabled(true)
  while station.breaker.admit(0) is some(pass) { station.breaker.record(pass, false, 0, 50) }
  expect station.receive(checkout(64), 0, true) is :blocked
  expect station.queue == List.filled_by(63, i => other(i + 1))
}
