fn call(request: Int) -> CallId { CallId { request, index: 0 } }

fn other(request: Int) -> Arrival {
  Arrival { id: call(request), is_retry: false, is_checkout: false }
}

fn checkout(request: Int) -> Arrival { Arrival { ..other(request), is_checkout: true } }

test "three workers and a queue of sixty take 63 calls, oldest first" {
  var station = Station(:orders_db)
  for n in 1..=63 { expect station.receive(other(n), 0) is :accepted(_) }
  expect station.receive(other(64), 0) is :rejected(_)
  for n in 1..=3 { expect station.start_next(false) == call(n) }
  expect station.start_next(false) is none
  station.release(call(2), false)
  expect station.start_next(false) == call(4)
}

test "of a hundred calls to an open breaker, only the three trials reach the queue" {
  var station = Station(:orders_db)
  station.breaker.set_enabled(true)
  while station.breaker.admit(0) is some(pass) { station.breaker.record(pass, false, 0, 50) }
  for now in 0..100 { _ = station.receive(other(now), now) }
  expect station.queued() == [call(50), call(51), call(52)]
}

test "the call after the one that takes the last worker has to wait" {
  var station = Station(:orders_db)
  for n in 1..=3 {
    expect not station.is_busy()
    _ = station.receive(other(n), 0)
  }

  expect station.is_busy()
}

test "a worker takes the oldest checkout's call only while checkouts come first" {
  var station = Station(:cart)
  for arrival in [other(1), other(2), checkout(3), other(4), checkout(5), checkout(6)] {
    _ = station.receive(arrival, 0)
  }

  for (checkouts_first, next) in [
    (true, 3), (false, 1), (true, 5), (true, 6), (true, 2), (true, 4),
  ] {
    expect station.start_next(checkouts_first) == call(next)
  }
}
