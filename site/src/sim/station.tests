fn call(request: Int) -> CallId { CallId { request, index: 0 } }

test "three workers and a queue of sixty take 63 calls, oldest first" {
  var station = Station(:orders_db)
  for n in 1..=63 { expect station.receive(call(n), 0, false) is :accepted(_) }
  expect station.receive(call(64), 0, false) is :rejected(_)
  for n in 1..=3 { expect station.start_next() == call(n) }
  expect station.start_next() is none
  station.release(call(2), false)
  expect station.start_next() == call(4)
}

test "of a hundred calls to an open breaker, only the three trials reach the queue" {
  var station = Station(:orders_db)
  station.breaker.set_enabled(true)
  while station.breaker.admit(0) is some(pass) { station.breaker.record(pass, false, 0, 50) }
  for now in 0..100 { _ = station.receive(call(now), now, false) }
  expect station.queue == [call(50), call(51), call(52)]
}

test "the call after the one that takes the last worker has to wait" {
  var station = Station(:orders_db)
  for n in 1..=3 {
    expect not station.is_busy()
    _ = station.receive(call(n), 0, false)
  }

  expect station.is_busy()
}
