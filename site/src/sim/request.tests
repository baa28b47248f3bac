import ./diagnosis { slowness_of }

// The gateway works for 4 ms, the cart for 10, and then it calls the sessions.
fn cart_request(cart_ms: Int = 10) -> Request {
  var request = Request(1, :add_to_cart, 0)
  request.calls[root].work = Work { started_at: 0, ms: 4, usual_ms: 4 }
  cart = request.add_call(root, :cart, 4)
  request.calls[cart].work = Work { started_at: 4, ms: cart_ms, usual_ms: 10 }
  _ = request.add_call(cart, :sessions, 4 + cart_ms)
  request
}

test "a timeout is traced to the slow service two calls down" {
  var request = cart_request()
  request.calls[2].work = Work { started_at: 14, ms: 300, usual_ms: 15 }
  expect request.origin_of_timeout(root, 100) == slowness_of(:sessions)
}

test "it's traced to what was slow, and not to what was running when time ran out" {
  var request = cart_request(cart_ms: 190)
  request.calls[2].work = Work { started_at: 194, ms: 15, usual_ms: 15 }
  expect request.origin_of_timeout(root, 200) == slowness_of(:cart)
}

test "time in a queue is blamed on what held up the workers" {
  var request = Request(1, :add_to_cart, 0)
  request.calls[root].queued_behind = :service(:product_db)
  expect request.origin_of_timeout(root, 3000) == :service(:product_db)
}

test "if nothing was slow, the timeout is to blame" {
  var request = cart_request()
  request.calls[2].work = Work { started_at: 14, ms: 22, usual_ms: 22 }
  expect request.origin_of_timeout(1, each(24, 34)) == :timeout(:cart)
}

test "a service is blamed only if it lost more than a third of the time" {
  var request = cart_request(cart_ms: 30)
  request.calls[2].work = Work { started_at: 34, ms: 40, usual_ms: 40 }
  expect request.origin_of_timeout(1, 4 + 59) == slowness_of(:cart)
  expect request.origin_of_timeout(1, 4 + 60) == :timeout(:cart)
}

test "the pause before a retry is blamed on the callee that failed" {
  // The cart loses 30 ms by itself, and 60 to a try of 10 ms and its pause.
  var request = cart_request(cart_ms: 40)
  request.end(2, Ending { verdict: :failed, at: 54, origin: :service(:sessions) })
  if each(false, true) { _ = request.add_call(1, :sessions, 104) }
  expect request.origin_of_timeout(1, 104) == :service(:sessions)
}

test "a short wait in a queue isn't blamed for a timeout that no call could meet" {
  var request = cart_request()
  request.calls[2].queued_behind = :service(:sessions)
  expect request.origin_of_timeout(1, 24) == :timeout(:cart)
}

test "giving up abandons the calls below, and the retries that they go on to make" {
  var request = cart_request()
  request.abandon(1, 20)
  request.calls[2].ending = Ending { verdict: :failed, at: 29, origin: :service(:sessions) }
  retry = request.add_call(1, :sessions, 34)
  request.calls[retry].work = Work { started_at: 34, ms: 15, usual_ms: 15 }
  expect request.calls.map(call => call.abandoned_at) == [none, 20, 20, 20]
  expect request.calls.map(call => call.is_wasted()) == [false, false, false, true]
  expect request.calls[retry].attempt == 2
  expect request.calls[retry].provoked_by == :service(:sessions)
}

test "a call is abandoned from when the first of its callers gave up" {
  var request = cart_request()
  request.abandon(2, 20)
  request.abandon(root, 30)
  expect request.calls.map(call => call.abandoned_at) == [30, 30, 20]
}
