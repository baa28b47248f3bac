expect percent(2, 3) == 67 and percent(1, 1000) == 1 and percent(999, 1000) == 99
expect Counts { first_tries: 10, retries: 25 }.amplification() == 3.5
expect Counts { succeeded: 3, failed: 1 }.failed_percent() == 25
expect Counts { work_ms: 500, wasted_ms: 100 }.wasted_percent() == 20

test "the window adds up the last three whole seconds, of the sixty that are kept" {
  var history = History()
  for second in 1..=70 {
    history.current.counts(:cart).retries = second
    history.current.ended_as(if second == 70 { :timeout } else { :success }) = 1
    history.current.failures.push(Failure { service: :cart, origin: :service(:cart) })
    history.end_second()
  }

  history.current.counts(:cart).retries = 1000
  window = history.window()
  expect history.past.size == 60
  expect window.counts(:cart).retries == 68 + 69 + 70
  expect window.per_second(window.total().calls()) == 69
  expect window.success_percent() == 67 and window.failures.size == 3
}

test "the window and the total add up every measurement" (counts: Counts) {
  var history = History()
  history.current.counts(:cart) = counts
  history.end_second()
  history.end_second()
  expect history.window().counts(:cart) == counts and history.window().total() == counts
}

test "the share of checkouts covers the same seconds as the share of customers" {
  var history = History()
  for (served, ended) in [(9, 9), (0, 1), (0, 0), (2, 2)] {
    history.current.checkouts_served = served
    history.current.checkouts_ended = ended
    history.end_second()
  }

  history.current.checkouts_ended = 50
  expect history.window().checkout_percent() == 67
}

expect Period { outcomes: [5, 0, 0] }.checkout_percent() is none
expect Period { checkouts_served: 999, checkouts_ended: 1000 }.checkout_percent() == 99
