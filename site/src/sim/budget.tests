fn granted(edit budget: Budget, asked: Int) -> Int {
  var count = 0
  for _ in 0..asked {
    if budget.pay_for_retry() { count += 1 }
  }

  count
}

test "a budget that's off refuses nothing, and holds ten retries at most once it's on" {
  var budget = Budget()
  expect granted(edit budget, 50) == 50
  budget.set_share(100)
  for _ in 0..each(0, 50) { budget.add_first_try() }
  expect granted(edit budget, 50) == 10
}

test "at 10%, the tenth first try pays for a retry, and refusals cost nothing" {
  var budget = Budget()
  budget.set_share(10)
  _ = granted(edit budget, 10)
  for tries in 1..=30 {
    budget.add_first_try()
    expect granted(edit budget, 3) == (if tries % 10 == 0 { 1 } else { 0 })
  }
}

test "a new share keeps what's saved, and switching off and on fills it" {
  var budget = Budget()
  budget.set_share(20)
  _ = granted(edit budget, 7)
  budget.add_first_try()
  budget.set_share(30)
  expect budget.saved == 320
  budget.set_share(none)
  budget.set_share(30)
  expect budget.saved == 1000
}
