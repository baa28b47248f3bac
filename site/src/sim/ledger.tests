fn totals(ledger: Ledger) -> (Int, Int, Int) {
  (ledger.successes, ledger.failures, ledger.timeouts)
}

test "only a request's first answer counts" {
  var ledger = Ledger()
  id = ledger.start()
  expect ledger.answer(id, false)
  expect not ledger.answer(id, true)
  expect totals(ledger) == (0, 1, 0)
}

test "customers leave after three seconds, and an answer after that changes nothing" {
  var ledger = Ledger()
  (first, second, third) = (ledger.start(), ledger.start(), ledger.start())
  for _ in 0..2999 { expect ledger.tick().is_empty() }
  expect ledger.answer(second, true)
  expect ledger.tick().sorted() == [first, third]
  expect not ledger.answer(first, true)
  expect totals(ledger) == (1, 0, 2)
}

test "a request that never started can't end" {
  var ledger = Ledger()
  expect not ledger.answer(1, true)
  expect totals(ledger) == (0, 0, 0)
}
