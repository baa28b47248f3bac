import test_tabs { BrowserTab, becomes_true, wait }
import ../helpers { attribute_of, leading_number, open_shop, text_of }

with test_tabs

fn dot_count(tab: BrowserTab, kind: Kind) -> Int {
  attribute_of(tab, ".dots.{kind.name}", "d").bytes.count(byte => byte == 'M')
}

test "the dots show first tries, then a swarm of retries, then the breaker's work" {
  tab = open_shop()

  // Forty requests a second make 4.55 calls each on average, and a dot lasts 0.6 s. That's 109.
  expect 90 <= dot_count(tab, :first_try) <= 130
  expect dot_count(tab, :retry) + dot_count(tab, :blocked) + dot_count(tab, :trial) == 0

  tab.type("Slowdown", "5")
  wait(10s)
  expect dot_count(tab, :retry) > 4 * dot_count(tab, :first_try)

  tab.click("Only Product DB")
  tab.click("Circuit breaker")
  expect becomes_true(8s, () => dot_count(tab, :trial) == 3)
  expect dot_count(tab, :blocked) > 0
}

test "a service whose workers are waiting shows them as busy, with an empty queue" {
  tab = open_shop()
  tab.type("Drill", "4. Too patient")

  // Most of the gateway's 24 calls are at the storefront, where 80 workers fill a gauge 88 wide.
  expect 18 <= leading_number(attribute_of(tab, "#service-storefront .busy", "width")) <= 26
  expect attribute_of(tab, "#service-storefront .queued", "width") == "0"
}

test "a service that got one call in three seconds has a rate of under 1, and not 0" {
  tab = open_shop()
  tab.type("Customers", "5")
  expect becomes_true(30s, () => text_of(tab, "#service-payments .rate") == "under 1/s")
}
