import test_tabs { BrowserTab, becomes_true, css, wait }
import ../helpers { attribute_of, give_errors, leading_number, open_shop, text_of }

with test_tabs

fn dot_count(tab: BrowserTab, kind: Kind) -> Int {
  attribute_of(tab, ".dots.{kind.name}", "d").bytes.count(byte => byte == 'M')
}

test "the dots show first tries, then a swarm of retries, then the breaker's work" {
  tab = open_shop()

  // Forty requests a second make 4.55 calls each on average, and a dot lasts 0.6 s. That's 109.
  expect 90 <= dot_count(tab, :first_try) <= 130
  expect dot_count(tab, :retry) + dot_count(tab, :blocked) + dot_count(tab, :trial) == 0

  tab.type("Slowdown", "5")
  wait(10s)
  expect dot_count(tab, :retry) > 4 * dot_count(tab, :first_try)

  tab.click("Only Product DB")
  tab.click("Circuit breaker")
  expect becomes_true(8s, () => dot_count(tab, :trial) == 3)
  expect dot_count(tab, :blocked) > 0
}

test "a service whose workers are waiting shows them as busy, with an empty queue" {
  tab = open_shop()
  tab.type("Drill", "4. Too patient")

  // Most of the gateway's 24 calls are at the storefront, where 80 workers fill a gauge 88 wide.
  expect 18 <= leading_number(attribute_of(tab, "#service-storefront .busy", "width")) <= 26
  expect attribute_of(tab, "#service-storefront .queued", "width") == "0"
}

test "a service that got one call in three seconds has a rate of under 1, and not 0" {
  tab = open_shop()
  tab.type("Customers", "5")
  expect becomes_true(30s, () => text_of(tab, "#service-payments .rate") == "under 1/s")
}

fn is_troubled(tab: BrowserTab, caller: Service, callee: Service) -> Bool {
  tab.count(css(".wire.troubled[d='{layout.wire(caller, callee).path()}']")) == 1
}

test "only the wires that lead to a failing service are marked, and only while it fails" {
  tab = open_shop()
  tab.type("Drill", "Free play")
  expect tab.count(css(".wire.troubled")) == 0
  give_errors(tab, "Sessions", 100)
  wait(5s)
  expect tab.count(css(".wire.troubled")) == 2
  expect is_troubled(tab, :gateway, :cart) and is_troubled(tab, :cart, :sessions)
  give_errors(tab, "Sessions", 0)
  wait(5s)
  expect tab.count(css(".wire.troubled")) == 0
}

test "the space bar selects the card that has the focus, as Enter does" {
  tab = open_shop()
  expect tab.value("Service") == "product_db"
  tab.press_in("Cart, healthy", each("space", "enter"))
  expect tab.value("Service") == "cart" and tab.attribute("Cart, healthy", "aria-pressed") == "true"
}
