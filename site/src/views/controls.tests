import test_tabs { BrowserTab, css, wait }
import ../helpers {
  attribute_of, give_errors, leading_number, number_in, numbers_in, open_shop, open_storm,
  open_top_request, text_of,
}

with test_tabs

fn reading(tab: BrowserTab, label: Str) -> Text? { tab.attribute(label, "aria-valuetext") }

test "slowing the database fills its queue, and ties up its workers for nobody" {
  tab = open_shop()
  tab.type("Slowdown", "5")
  expect reading(tab, "Slowdown") == "5×, 200 ms a call"
  expect text_of(tab, "#service-product_db .fault") == "5× slower"
  wait(15s)
  expect tab.texts(css(".service.cause .name")) == ["Product DB"]
  expect tab.texts(css(".service.symptom .name"))
    == ["Gateway", "Storefront", "Search", "Checkout", "Catalog", "Inventory"]

  // Each layer tries three times, so the load is about 3, 9 and 27 times what it would be.
  expect 2 <= number_in(tab, "#service-storefront .amplification") <= 3
  expect 7 <= number_in(tab, "#service-catalog .amplification") <= 10
  expect 23 <= number_in(tab, "#service-product_db .amplification") <= 31
  expect text_of(tab, "#service-product_db .failing") == "100% failing"

  // A full gauge is 88 wide.
  expect attribute_of(tab, "#service-product_db .abandoned", "width") == "88"
  expect leading_number(attribute_of(tab, "#service-product_db .queued", "width")) >= 85
  expect attribute_of(tab, "#service-sessions .queued", "width") == "0"
}

test "a fault stays with the service that was selected" {
  tab = open_shop()
  tab.click("Cart, healthy")
  tab.type("Errors", "40")
  tab.type("Service", "Payments")
  expect tab.value("Errors") == "0" and tab.attribute("Payments, healthy", "aria-pressed") == "true"
  tab.press_in("Cart, healthy", "enter")
  expect tab.value("Errors") == "40" and tab.texts(css(".fault")) == ["40% errors"]
}

test "tuning one service leaves the others, and the controls for all say that they differ" {
  tab = open_shop()
  tab.click("Only Product DB")
  tab.type("Timeout", "1250")
  tab.click("Circuit breaker")
  expect reading(tab, "Timeout") == "1.25 s" and tab.count(css(".breaker")) == 1
  tab.click("All services")
  expect reading(tab, "Timeout") == "varies" and reading(tab, "Retries") == "2"
  expect not tab.is_checked("Circuit breaker") and tab.is_visible("on for 1 of 11")
  tab.type("Timeout", "300")
  tab.click("Circuit breaker")
  expect reading(tab, "Timeout") == "300 ms" and tab.count(css(".breaker")) == 11
}

test "the gateway has nothing to tune" {
  tab = open_shop()
  tab.click("Only Product DB")
  expect tab.is_visible(css("input[aria-label=Timeout]"))
  tab.click("Gateway, healthy")
  expect not tab.is_visible(css("input[aria-label=Timeout]"))
}

test "an open breaker lets nothing through while it rests, and closes after the repair" {
  tab = open_shop()
  tab.click("Only Product DB")
  tab.click("Circuit breaker")
  tab.type("Rest before trial calls", "10")
  tab.type("Errors", "100")
  wait(6s)
  expect text_of(tab, ".breaker") == "open 5s"
    and text_of(tab, "#service-product_db .rate") == "0/s"
  tab.type("Errors", "0")
  wait(6s)
  expect text_of(tab, ".breaker") == "closed"
}

test "a breaker's badge goes from closed to open, and stays on trial until calls come to close it" {
  tab = open_shop()
  tab.type("Drill", "Free play")
  tab.click("Only Product DB")
  expect not tab.is_visible("Rest before trial calls")
  tab.click("Circuit breaker")
  expect tab.is_visible("Rest before trial calls") and text_of(tab, ".breaker") == "closed"
  give_errors(tab, "Product DB", 100)
  wait(2s)
  expect text_of(tab, ".breaker") == "open 2s"

  tab.type("Customers", "0")
  for pause in [6s, 30s] {
    wait(pause)
    expect text_of(tab, ".breaker") == "on trial"
  }

  give_errors(tab, "Product DB", 0)
  tab.type("Customers", "40")
  wait(2s)
  expect text_of(tab, ".breaker") == "closed"
}

test "after a repair, dropping abandoned calls ends the storm, and backing off alone doesn't" {
  set_time_limit(120s)
  tab = open_shop()
  tab.click("4×")
  tab.type("Slowdown", "5")
  wait(3s)
  tab.type("Slowdown", "1")
  tab.click("Back off")
  wait(2s)
  expect tab.is_checked("Back off") and text_of(tab, ".health") == "Outage"
  tab.click("Drop abandoned calls")
  wait(2s)
  expect tab.is_checked("Drop abandoned calls") and text_of(tab, ".health") == "All is well"
}

test "budgets are off at first, and each service but the gateway has its own" {
  tab = open_shop()
  expect reading(tab, "Retry budget") == "Off" and tab.count(css(".budget")) == 0
  tab.type("Retry budget", "100")
  expect reading(tab, "Retry budget") == "100%"
  expect tab.texts(css(".budget .left")) == List.filled(11, "10 left")
  expect tab.count(css("#service-gateway .budget")) == 0
  tab.click("Only Product DB")
  tab.type("Retry budget", "0")
  tab.click("All services")
  expect reading(tab, "Retry budget") == "varies" and tab.count(css(".budget")) == 10
}

test "a spent budget shows in the console, the trees and the map, and is filled by switching it on" {
  set_time_limit(120s)
  tab = open_shop()
  tab.type("Drill", "Free play")
  tab.type("Retries", "0")
  tab.click("Only Product DB")
  tab.type("Retries", "4")
  tab.type("Retry budget", "20")
  tab.type("Errors", "100")
  wait(10s)
  tab.click("Pause")
  expect tab.texts(css(".finding li"))[2].starts_with("Its budget refuses ")
  expect 28 <= numbers_in(tab, ".finding li")[2] <= 36
  expect text_of(tab, "#service-product_db .amplification") == "1.2×"

  open_top_request(tab)
  expect tab.texts(css(".refusal")) == ["No retry: budget spent"]
  expect tab.texts(css(".callee, .refusal")).last() == "No retry: budget spent"
  expect tab.texts(css(".figures dd"))[0] == "{tab.count(css(".callee"))}"
  tab.click("Close")

  left = text_of(tab, "#service-product_db .budget .left")
  expect leading_number(left) <= 1
  tab.type("Retry budget", "30")
  expect text_of(tab, ".budget .left") == left
  tab.type("Retry budget", "0")
  expect tab.count(css(".budget")) == 0
  tab.type("Retry budget", "30")
  expect text_of(tab, ".budget .left") == "10 left"
  expect attribute_of(tab, ".budget .saved", "width")
    == attribute_of(tab, ".budget .track", "width")
}

test "one switch puts checkouts first, whichever service is being tuned, and marks the charts" {
  tab = open_shop()
  expect not tab.is_checked("Checkouts first")
  tab.click("Only Product DB")
  tab.click("Checkouts first")
  expect tab.count(css(".mark")) == 3
  tab.type("Service", "Gateway")
  expect tab.is_checked("Checkouts first")
  tab.click("All services")
  expect tab.is_checked("Checkouts first")
  tab.click("Start over")
  expect not tab.is_checked("Checkouts first")
}

test "in a storm, checkouts are served while they come first" {
  set_time_limit(120s)
  tab = open_storm()
  expect text_of(tab, ".checkouts strong") == "0%"
  tab.click("Checkouts first")
  wait(10s)
  expect text_of(tab, ".checkouts strong") == "100%"
    and 8 <= number_in(tab, "#served .figure") <= 22
  expect tab.texts(css(".culprit")) == ["Retry storm at Product DB"]
  tab.click("Checkouts first")
  wait(10s)
  expect text_of(tab, ".checkouts strong") == "0%" and text_of(tab, "#served .figure") == "0%"
}
