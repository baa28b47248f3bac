import test_tabs { BrowserTab, becomes_true, css, wait }
import ../helpers { open_shop, take_the_help, text_of }

with test_tabs

fn play_first_storm(tab: BrowserTab) {
  tab.click("4×")
  tab.click("Slow the Product DB")
  expect tab.value("Slowdown") == "5" and tab.is_disabled("Open a failed request")
  expect becomes_true(3s, () => tab.is_enabled("Open a failed request"))
  expect text_of(tab, ".health") == "Outage"
  tab.click("Open a failed request")

  // One gateway, three storefronts with their suggestions, nine catalogs and 27 databases.
  expect tab.texts(css(".figures dd"))[0] == "43"
  tab.click("Close")
  tab.click("Repair the Product DB")
  wait(4s)
  expect text_of(tab, ".health") == "Outage" and tab.count(css(".fault")) == 0
  tab.click("Circuit breaker")
  wait(5s)
  expect text_of(tab, ".coach h2") == "You stopped your first retry storm"
  expect text_of(tab, ".health") == "All is well"
}

test "the first storm goes as the coach says it will" {
  set_time_limit(180s)
  tab = open_shop()
  play_first_storm(tab)
  tab.click("Next: 2. A flaky database")
  expect tab.value("Drill") == "flaky" and not tab.is_checked("Circuit breaker")
}

test "the coach goes back if the database is repaired before a storm, and the shop carries on" {
  set_time_limit(180s)
  tab = open_shop()
  customers = each("40", "45")
  tab.type("Customers", customers)
  tab.click("Slow the Product DB")
  wait(1s)
  tab.type("Slowdown", "1")
  wait(9500ms)
  expect text_of(tab, ".coach h2") == "You're on call, and all is quiet"
  expect text_of(tab, ".clock") == "0:25" and tab.value("Customers") == customers
  play_first_storm(tab)
}

test "the drill goes on if the repair comes too late to stop the storm" {
  set_time_limit(120s)
  tab = open_shop()
  tab.click("Slow the Product DB")
  wait(3s)
  tab.type("Slowdown", "1")
  wait(20s)
  expect text_of(tab, ".coach h2") == "Watch the retries multiply"
  expect tab.is_enabled("Open a failed request")
}

test "the coach counts its five good seconds only once the database is under 4× slower" {
  tab = open_shop()
  tab.type("Customers", "5")
  tab.type("Slowdown", "4")
  wait(12_500ms)
  expect text_of(tab, ".health") == "All is well"
  tab.type("Slowdown", "3")
  wait(4s)
  expect text_of(tab, ".coach h2") == "Watch the retries multiply"
  wait(1s)
  expect tab.is_visible("Slow the Product DB") and tab.value("Slowdown") == "3"
}

test "however she takes back the slowdown, the coach soon has a button that she can press" {
  set_time_limit(180s)
  tab = open_shop()
  tab.click("Slow the Product DB")
  wait(each(0s, 2s, 6s))
  tab.type("Slowdown", each("1", "2", "3"))
  if each(false, true) { tab.click("Circuit breaker") }
  tab.click("4×")
  wait(5s)
  expect becomes_true(5s, () => tab.is_enabled(css(".coach button")))
}

test "a drill starts with its own service selected and its own goal, and free play has no goal" {
  tab = open_shop()
  tab.type("Drill", "3. Hair trigger")
  expect tab.value("Service") == "checkout"
  expect text_of(tab, "#load .caption") == "the load on Checkout, with retries"
  expect text_of(tab, ".goal span") == "Goal: serve 95% for 10 seconds"
  tab.type("Drill", "4. Too patient")
  expect tab.value("Service") == "storefront"
  tab.type("Drill", "5. Save the carts")
  expect tab.value("Service") == "product_db" and tab.count(css(".coach button")) == 1
  expect text_of(tab, ".goal span") == "Goal: serve 10% for 10 seconds"
  tab.type("Drill", "Free play")
  expect tab.count(css(".goal")) == 0 and tab.count(css(".coach button")) == 0
}

test "an incident's trouble can't be switched off until it's solved" {
  tab = open_shop()
  tab.type("Drill", "4. Too patient")
  expect tab.texts(css(".culprit")) == ["Suggestions"]
  for control in ["Slowdown", "Errors", "Customers"] { expect tab.is_disabled(control) }
  take_the_help(tab)
  tab.click("4×")
  wait(6s)
  expect text_of(tab, ".coach h2") == "Solved. Waiting isn't free" and tab.is_enabled("Slowdown")
}

test "starting over forgets the storm, even while paused" {
  tab = open_shop()
  tab.click("Slow the Product DB")
  wait(6s)
  tab.click("Pause")
  expect tab.count(css(".outcome")) > 0 and tab.count(css(".mark")) == 3
  tab.click("Start over")
  expect tab.count(css(".outcome")) == 0 and tab.count(css(".mark")) == 0
  expect text_of(tab, ".clock") == "0:15" and tab.value("Slowdown") == "1"
  expect tab.is_visible("Slow the Product DB") and tab.is_visible("Pause")
}

test "going straight from one incident to another lists the new one's failures, and hides the hint" {
  tab = open_shop()
  tab.type("Drill", "5. Save the carts")
  tab.click("Give me a hint")
  tab.type("Drill", "3. Hair trigger")
  expect Set.of(tab.texts(css(".requests tbody td:nth-child(2)"))) == Set.of(["Check out"])
  expect tab.is_visible("Give me a hint")
}

test "the sixth drill opens in a storm, and only budgets can be changed until they've solved it" {
  set_time_limit(120s)
  tab = open_shop()
  tab.click("Checkouts first")
  tab.type("Drill", "6. Spend retries wisely")
  expect not tab.is_checked("Checkouts first")
  expect text_of(tab, ".health") == "Outage" and tab.value("Customers") == "60"
  expect tab.texts(css(".culprit")) == ["Retry storm at Product DB", "Storefront"]
  expect tab.texts(css(".fault")) == ["30% errors"]

  notice = "Only budgets can be changed until you solve this incident."
  others = [
    "Slowdown",
    "Errors",
    "Customers",
    "Timeout",
    "Retries",
    "Back off",
    "Drop abandoned calls",
    "Circuit breaker",
    "Checkouts first",
  ]
  for scope in ["Only Product DB", "All services"] {
    tab.click(scope)
    expect tab.is_visible(notice) and tab.is_enabled("Retry budget")
    for control in others { expect tab.is_disabled(control) }
  }

  take_the_help(tab)
  expect tab.attribute("Retry budget", "aria-valuetext") == "50%"
  wait(25s)
  expect text_of(tab, ".coach p").contains("too small a budget lets errors through")
  expect not tab.is_visible(notice) and tab.is_visible("Next: Free play")
  for control in others { expect tab.is_enabled(control) }
}

// At 4×, fifteen seconds are a minute of the shop's clock.
fn is_solved_within_a_minute(tab: BrowserTab) -> Bool {
  tab.click("4×")
  becomes_true(15s, () => tab.count(css(".coach.done")) == 1)
}

fn says_it_started_afresh(tab: BrowserTab) -> Bool {
  text_of(tab, ".coach p").contains("The incident was started afresh, which undid your changes.")
}

test "the coach solves the second drill after a change of hers, and says what became of that" {
  set_time_limit(120s)
  tab = open_shop()
  tab.type("Drill", "2. A flaky database")
  control = each("Circuit breaker", "Back off", "Retry budget")
  if control == "Retry budget" { tab.type(control, "10") } else { tab.click(control) }
  wait(3s)
  take_the_help(tab)
  expect is_solved_within_a_minute(tab) and says_it_started_afresh(tab)
  expect not tab.is_checked("Circuit breaker") and not tab.is_checked("Back off")
  expect tab.value("Retry budget") == "0"
}

test "if she has changed nothing, the clock carries on and the coach speaks of undoing nothing" {
  set_time_limit(120s)
  tab = open_shop()
  tab.type("Drill", "2. A flaky database")
  wait(3500ms)
  take_the_help(tab)
  tab.click("Do it for me")
  expect text_of(tab, ".clock") == "0:33" and not says_it_started_afresh(tab)
  expect is_solved_within_a_minute(tab) and not says_it_started_afresh(tab)
}

test "a fresh start shows at once, even while paused, and is mentioned until her next change" {
  tab = open_shop()
  tab.type("Drill", "3. Hair trigger")
  tab.type("Timeout", "50")
  wait(5s)
  tab.click("Pause")
  take_the_help(tab)
  expect text_of(tab, ".clock") == "0:30" and tab.is_visible("Pause")
  expect tab.texts(css(".culprit")) == ["Checkout timeout"] and tab.count(css(".mark")) == 3
  expect Set.of(tab.texts(css(".requests tbody td:nth-child(2)"))) == Set.of(["Check out"])
  expect says_it_started_afresh(tab)
  tab.click("Back off")
  expect not says_it_started_afresh(tab)
}

test "the coach solves the third drill in a storm that would outlive the settings that began it" {
  set_time_limit(120s)
  tab = open_shop()
  tab.type("Drill", "3. Hair trigger")
  tab.type("Timeout", "50")
  tab.type("Retries", "4")
  wait(15s)
  take_the_help(tab)
  expect is_solved_within_a_minute(tab) and says_it_started_afresh(tab)
}

test "the coach solves the first and fourth drills after timeouts of 100 ms" {
  set_time_limit(120s)
  tab = open_shop()
  if each(true, false) {
    tab.click("Slow the Product DB")
    wait(8s)
    tab.click("Open a failed request")
    tab.click("Close")
    tab.click("Repair the Product DB")
  } else {
    tab.type("Drill", "4. Too patient")
  }

  tab.type("Timeout", "100")
  wait(3s)
  take_the_help(tab)
  expect is_solved_within_a_minute(tab) and says_it_started_afresh(tab)
}

test "if no outage comes in twenty seconds, the coach says so, and has a button that brings one" {
  set_time_limit(120s)
  tab = open_shop()
  tab.type("Customers", each("15", "0"))
  tab.click("Back off")
  tab.click("Checkouts first")
  tab.click("Slow the Product DB")
  wait(19_500ms)
  expect text_of(tab, ".coach h2") == "Watch the retries multiply"
  expect tab.is_disabled("Open a failed request")
  wait(1s)
  expect text_of(tab, ".coach h2") == "No outage has come"
  tab.click("Bring on an outage")
  expect tab.value("Customers") == "40" and tab.texts(css(".fault")) == ["5× slower"]
  expect not tab.is_checked("Back off") and not tab.is_checked("Checkouts first")
  expect text_of(tab, ".clock") == "0:35"

  expect becomes_true(10s, () => text_of(tab, ".health") == "Outage")
  expect text_of(tab, ".coach h2") == "Watch the retries multiply"
  tab.click("Open a failed request")
  expect tab.count(css("dialog")) == 1
}

test "with the usual settings, the coach never offers to bring an outage" {
  set_time_limit(120s)
  tab = open_shop()
  tab.click("Slow the Product DB")
  for _ in 0..30 {
    wait(1s)
    expect text_of(tab, ".coach button") == "Open a failed request"
  }
}
