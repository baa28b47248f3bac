import test_tabs { BrowserTab, css, wait }
import ../helpers {
  give_errors, number_in, numbers_in, open_shop, open_storm, open_top_request, slow_down, text_of,
}

with test_tabs

test "the console names the slow database, and traces six symptoms to it" {
  tab = open_shop()
  expect text_of(tab, ".health") == "All is well" and tab.count(css(".culprit")) == 0
  tab.type("Slowdown", "5")
  wait(15s)
  expect text_of(tab, ".health") == "Outage"
  expect tab.texts(css(".culprit")) == ["Product DB"]
  expect tab.texts(css(".symptoms strong"))
    == ["Gateway", "Storefront", "Search", "Checkout", "Catalog", "Inventory"]
  expect tab.texts(css(".symptoms .share")).all(text => text == "100% failing")
  expect tab.texts(css(".symptoms .source")).count(text => text == "from Product DB") == 6
}

test "two faults are two causes, and clicking one selects it" {
  tab = open_shop()
  tab.type("Retries", "0")
  for service in ["Sessions", "Payments"] { give_errors(tab, service, 100) }

  wait(5s)
  expect tab.texts(css(".culprit")).sorted() == ["Payments", "Sessions"]
  expect tab.texts(css(".symptoms strong")) == ["Gateway", "Checkout", "Cart"]
  expect tab.texts(css(".symptoms .source"))[1..] == ["from Payments", "from Sessions"]
  tab.click(css(".culprit", text: "Sessions"))
  expect tab.value("Service") == "sessions"
}

test "a broken optional service is a cause with no symptoms, and every customer is served" {
  tab = open_shop()
  tab.type("Drill", "Free play")
  give_errors(tab, "Suggestions", 100)
  wait(6s)
  expect text_of(tab, ".health") == "Trouble, but customers are served"
  expect tab.texts(css(".culprit")) == ["Suggestions"] and tab.count(css(".symptoms")) == 0
  expect text_of(tab, "#served .figure") == "100%" and tab.count(css(".outcome")) == 0
  expect tab.texts(css(".amplification")) == ["3.0×"]
  expect text_of(tab, "#service-suggestions .amplification") == "3.0×"
}

test "a slow service is the first cause, on the map too, although its database has a few errors" {
  set_time_limit(120s)
  tab = open_shop()
  tab.type("Drill", "Free play")
  tab.type("Retries", "0")
  for service in ["Storefront", "Search"] {
    tab.type("Service", service)
    tab.click("Only {service}")
    tab.type("Timeout", "200")
  }

  slow_down(tab, "Catalog", 20)
  give_errors(tab, "Product DB", 5)
  wait(10s)
  for _ in 0..60 {
    expect tab.texts(css(".culprit")) is ["Catalog"] | ["Catalog", "Product DB"]
    expect tab.texts(css(".finding li"))[0].ends_with(" ms a call, up from 10 ms.")
    expect tab.texts(css(".service.cause .name")).has("Catalog")
    expect tab.texts(css(".symptoms strong"))[..3] == ["Gateway", "Storefront", "Search"]
    expect tab.texts(css(".symptoms .source"))[..3].all(text => text == "from Catalog")
    wait(1s)
  }
}

test "a timeout that's too short is blamed, and no service is" {
  tab = open_shop()
  tab.type("Service", "Payments")
  tab.click("Only Payments")
  tab.type("Timeout", "50")
  wait(5s)
  expect tab.texts(css(".culprit")) == ["Payments timeout"]
  expect tab.count(css(".service.cause")) == 0
}

test "the map and the console name the same services, in every second of an incident" {
  set_time_limit(120s)
  tab = open_shop()
  tab.type("Slowdown", "5")
  give_errors(tab, "Cart", 50)
  var named = Set<Text>()
  for _ in 0..10 {
    wait(1s)
    causes = tab.texts(css(".culprit")).filter(name => not name.ends_with(" timeout"))
    expect tab.texts(css(".service.cause .name")).sorted() == causes.sorted()
    expect tab.texts(css(".service.symptom .name")) == tab.texts(css(".symptoms strong"))
    for name in causes { named.add(name) }
  }

  expect named == Set.of(["Cart", "Product DB"])
}

test "the console doesn't say that there are no customers while they're all waiting" {
  tab = open_shop()
  tab.type("Customers", "0")
  wait(5s)
  expect text_of(tab, ".health") == "No customers"
  tab.type("Timeout", "3000")
  tab.type("Retries", "4")
  tab.click("Back off")
  for service in ["Product DB", "Sessions"] { give_errors(tab, service, 100) }

  tab.type("Customers", "30")
  wait(3s)
  expect tab.count(css(".culprit")) == 2 and text_of(tab, ".health") == "Customers are waiting"
}

test "after a repair, the console, the map and the trees name the storm, until there's a fault again" {
  set_time_limit(120s)
  tab = open_storm()
  expect text_of(tab, ".health") == "Outage"
  expect tab.texts(css(".culprit")) == ["Retry storm at Product DB"]
  [calls, capacity, first_tries] = numbers_in(tab, ".finding li") else panic("expected three")
  expect 350 <= calls <= 450 and 95 <= capacity <= 105 and 10 <= first_tries <= 20

  expect tab.texts(css(".symptoms strong")).last() == "Product DB"
  expect Set.of(tab.texts(css(".symptoms .source"))) == Set.of(["from Retry storm at Product DB"])
  expect tab.count(css(".service.cause")) == 0 and tab.count(css(".storm")) == 1
  expect text_of(tab, "#service-product_db .storm") == "Retry storm"
  expect tab.is_visible("Product DB, symptom, retry storm")
  open_top_request(tab)
  expect text_of(tab, ".story").ends_with(": Retry storm at Product DB.")
  tab.click("Close")

  tab.type("Errors", "5")
  wait(10s)
  expect tab.texts(css(".culprit")) == ["Product DB"] and tab.count(css(".storm")) == 0
}

fn evidence_in(tab: BrowserTab) -> Text { tab.texts(css(".finding li")).join(" ") }

test "while breakers rest, a broken database's evidence is its errors or the calls that they stop" {
  set_time_limit(120s)
  tab = open_shop()
  tab.type("Drill", "Free play")
  tab.click("Circuit breaker")
  tab.type("Rest before trial calls", "10")
  tab.type("Errors", "100")
  wait(5s)
  var stopped_above = 0
  for _ in 0..60 {
    wait(1s)
    said = evidence_in(tab)
    expect tab.texts(css(".culprit")) == ["Product DB"]
    expect said.contains("ends in an error") or said.contains(" stop")
    expect not said.contains("time") and not said.contains(" 0 calls")
    if said.contains("After its earlier failures, breakers above it stop ") { stopped_above += 1 }
  }

  expect stopped_above >= 40
}

test "a breaker that stopped one call in three seconds stops under 1 call a second, and not 0" {
  set_time_limit(120s)
  tab = open_shop()
  tab.type("Drill", "2. A flaky database")
  tab.click("Circuit breaker")
  var said = ""
  for _ in 0..60 {
    wait(1s)
    said.add(evidence_in(tab))
  }

  expect not said.contains("stops 0 calls") and not said.contains("stop 0")
  expect said.contains("Its breaker stops under 1 call a second.")
}

test "a timeout that hides a slow service gives its slowed work, and doesn't call that ordinary" {
  set_time_limit(120s)
  tab = open_shop()
  tab.type("Drill", "Free play")
  tab.type("Service", "Checkout")
  tab.click("Only Checkout")
  tab.type("Timeout", "150")
  wait(10s)
  expect tab.texts(css(".culprit")) == ["Checkout timeout"]
  expect evidence_in(tab)
    == "Callers give up although most of the time goes on ordinary work. The timeout is too short."

  tab.type("Slowdown", "20")
  wait(10s)
  expect tab.texts(css(".culprit")) == ["Checkout timeout"]
  expect tab.texts(css(".finding li")) == [
    "Its own work takes about 300 ms, up from 15 ms.",
    "The timeout is too short even for a healthy call.",
    "Callers give up after losing 94% of the time to Checkout.",
  ]
}

test "behind a breaker, a timeout's evidence gives the slowed work whenever there has been any" {
  set_time_limit(120s)
  tab = open_shop()
  tab.type("Drill", "Free play")
  tab.click("Circuit breaker")
  tab.type("Timeout", "200")
  wait(10s)
  expect number_in(tab, ".checkouts") >= 90
  slow_down(tab, "Checkout", 4)
  wait(10s)
  var seconds_with_work = 0
  for _ in 0..30 {
    wait(1s)
    expect tab.texts(css(".culprit")) == ["Checkout timeout"]
    said = evidence_in(tab)
    if said.contains("own work")
        or text_of(tab, "#service-checkout .rate") is not "0/s" | "under 1/s" {
      expect said.starts_with("Its own work takes about 60 ms, up from 15 ms.")
      seconds_with_work += 1
    }
  }

  expect seconds_with_work >= 20
}
