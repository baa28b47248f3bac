import test_tabs { BoundingBox, BrowserTab, becomes_true, css, open_blank_tab, wait }
import ./helpers {
  give_errors, is_inside, number_in, open_shop, slow_down, take_the_help, text_of, top_row,
}

with test_tabs

test "the map opens on twelve healthy services, each with its share of the traffic" {
  tab = open_shop()
  expect tab.count(css(".service.healthy")) == 12 and tab.count(css(".wire")) == 14
  gateway = number_in(tab, "#service-gateway .rate")
  expect 38 <= gateway <= 42

  // Every request needs either the sessions or the product database. Each rate is rounded.
  below = number_in(tab, "#service-sessions .rate") + number_in(tab, "#service-product_db .rate")
  expect (gateway - below).abs() <= 2
}

test "the README's example goes as it says, whether or not she begins at once" {
  set_time_limit(120s)
  tab = open_shop()
  wait(each(0s, 4s))
  expect text_of(tab, ".health") == "All is well"
  tab.click("Slow the Product DB")
  wait(10s)
  expect text_of(tab, ".health") == "Outage" and tab.texts(css(".culprit")) == ["Product DB"]
  expect tab.count(css(".symptoms li")) == 6 and text_of(tab, "#served .figure") == "0%"
  expect 25 <= number_in(tab, "#load .figure") <= 29
  tab.click("Open a failed request")
  expect tab.texts(css(".figures dd"))[..2] == ["43", "38"]
}

test "the clock follows the speed, and stops while paused" {
  tab = open_shop()
  tab.set_frame_rate(60)
  wait(2500ms)
  expect text_of(tab, ".clock") == "0:17"
  tab.click("Pause")
  wait(5s)
  expect text_of(tab, ".clock") == "0:17"
  tab.click("4×")
  tab.click("Resume")
  wait(2s)
  expect text_of(tab, ".clock") == "0:25"
}

test "at a quarter speed, the clock takes four seconds for each of its own" {
  tab = open_shop()
  tab.set_frame_rate(60)
  tab.click("¼×")
  expect text_of(tab, ".clock") == "0:15"
  wait(8500ms)
  expect text_of(tab, ".clock") == "0:17"
}

test "a page that gets only one frame a second doesn't catch up" {
  tab = open_shop()
  tab.set_frame_rate(1)
  wait(10s)
  expect text_of(tab, ".clock") == "0:17"
  wait(20s)
  expect text_of(tab, ".clock") == "0:22"
}

test "the shop starts paused for someone who asks for less motion" {
  tab = open_blank_tab()
  tab.set_reduced_motion(true)
  tab.visit("/")
  wait(2s)
  expect text_of(tab, ".clock") == "0:15" and tab.is_visible("Resume")
}

test "an incident fits a phone, a tablet and a small laptop" {
  set_time_limit(120s)
  tab = open_shop()
  tab.type("Drill", each("5. Save the carts", "6. Spend retries wisely"))
  for width in [360, 800, 1220] {
    tab.resize(width, 800)
    for part in ["html", ".console", ".requests"] {
      expect not tab.overflows_horizontally(css(part))
    }
  }
}

fn expect_inside(tab: BrowserTab, selector: Str, outer: BoundingBox) {
  boxes = tab.bounding_boxes(css(selector))
  expect not boxes.is_empty()
  for inner in boxes { expect is_inside(inner, outer) }
}

fn expect_all_in_view(tab: BrowserTab) {
  window = BoundingBox { x: 0.0, y: 0.0, width: 1280.0, height: 720.0 }
  expect_inside(tab, ".app, .panel, input, select", window)
  expect_inside(tab, ".service, .key, .customers", tab.bounding_box(css(".map")))
  expect_inside(tab, ".finding:nth-of-type(-n + 2)", tab.bounding_box(css(".console")))
  expect_inside(tab, ".chart svg, .chart .legend, .checkouts", tab.bounding_box(css(".charts")))
  expect tab.bounding_box(css("#service-cart .body")).width >= 100.0
  expect_inside(tab, ".controls .panel, .toggle", tab.bounding_box(css(".controls")))
  for chart in tab.bounding_boxes(css(".chart svg")) { expect chart.height >= 48.0 }
}

test "at 1280×720, every incident shows the map, the charts, its causes and the controls together" {
  set_time_limit(120s)
  tab = open_shop()
  tab.resize(1280, 720)
  for drill in tab.texts(css(".drill option"))[1..6] {
    tab.type("Drill", drill)
    expect_all_in_view(tab)
    tab.type("Retry budget", "10")
    if tab.is_enabled("Circuit breaker") { tab.click("Circuit breaker") }
    expect_all_in_view(tab)
  }

  expect tab.texts(css(".culprit")) == ["Retry storm at Product DB", "Storefront"]
  expect tab.is_visible("Checkouts first")
}

test "at 1280×720, everything still fits with a hint showing, and once an incident is solved" {
  set_time_limit(120s)
  tab = open_shop()
  tab.resize(1280, 720)
  tab.type("Drill", "6. Spend retries wisely")
  tab.click("Give me a hint")
  expect_all_in_view(tab)
  tab.click("Do it for me")
  tab.click("4×")
  expect becomes_true(10s, () => tab.is_enabled("Checkouts first"))
  tab.click("Circuit breaker")
  expect_all_in_view(tab)
}

test "at 1280×720, everything still fits once the coach has started an incident afresh" {
  set_time_limit(120s)
  tab = open_shop()
  tab.resize(1280, 720)
  tab.type("Drill", each("5. Save the carts", "6. Spend retries wisely"))
  tab.type("Retry budget", "10")
  take_the_help(tab)
  expect_all_in_view(tab)
  tab.click("4×")
  expect becomes_true(10s, () => tab.count(css(".coach.done strong")) == 1)
  expect_all_in_view(tab)
}

test "at 1280×720, there's room for two causes that each have every kind of evidence" {
  set_time_limit(120s)
  tab = open_shop()
  tab.resize(1280, 720)
  tab.type("Customers", "120")
  tab.type("Retry budget", "10")
  for service in ["Sessions", "Product DB"] {
    slow_down(tab, service, 20)
    give_errors(tab, service, 50)
  }

  wait(5s)
  tab.click("Circuit breaker")
  expect becomes_true(10s, () => tab.count(css(".finding li")) == 12)
  expect tab.texts(css(".finding li")).count(fact => fact.contains("breakers above it")) == 2
  expect_all_in_view(tab)
}

test "at 1280×720, the list has room below the console to say that it's empty" {
  tab = open_shop()
  tab.resize(1280, 720)
  expect_inside(tab, ".rows table + *", tab.bounding_box(css(".rows")))
}

test "the controls fit a taller window too, on either side of where they spread out" {
  set_time_limit(120s)
  tab = open_shop()
  for drill in ["6. Spend retries wisely", "4. Too patient"] {
    tab.type("Drill", drill)
    if tab.is_enabled("Circuit breaker") { tab.click("Circuit breaker") }
    for height in [900, 960] {
      tab.resize(1280, height)
      expect_inside(tab, ".controls .panel", tab.bounding_box(css(".controls")))
    }
  }
}

test "a real pointer can pick a service through the map's zooming, and a request by its whole row" {
  set_time_limit(120s)
  tab = open_shop()
  tab.type("Drill", "3. Hair trigger")
  tab.click("Cart, healthy")
  expect tab.value("Service") == "cart"
  tab.point_at(css(top_row), 200.0, 10.0)
  tab.pointer_down()
  tab.pointer_up()
  expect text_of(tab, ".story").ends_with("Where it began: Checkout timeout.")
}

test "nothing panics, whatever is pressed" {
  set_time_limit(180s)
  tab = open_shop()
  tab.type("Drill", each("Free play", "5. Save the carts"))
  tab.run_random_steps(40)
}
