import test_tabs { css, open_blank_tab, wait }
import ./helpers { number_in, open_shop, text_of }

with test_tabs

test "the map opens on twelve healthy services, each with its share of the traffic" {
  tab = open_shop()
  expect tab.count(css(".service.healthy")) == 12 and tab.count(css(".wire")) == 14
  gateway = number_in(tab, "#service-gateway .rate")
  expect 38 <= gateway <= 42

  // Every request needs either the sessions or the product database. Each rate is rounded.
  below = number_in(tab, "#service-sessions .rate") + number_in(tab, "#service-product_db .rate")
  expect (gateway - below).abs() <= 2
}

test "the clock follows the speed, and stops while paused" {
  tab = open_shop()
  tab.set_frame_rate(60)
  wait(2500ms)
  expect text_of(tab, ".clock") == "0:17"
  tab.click("Pause")
  wait(5s)
  expect text_of(tab, ".clock") == "0:17"
  tab.click("4×")
  tab.click("Resume")
  wait(2s)
  expect text_of(tab, ".clock") == "0:25"
}

test "the shop starts paused for someone who asks for less motion" {
  tab = open_blank_tab()
  tab.set_reduced_motion(true)
  tab.visit("/")
  wait(2s)
  expect text_of(tab, ".clock") == "0:15" and tab.is_visible("Resume")
}

test "an incident fits a phone, a tablet and a small laptop" {
  set_time_limit(120s)
  tab = open_shop()
  tab.type("Drill", "5. Save the carts")
  for width in [360, 800, 1220] {
    tab.resize(width, 800)
    for part in ["html", ".console", ".requests"] {
      expect not tab.overflows_horizontally(css(part))
    }
  }
}

test "a real pointer can pick a service through the map's zooming, and a request by its whole row" {
  set_time_limit(120s)
  tab = open_shop()
  tab.type("Drill", "3. Hair trigger")
  tab.click("Cart, healthy")
  expect tab.value("Service") == "cart"
  tab.point_at(css(".requests tbody tr:first-child"), 200.0, 10.0)
  tab.pointer_down()
  tab.pointer_up()
  expect text_of(tab, ".story").ends_with("Where it began: Checkout timeout.")
}

test "nothing panics, whatever is pressed" {
  set_time_limit(180s)
  tab = open_shop()
  tab.type("Drill", each("Free play", "5. Save the carts"))
  tab.run_random_steps(40)
}
