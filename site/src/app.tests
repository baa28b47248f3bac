import test_tabs { css, wait }
import ./helpers { number_in, open_shop, text_of }

with test_tabs

test "the map opens on twelve healthy services, each with its share of the traffic" {
  tab = open_shop()
  expect tab.count(css(".service.healthy")) == 12 and tab.count(css(".wire")) == 14
  gateway = number_in(tab, "#service-gateway .rate")
  expect 38 <= gateway <= 42

  // Every request needs either the sessions or the product database. Each rate is rounded.
  below = number_in(tab, "#service-sessions .rate") + number_in(tab, "#service-product_db .rate")
  expect (gateway - below).abs() <= 2
}

test "the clock follows the speed, and stops while paused" {
  tab = open_shop()
  tab.set_frame_rate(60)
  wait(2500ms)
  expect text_of(tab, ".clock") == "0:17"
  tab.click("Pause")
  wait(5s)
  expect text_of(tab, ".clock") == "0:17"
  tab.click("4×")
  tab.click("Resume")
  wait(2s)
  expect text_of(tab, ".clock") == "0:25"
}
