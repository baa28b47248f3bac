import test_tabs { BrowserTab, css, wait }
import ../helpers { attribute_of, give_errors, leading_number, number_in, open_shop, text_of }

with test_tabs

// The heights of a layer's bars, oldest first. Seconds that have nothing are left out.
fn heights(tab: BrowserTab, selector: Str) -> List<Int> {
  attribute_of(tab, selector, "d").split('v').list()[1..].map(part => leading_number(part))
}

fn newest(tab: BrowserTab, selector: Str) -> Int { heights(tab, selector).last() else 0 }

test "on a good day, the charts show forty successes a second and no waste" {
  tab = open_shop()
  expect tab.texts(css(".chart .figure")) == ["100%", "1.0×", "0%"]
  expect text_of(tab, "#served .checkouts") == "100% of checkouts are served"
  expect heights(tab, "#served path.good").size == 15
  expect 585 <= heights(tab, "#served path.good").sum() <= 615

  // Four in five requests reach the database, and a request takes 94 ms of work on average.
  expect 455 <= heights(tab, "#load path.first-try").sum() <= 505
  expect 53_000 <= heights(tab, "#waste path.first-try").sum() <= 59_000
  for empty in [
    "#served path.bad",
    "#served path.timeout",
    "#load path.retry",
    "#waste path.wasted",
  ] {
    expect heights(tab, empty).is_empty()
  }
}

test "in a storm, they show the load multiplied and all of the work wasted" {
  tab = open_shop()
  tab.type("Slowdown", "5")
  wait(15500ms)
  expect text_of(tab, "#served .figure") == "0%" and text_of(tab, "#waste .figure") == "100%"
  expect 23 <= number_in(tab, "#load .figure") <= 31
  expect newest(tab, "#load path.retry") > 15 * newest(tab, "#load path.first-try")

  // The database's four workers alone waste about 4,000 ms a second.
  expect newest(tab, "#waste path.wasted") > 4000
  expect not attribute_of(tab, "#waste path.first-try", "d").contains("M590")

  // The change was fifteen bars ago.
  expect attribute_of(tab, "#load .mark", "d").starts_with("M450 ")
}

fn marks(tab: BrowserTab) -> List<Int> {
  ["served", "load", "waste"].map(chart => tab.count(css("#{chart} .mark")))
}

test "changes in the same second share one mark on each chart" {
  tab = open_shop()
  tab.type("Drill", "Free play")
  wait(500ms)
  tab.type("Retries", "1")
  tab.click("Back off")
  expect marks(tab) == [1, 1, 1]
  wait(2s)
  tab.click("Back off")
  expect marks(tab) == [2, 2, 2]
}

test "the load is the selected service's" {
  tab = open_shop()
  tab.click("Sessions, healthy")
  expect text_of(tab, "#load .caption") == "the load on Sessions, with retries"
  expect 95 <= heights(tab, "#load path.first-try").sum() <= 145
}

test "with no customers, there are no shares to give" {
  tab = open_shop()
  tab.type("Customers", "0")
  wait(5s)
  expect tab.texts(css(".chart .figure")) == ["–", "–", "–"]
  expect text_of(tab, ".checkouts strong") == "–"
  expect text_of(tab, ".health") == "No customers"
}

test "the share of checkouts is apart from the share of customers" {
  tab = open_shop()
  give_errors(tab, "Payments", 100)
  wait(8s)
  expect text_of(tab, ".checkouts strong") == "0%" and 75 <= number_in(tab, "#served .figure") <= 95
}

test "each outcome's bars add up to the ledger's total, at the start and as the shop runs" {
  tab = open_shop()
  tab.type("Drill", "5. Save the carts")
  tab.click("4×")

  // At this rate, a frame seldom ends on a whole second.
  tab.set_frame_rate(7)
  for _ in 0..5 {
    for tone in ["good", "bad", "timeout"] {
      expect heights(tab, "#served path.{tone}").sum() == number_in(tab, ".totals .{tone} dd")
    }

    wait(300ms)
  }
}
