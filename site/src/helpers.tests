import test_tabs { BoundingBox, BrowserTab, css, open_tab, wait }

// Four frames a second is the least at which the shop keeps up with the clock.
pub fn open_shop() -> BrowserTab {
  tab = open_tab("/")
  tab.set_frame_rate(4)
  tab
}

// Free play, ten seconds after the repair of a Product DB that was five times slower for fifteen.
pub fn open_storm() -> BrowserTab {
  tab = open_shop()
  tab.type("Drill", "Free play")
  tab.type("Slowdown", "5")
  wait(15s)
  tab.type("Slowdown", "1")
  wait(10s)
  tab
}

// This and `give_errors` leave the service selected.
pub fn slow_down(tab: BrowserTab, service: Str, times: Int) {
  tab.type("Service", service)
  tab.type("Slowdown", "{times}")
}

pub fn give_errors(tab: BrowserTab, service: Str, percent: Int) {
  tab.type("Service", service)
  tab.type("Errors", "{percent}")
}

pub fn take_the_help(tab: BrowserTab) {
  tab.click("Give me a hint")
  tab.click("Do it for me")
}

// The first row of the list of requests, and the button in it that opens its tree.
pub const top_row = ".requests tbody tr:first-child"
pub const top_link = "{top_row} button"

pub fn open_top_request(tab: BrowserTab) { tab.click(css(top_link)) }

pub fn text_of(tab: BrowserTab, selector: Str) -> Text {
  [text] = tab.texts(css(selector)) else panic("expected exactly one {selector}")
  text
}

pub fn attribute_of(tab: BrowserTab, selector: Str, name: Str) -> Text {
  tab.attribute(css(selector), name) else panic("{selector} has no {name}")
}

// The whole number that a text such as "1,204/s" begins with.
pub fn leading_number(text: Str) -> Int {
  digits = text.replace(",", "")
  digits[..digits.bytes.skip(0, ascii_set("0123456789"))].to_int() else panic("no number in {text}")
}

pub fn number_in(tab: BrowserTab, selector: Str) -> Int { leading_number(text_of(tab, selector)) }

// The whole numbers in the sentences that match.
pub fn numbers_in(tab: BrowserTab, selector: Str) -> List<Int> {
  sentences = tab.texts(css(selector)).join(" ")
  sentences.words().list().filter(word => word[0].is_digit()).map(word => leading_number(word))
}

pub fn is_inside(inner: BoundingBox, outer: BoundingBox) -> Bool {
  outer.x <= inner.x < inner.x + inner.width <= outer.x + outer.width
    and outer.y <= inner.y < inner.y + inner.height <= outer.y + outer.height
}
