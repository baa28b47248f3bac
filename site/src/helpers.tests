import test_tabs { BrowserTab, css, open_tab }

// Four frames a second is the least at which the shop keeps up with the clock.
pub fn open_shop() -> BrowserTab {
  tab = open_tab("/")
  tab.set_frame_rate(4)
  tab
}

pub fn text_of(tab: BrowserTab, selector: Str) -> Text {
  [text] = tab.texts(css(selector)) else panic("expected exactly one {selector}")
  text
}

pub fn attribute_of(tab: BrowserTab, selector: Str, name: Str) -> Text {
  tab.attribute(css(selector), name) else panic("{selector} has no {name}")
}

// The whole number that a text such as "1,204/s" begins with.
pub fn leading_number(text: Str) -> Int {
  digits = text.replace(",", "")
  digits[..digits.bytes.skip(0, ascii_set("0123456789"))].to_int() else panic("no number in {text}")
}

pub fn number_in(tab: BrowserTab, selector: Str) -> Int { leading_number(text_of(tab, selector)) }
