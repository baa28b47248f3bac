import test_tabs { BrowserTab, css, wait }
import ../helpers { give_errors, leading_number, open_shop, open_top_request, top_link }

with test_tabs

fn totals(tab: BrowserTab) -> List<Int> {
  tab.texts(css(".totals dd")).map(text => leading_number(text))
}

fn column(tab: BrowserTab, number: Int) -> List<Text> {
  tab.texts(css(".requests tr:has(.outcome) td:nth-child({number})"))
}

test "the totals account for every request, through a storm and after it" {
  tab = open_shop()
  tab.type("Slowdown", "5")
  for _ in 0..10 {
    wait(1s)
    expect totals(tab)[0] == totals(tab)[1..].sum()
  }

  expect totals(tab).all(total => total > 0)
  tab.type("Customers", "0")
  wait(4500ms)
  expect totals(tab)[4] == 0 and totals(tab)[0] == totals(tab)[1..4].sum()
}

test "each request is listed under its outcome, with the calls that it made" {
  tab = open_shop()
  expect tab.is_visible("No request has failed yet. Slow something down.")
  give_errors(tab, "Sessions", 100)
  wait(4s)

  // One call to the gateway, three to the cart and nine to the sessions.
  expect Set.of(column(tab, 2)) == Set.of(["Add to cart"])
    and Set.of(column(tab, 3)) == Set.of(["Failure"])
  expect Set.of(column(tab, 4)) == Set.of(["13"])
  expect totals(tab)[2] > 0 and totals(tab)[3] == 0
  tab.click("Succeeded")
  expect Set.of(column(tab, 3)) == Set.of(["Success"])
}

test "the list holds still under the pointer, and moves on when that leaves" {
  tab = open_shop()
  tab.type("Errors", "100")
  wait(3s)
  tab.hover(css(".listing"))
  held = column(tab, 1)
  wait(3s)
  expect not held.is_empty() and column(tab, 1) == held
  tab.hover("Pause")
  expect column(tab, 1) != held
}

test "the list holds still for the keyboard too" {
  set_time_limit(120s)
  tab = tab_into_list()
  held = column(tab, 1)
  wait(2s)
  expect column(tab, 1) == held
  tab.focus("Pause")
  expect column(tab, 1) != held
}

// Tabs past the list's panel and headings to one of its first rows, in an outage.
fn tab_into_list() -> BrowserTab {
  tab = open_shop()
  tab.type("Drill", "5. Save the carts")
  tab.press_in("Failed", "tab")
  for _ in 0..7 { tab.press("tab") }
  tab
}

fn focused_row(tab: BrowserTab) -> List<Text> { tab.texts(css(".requests tbody button:focus")) }

test "Tab goes to the next row of a list that has been held for a while" {
  set_time_limit(120s)
  tab = tab_into_list()
  held = column(tab, 1)
  row = held.find(focused_row(tab)[0]) else panic("the focus is on a row")
  wait(3s)
  tab.press("tab")
  expect focused_row(tab) == [held[row + 1]]
}

test "however the keyboard moves about in the list, it comes back to the same rows" {
  set_time_limit(180s)
  tab = tab_into_list()
  (held, row) = (column(tab, 1), focused_row(tab))
  for key in each(["enter", "escape"], ["enter", "enter"], ["shift+tab", "tab"]) {
    wait(2s)
    tab.press(key)
  }

  wait(1s)
  expect focused_row(tab) == row and column(tab, 1) == held
}

fn shop_with_clicked_tree() -> BrowserTab {
  tab = open_shop()
  tab.type("Drill", "5. Save the carts")
  open_top_request(tab)
  tab
}

test "the list moves on after a clicked tree is closed with Escape" {
  set_time_limit(120s)
  tab = shop_with_clicked_tree()
  clicked = column(tab, 1)[0]
  tab.press("escape")
  tab.hover("Pause")
  wait(2s)
  expect column(tab, 1)[0] != clicked and tab.is_visible("Click one to open its tree of calls.")
}

test "a tree that's opened with Enter and closed with Escape leaves the rows and the focus alone" {
  set_time_limit(120s)
  tab = tab_into_list()
  (held, row) = (column(tab, 1), focused_row(tab))
  tab.press("enter")
  expect tab.count(css("dialog")) == 1
  tab.press("escape")
  wait(2s)
  expect focused_row(tab) == row and column(tab, 1) == held
}

fn is_list_moving(tab: BrowserTab) -> Bool {
  rows = column(tab, 1)
  wait(1500ms)
  column(tab, 1) != rows
}

test "however a clicked tree is closed, only the pointer holds the list" {
  set_time_limit(180s)
  tab = tab_into_list()

  // The row that's clicked may be the one that has the keyboard's focus.
  tab.click(css(each(top_link, ".requests tbody button:focus")))
  match each("escape", "enter", "space", "click") {
    "click" => tab.click("Close")
    key => tab.press(key)
  }

  tab.hover("Pause")
  expect is_list_moving(tab)

  // By now the row has gone and passed its focus on, and a stray key isn't a move.
  for stray in ["escape", "ctrl+tab"] { tab.press(stray) }
  expect is_list_moving(tab)
  tab.hover(css(".listing"))
  expect not is_list_moving(tab)
}

test "after a clicked tree, the keys hold the list again once they're used in it" {
  set_time_limit(180s)
  tab = shop_with_clicked_tree()
  tab.press("escape")
  match each("within", "forward", "backward", "reopen") {
    "within" => tab.press(each("tab", "shift+tab", "down"))
    "forward" => {
      tab.press_in("Failed", "tab")
      tab.press("tab")
    }
    "backward" => {
      tab.click(css(".requests > small"))
      tab.press("shift+tab")
    }
    else => for key in ["enter", "escape"] { tab.press(key) }
  }

  tab.hover("Pause")
  expect not is_list_moving(tab)
  tab.focus("Pause")
  expect is_list_moving(tab)
}

fn sort_by(tab: BrowserTab, heading: Str) { tab.click(css(".requests th button", text: heading)) }

// Reads a column from this page to the last.
fn whole_column(tab: BrowserTab, number: Int) -> List<Text> {
  var cells = column(tab, number)
  while tab.is_enabled("Next page") {
    tab.click("Next page")
    cells.append(column(tab, number))
  }

  cells
}

test "the Request column sorts from Add to cart to View item, and back" {
  set_time_limit(120s)
  tab = open_shop()
  tab.click("Succeeded")
  ascending: List<Text> = ["Add to cart", "Check out", "Search", "View item"]
  for order in [ascending, ascending.reversed()] {
    sort_by(tab, "Request")
    cells = whole_column(tab, 2)
    expect Set.of(cells) == Set.of(order)
    expect cells == order.flat_map(word => cells.filter(cell => cell == word))
  }
}

test "every column sorts by what it shows, both ways and across all of its pages" {
  set_time_limit(120s)
  tab = open_shop()
  tab.type("Drill", "5. Save the carts")
  for index, heading in tab.texts(css(".requests th button")) {
    for direction in ["ascending", "descending"] {
      sort_by(tab, heading)
      expect tab.attribute(css(".requests th:nth-child({index + 1})"), "aria-sort") == direction
      shown =
        whole_column(tab, index + 1).map(cell => (cell.replace("#", "").to_int() else 0, cell))
      expect shown.size == 500 and Set.of(shown).size > 1
      expect shown
        == (if direction == "ascending" { shown.sorted() } else { shown.sorted().reversed() })
    }
  }
}
