import test_tabs { BoundingBox, BrowserTab, css, open_blank_tab, wait }
import ../helpers {
  give_errors, is_inside, leading_number, open_shop, open_storm, open_top_request, slow_down,
  text_of, top_link,
}

with test_tabs

fn figures(tab: BrowserTab) -> List<Text> { tab.texts(css(".figures dd")) }

test "a failed request opens as a tree of its tries, whose branches fold" {
  tab = open_shop()
  tab.type("Retries", "1")
  give_errors(tab, "Sessions", 100)
  wait(2s)
  number = text_of(tab, top_link)
  open_top_request(tab)
  expect text_of(tab, "dialog h2") == "Request {number}: Add to cart"
  expect text_of(tab, ".story").ends_with("Where it began: Sessions.")
  expect tab.texts(css(".callee"))
    == ["Gateway", "Cart", "Sessions", "Sessions try 2", "Cart try 2", "Sessions", "Sessions try 2"]
  expect tab.count(css(".verdict.failed")) == 7
  expect figures(tab) == ["7", "4", "0 ms", "0"]

  tab.click(css(".callee", text: "Cart try 2"))
  expect tab.count(css(".callee")) == 5
  tab.press("escape")
  expect tab.count(css("dialog")) == 0
}

test "an open tree outlasts the requests that end after it, and the list moves on once it's closed" {
  tab = open_shop()
  tab.click("Succeeded")
  open_top_request(tab)
  (title, newest) = (text_of(tab, "dialog h2"), text_of(tab, top_link))

  // Only fifty successes are kept, and this is time for 120.
  wait(3s)
  expect text_of(tab, "dialog h2") == title
    and text_of(tab, ".story").starts_with("The customer was served")
  tab.click("Close")
  tab.hover("Pause")
  expect text_of(tab, top_link) != newest
}

test "a tree goes on growing after its customer has had an error" {
  set_time_limit(120s)
  tab = open_shop()
  tab.type("Customers", "5")
  tab.type("Retries", "0")
  tab.type("Timeout", "150")
  slow_down(tab, "Storefront", 20)
  slow_down(tab, "Suggestions", 20)
  tab.click("Only Suggestions")
  tab.type("Retries", "4")
  tab.click("Back off")
  wait(2500ms)
  row = tab.texts(css(".requests tbody td:nth-child(2)")).find("View item")
    else panic("none failed")
  tab.click(css(".requests tbody tr:nth-child({row + 1}) button"))
  expect leading_number(figures(tab)[0]) < 9 and figures(tab)[3] != "0"

  // The gateway, the storefront, five tries at the suggestions, the catalog and the database.
  wait(8s)
  expect figures(tab)[0] == "9" and figures(tab)[3] == "0"
  expect tab.count(css(".span.working_in_vain")) >= 7

  // Each of the five tries was given up after 150 ms, and went on to work for 0.4 to 1.2 s.
  expect tab.texts(css(".took"))[2..7].all(took => took == "150 ms")
  expect figures(tab)[2].ends_with(" s") and 2 <= leading_number(figures(tab)[2]) <= 6
}

test "a customer who was turned away has a tree of one row, and is told what held up the queue" {
  tab = open_shop()
  tab.type("Drill", "5. Save the carts")
  tab.click("Pause")
  open_top_request(tab)
  expect tab.count(css(".calls [role=treeitem]")) == 1
  expect text_of(tab, ".callee") == "Gateway" and text_of(tab, ".wording") == "Queue full"
  expect text_of(tab, ".story")
    == "The customer was turned away at once, because the Gateway's queue was full. What held it up: Product DB."
}

test "a customer who gave way is listed as a failure, and wasn't turned away at once" {
  set_time_limit(120s)
  tab = open_storm()
  tab.click("Checkouts first")
  wait(10s)
  tab.click("Pause")
  var found = 0
  for row in 1..=25 {
    cells = tab.texts(css(".requests tbody tr:nth-child({row}) td"))
    if cells[3] != "1" { continue }
    tab.click(css(".requests tbody tr:nth-child({row}) button"))
    if text_of(tab, ".wording") == "Gave way to a checkout" {
      found += 1
      expect cells[1] != "Check out" and cells[2] == "Failure"
      expect tab.texts(css(".callee")) == ["Gateway"] and tab.count(css(".span.queued")) == 1
      expect text_of(tab, ".story").starts_with("The customer waited ")
      expect not text_of(tab, "dialog").contains("turned away")
    }

    tab.click("Close")
  }

  expect found > 0
}

test "a call that gives way after its timeout is still a timeout, and its tree says both" {
  set_time_limit(120s)
  tab = open_shop()
  tab.click("Checkouts first")
  tab.type("Slowdown", "20")
  wait(8s)

  // The first requests to fail had calls in the database's queue before it filled up.
  tab.click("No.")
  open_top_request(tab)
  lines = tab.texts(css(".wording, .gave-way-note"))
  expect tab.count(css(".gave-way-note")) > 0
  expect lines.join(", ").contains("Timed out, Gave way to a checkout")
  expect figures(tab)[0] == "{tab.count(css(".callee"))}"
}

fn right_of(box: BoundingBox) -> F64 { box.x + box.width }

test "on a narrow phone, the first drill's tree shows each try clear of its verdict" {
  set_time_limit(120s)
  tab = open_shop()
  tab.resize(each(360, 320), 740)
  tab.click("Slow the Product DB")
  wait(8s)
  tab.click("Open a failed request")
  names = tab.texts(css(".callee"))
  expect names.has("Product DB try 2") and names.has("Product DB try 3")
  verdicts = tab.bounding_boxes(css(".verdict"))
  for row, name in tab.bounding_boxes(css(".callee")) { expect right_of(name) < verdicts[row].x }
}

// Opens the newest failed request whose tree shows this name and this verdict.
fn open_tree_with(tab: BrowserTab, name: Str, verdict: Str) {
  tab.click("Pause")
  for row in 1..=25 {
    tab.click(css(".requests tbody tr:nth-child({row}) button"))
    has_name = tab.texts(css(".callee")).has(name)
    if has_name and tab.texts(css(".wording")).has(verdict) { return }
    tab.click("Close")
  }

  panic("no tree has both {name} and {verdict}")
}

// Each is on a side of where the layout changes, or is a common screen.
const widths: List<Int> = [320, 360, 390, 447, 448, 703, 704, 768, 1024, 1280]

// At each width, the right edge of the longest name and the left edge of the longest verdict.
fn edges_of_words(tab: BrowserTab) -> List<(F64, F64)> {
  var edges = List<(F64, F64)>()
  for width in widths {
    tab.resize(width, 800)
    (names, verdicts) = (tab.bounding_boxes(css(".callee")), tab.bounding_boxes(css(".verdict")))
    (rows, lanes) =
      (tab.bounding_boxes(css(".calls [role=treeitem]")), tab.bounding_boxes(css(".lane")))
    expect not tab.overflows_horizontally(css(".calls"))
    for words in names + verdicts + tab.bounding_boxes(css(".wording, .gave-way-note, .refusal")) {
      expect rows.any(row => is_inside(words, row)) and not lanes.any(lane => lane.overlaps(words))
    }

    expect lanes.all(lane => lane.width >= 50.0)
    name_ends = names.map(right_of).max() else panic("a tree has rows")
    verdict_begins = verdicts.map(verdict => verdict.x).min() else panic("a tree has rows")
    edges.push((name_ends, verdict_begins))
  }

  edges
}

test "from 320 px up, the longest name and the longest verdict would fit in one row" {
  set_time_limit(180s)

  // A touch screen has wider arrows, so its names begin further in.
  tripped = open_blank_tab()
  tripped.add_touch_screen()
  tripped.visit("/")
  tripped.set_frame_rate(4)
  tripped.type("Customers", "5")
  tripped.click("Only Product DB")
  tripped.click("Circuit breaker")
  tripped.type("Rest before trial calls", "1")
  tripped.type("Errors", "100")
  wait(8s)

  // No name is longer or further in than this one.
  open_tree_with(tripped, "Product DB try 3 trial", "Breaker open")
  longest_names = edges_of_words(tripped)
  tripped.close()

  crowded = open_storm()
  crowded.click("Checkouts first")
  wait(10s)
  open_tree_with(crowded, "Gateway", "Gave way to a checkout")
  var too_narrow = List<Int>()
  for i, (_, gave_way_begins) in edges_of_words(crowded) {
    (name_ends, breaker_open_begins) = longest_names[i]
    if name_ends + 4.0 > min(gave_way_begins, breaker_open_begins) { too_narrow.push(widths[i]) }
  }

  expect too_narrow == []
}
