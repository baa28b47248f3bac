// The customer requests that have ended, and the ledger that accounts for them all.
import fields
import extra/data_table
import extra/data_table/pagination { Pagination }
import widgets/tabs
import ../list_hold
import ../session
import ../sim/ledger { Outcome }
import ../sim/request { Summary }

table Shelf | label: Str  | empty: Str {
  failed    | "Failed"    | "No request has failed yet. Slow something down."
  succeeded | "Succeeded" | "No request has succeeded yet."
}

// A column sorts by its field, so `request` and `ended` hold the words that are shown.
data Row { id: Int, request: Text, ended: Text, outcome: Outcome, calls: Int }
Row is fields.Fields

fn Row.new(summary: Summary) -> Row {
  Summary { id, journey, outcome, calls } = summary
  Row { id, request: journey.label, ended: outcome.label, outcome, calls }
}

pub view Requests() {
  var shelf = Shelf.failed

  <section class="panel requests" aria-label="Requests">
    <header>
      <h2>"Requests"</h2>
      <tabs.Tabs
        id="shelves"
        aria-label="Which requests"
        items={Shelf.all}
        selected={@shelf}
        on.select={@shelf = value}
      >
        view label(choice) { {choice.label} }
      </tabs.Tabs>
    </header>
    <Totals/>
    <tabs.Panel id="shelves" class="shelf"><Listing key={@shelf} shelf={@shelf}/></tabs.Panel>
    <small class="muted">
      if session.is_list_held {
        "The list holds still while you're in it."
      } else {
        "Click one to open its tree of calls."
      }
    </small>
  </section>
}

view Totals() {
  ledger = session.report.ledger

  <dl class="totals">
    <div><dt>"started"</dt><dd>{ledger.started.with_commas()}</dd></div>
    <div class="good"><dt>"success"</dt><dd>{ledger.successes.with_commas()}</dd></div>
    <div class="bad"><dt>"failure"</dt><dd>{ledger.failures.with_commas()}</dd></div>
    <div class="timeout"><dt>"timeout"</dt><dd>{ledger.timeouts.with_commas()}</dd></div>
    <div><dt>"waiting"</dt><dd>"{ledger.waiting.size}"</dd></div>
  </dl>
}

// A click leaves the focus in the list too, but only the keyboard's focus should hold it.
fn has_keyboard_focus() -> Bool {
  not Window.find(".requests :focus-visible", "class").is_empty()
}

// A key that comes into the list from outside is heard only as it's let go.
fn hear_key(press: KeyEvent) {
  // With these, Tab switches between the browser's tabs or windows.
  if press.ctrl or press.alt or press.meta { return }
  if press.key is "Tab" | "ArrowUp" | "ArrowDown" | "PageUp" | "PageDown" | "Home" | "End" {
    list_hold.move_by_keys()
  }
}

view Listing(shelf: Shelf) {
  live rows = session.ended
    .filter(row => (row.outcome == :success) == (shelf == :succeeded))
    .map(row => Row(row))
  live columns = [
    data_table.column("id", "No."),
    data_table.column("request", "Request"),
    data_table.column("ended", "Ended"),
    data_table.column("calls", "Calls"),
  ]
  live table = data_table.table(@rows, row => "{row.id}", @columns)

  <div
    class="listing"
    on.pointerenter={list_hold.point(true)}
    on.pointerleave={list_hold.point(false)}
    on.focusin={list_hold.focus(has_keyboard_focus())}
    on.focusout={list_hold.focus(false)}
    on.keydown={hear_key(event)}
    on.keyup={hear_key(event)}
  >
    <data_table.Table
      table={@table}
      label="{shelf.label} requests"
      empty={shelf.empty}
      cards={false}
      class="rows"
    >
      view cell(row, field) { <Cell row={row} field={field}/> }
    </data_table.Table>
    if @table.page_count > 1 {
      <Pagination
        class="pages"
        page={@table.page_number}
        page_count={@table.page_count}
        on.change={@table.show(data_table.Query { ..@table.shown_query, page: value })}
      />
    }
  </div>
}

fn open_row(id: Int, is_by_pointer: Bool) {
  list_hold.note_opened_row(is_by_pointer)
  session.open_request(id)
}

view Cell(row: Row, field: Str) {
  match field {
    "id" => <button
      class="link row-link"
      aria-label="Open request {row.id}"
      on.click={open_row(row.id, event.click_count > 0)}
    >
      "#{row.id}"
    </button>
    "request" => "{row.request}"
    "ended" => <span class="outcome {row.outcome.name}">{row.ended}</span>
    else => "{row.calls}"
  }
}
