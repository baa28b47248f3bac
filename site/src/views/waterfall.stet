// Turns a request's calls into the rows, bars and sentences that tell its story.
import extra/tree_view { Item }
import ../sim/request { Call, Request, Verdict, root }
import ./words

pub table Activity | label: Str {
  queued           | "In the queue"
  working          | "Working"
  waiting          | "Waiting on calls"
  working_in_vain  | "Working for nobody"
  waiting_in_vain  | "Waiting for nobody"
}

pub data Span { activity: Activity, from: Int, to: Int }

// What a call has done so far, in order.
pub fn spans(call: Call, now: Int) -> List<Span> {
  end = call.finished_at else now
  started = call.work?.started_at else end
  worked = min(started + (call.work?.ms else 0), end)
  abandoned = (call.abandoned_at else end).clamp(worked, end)
  stages = [
    Span { activity: :queued, from: call.sent_at, to: started },
    Span {
      activity: if call.is_wasted() { :working_in_vain } else { :working },
      from: started,
      to: worked,
    },
    Span { activity: :waiting, from: worked, to: abandoned },
    Span { activity: :waiting_in_vain, from: abandoned, to: end },
  ]
  stages.filter(span => span.from < span.to)
}

// The stretch of time that the bars are drawn across.
pub data Timeline { from: Int, to: Int }

pub fn timeline(request: Request, now: Int) -> Timeline {
  from = request.calls[root].sent_at
  Timeline { from, to: request.calls.map(call => call.finished_at else now).max() else from }
}

pub fn Timeline.percent(self, time: Int) -> F64 {
  100.0 * F64(time - @from) / F64(max(@to - @from, 1))
}

// Each call has a row, and up to two notes can follow it. One says that it gave way after it had
// timed out, since it keeps that verdict. The other is where a refused retry would have been.
pub type RowKind = call | gave_way_note | refusal_note

// Which row of the tree this is. `index` is its call's position among the request's calls.
pub data RowId { kind: RowKind, index: Int }

// The tree view knows a row only by a text, which has to stay the same as the tree grows.
pub fn RowId.text(self) -> Text { "{@kind.name}-{@index}" }

pub fn RowId.read(text: Str) -> RowId {
  (name, some(number)) = text.cut('-') else panic("a row's id has two parts")
  kind = RowKind.from_name(name) else panic("a row's id begins with its kind")
  RowId { kind, index: number.to_int() else panic("a row's id ends with its call's position") }
}

// A call's row with all those below it, and the notes that follow it.
pub fn items(request: Request, index: Int) -> List<Item> {
  call = request.calls[index]
  children = call.children.flat_map(child => items(request, child))
  var rows: List<Item> = [item(:call, index, call.service.label, children: children)]
  if call.has_given_way and call.ending?.verdict != :gave_way {
    rows.push(item(:gave_way_note, index, Verdict.gave_way.label))
  }

  if call.is_retry_refused {
    rows.push(item(:refusal_note, index, "No retry: budget spent"))
  }

  rows
}

fn item(kind: RowKind, index: Int, label: Str, take children: List<Item> = []) -> Item {
  Item { id: RowId { kind, index }.text(), label, children }
}

// What happened to the customer, and why.
pub fn story(request: Request) -> Text {
  call = request.calls[root]
  ending = call.ending else return "The customer is still waiting."
  waited = words.duration(ending.at - call.sent_at)
  origin = words.origin(ending.origin else return "The customer was served in {waited}.")
  match ending.verdict {
    :rejected => "The customer was turned away at once, because the Gateway's queue was full. What held it up: {origin}."
    :gave_way => "The customer waited {waited} in the Gateway's queue, and then lost their place to a checkout. What held it up: {origin}."
    :timed_out => "The customer gave up after {waited}. What lost the most time: {origin}."
    else => "The customer got an error after {waited}. Where it began: {origin}."
  }
}
