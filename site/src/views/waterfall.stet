// Turns a request's calls into the rows, bars and sentences that tell its story.
import extra/tree_view { Item }
import ../sim/request { Call, Request, Verdict, root }
import ./words

pub table Activity | label: Str {
  queued           | "In the queue"
  working          | "Working"
  waiting          | "Waiting on calls"
  working_in_vain  | "Working for nobody"
  waiting_in_vain  | "Waiting for nobody"
}

pub data Span { activity: Activity, from: Int, to: Int }

// What a call has done so far, in order.
pub fn spans(call: Call, now: Int) -> List<Span> {
  end = call.finished_at else now
  started = call.work?.started_at else end
  worked = min(started + (call.work?.ms else 0), end)
  abandoned = (call.abandoned_at else end).clamp(worked, end)
  stages = [
    Span { activity: :queued, from: call.sent_at, to: started },
    Span {
      activity: if call.is_wasted() { :working_in_vain } else { :working },
      from: started,
      to: worked,
    },
    Span { activity: :waiting, from: worked, to: abandoned },
    Span { activity: :waiting_in_vain, from: abandoned, to: end },
  ]
  stages.filter(span => span.from < span.to)
}

// The stretch of time that the bars are drawn across.
pub data Timeline { from: Int, to: Int }

pub fn timeline(request: Request, now: Int) -> Timeline {
  from = request.calls[root].sent_at
  Timeline { from, to: request.calls.map(call => call.finished_at else now).max() else from }
}

pub fn Timeline.percent(self, time: Int) -> F64 {
  100.0 * F64(time - @from) / F64(max(@to - @from, 1))
}

// A refused retry has a row where the retry would have been, whose id is the failed call's plus
// this.
pub const refusal_suffix = "-refusal"

// A call that gave way after it had timed out keeps its verdict, so a row after it says the rest.
pub const gave_way_suffix = "-gave-way"

// A call with all those below it, and the rows that follow it. An item's id is its call's position.
pub fn items(request: Request, index: Int) -> List<Item> {
  call = request.calls[index]
  children = call.children.flat_map(child => items(request, child))
  var rows: List<Item> = [Item { id: "{index}", label: call.service.label, children }]
  if call.has_given_way and call.ending?.verdict != :gave_way {
    rows.push(Item { id: "{index}{gave_way_suffix}", label: Verdict.gave_way.label })
  }

  if call.is_retry_refused {
    rows.push(Item { id: "{index}{refusal_suffix}", label: "No retry: budget spent" })
  }

  rows
}

// What happened to the customer, and why.
pub fn story(request: Request) -> Text {
  call = request.calls[root]
  ending = call.ending else return "The customer is still waiting."
  waited = words.duration(ending.at - call.sent_at)
  origin = words.origin(ending.origin else return "The customer was served in {waited}.")
  match ending.verdict {
    :rejected => "The customer was turned away at once, because the Gateway's queue was full. What held it up: {origin}."
    :gave_way => "The customer waited {waited} in the Gateway's queue, and then lost their place to a checkout. What held it up: {origin}."
    :timed_out => "The customer gave up after {waited}. What lost the most time: {origin}."
    else => "The customer got an error after {waited}. Where it began: {origin}."
  }
}
