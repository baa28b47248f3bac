// One request's tree of calls. The shop keeps running behind it, so the tree can be seen to go on
// growing after its customer has left.
import icons { Icon }
import extra/tree_view
import widgets/dialog
import ../session
import ../sim/request { Call, Request, root }
import ./waterfall { Activity, RowId, Timeline }
import ./words

pub view CallTree(request: Request) {
  live timeline = waterfall.timeline(request, session.world.now())

  <dialog.Dialog class="call-tree" aria-label="Tree of calls" on.close={session.close_request()}>
    <header>
      <h2>"Request #{request.id}: {request.journey.label}"</h2>
      <button class="ghost icon" aria-label="Close" on.click={session.close_request()}>
        <Icon name={icons.x}/>
      </button>
    </header>
    <p class="story">{waterfall.story(request)}</p>
    <Figures calls={request.calls}/>
    <div class="axis">
      <span>"0"</span><span>{words.duration(@timeline.to - @timeline.from)}</span>
    </div>
    <Calls request={request} timeline={@timeline}/>
    <ul class="legend">
      for activity in Activity.all { <li class={activity.name}>{activity.label}</li> }
      <li class="bad">"Failed for its caller"</li>
      <li class="left">"The customer's wait ends"</li>
    </ul>
  </dialog.Dialog>
}

view Figures(calls: [Call]) {
  wasted_ms = calls.filter(call => call.is_wasted()).sum(call => call.work?.ms else 0)

  <dl class="figures">
    <div><dt>"Calls"</dt><dd>"{calls.size}"</dd></div>
    <div class="retry">
      <dt>"From retries"</dt><dd>"{calls.count(call => call.comes_from_retries())}"</dd>
    </div>
    <div class="wasted"><dt>"Work for nobody"</dt><dd>{words.duration(wasted_ms)}</dd></div>
    <div><dt>"Still running"</dt><dd>"{calls.count(call => call.finished_at is none)}"</dd></div>
  </dl>
}

view Calls(request: Request, timeline: Timeline) {
  // The closed branches are kept, and not the open ones, so that a branch is open when it appears.
  var closed = List<Text>()
  live ids = List.filled_by(request.calls.size, index => RowId { kind: :call, index }.text())
  live open = @ids.filter(id => not @closed.has(id))
  live items = waterfall.items(request, root)
  live ended_at = request.calls[root].ending?.at else timeline.to

  fn keep_open(wanted: [Text]) {
    @closed = @ids.filter(
      id => not wanted.has(id) and not request.calls[RowId.read(id).index].children.is_empty()
    )
  }

  <tree_view.Tree
    class="calls"
    label="Calls"
    items={@items}
    open={@open}
    on.open={keep_open(value)}
  >
    view text(row) {
      id = RowId.read(row.id)
      match id.kind {
        :call => <Row call={request.calls[id.index]} timeline={timeline} ended_at={@ended_at}/>
        :gave_way_note => <span class="gave-way-note">{row.label}</span>
        :refusal_note => <span class="refusal">{row.label}</span>
      }
    }
  </tree_view.Tree>
}

view Row(call: Call, timeline: Timeline, ended_at: Int) {
  <span class="callee">
    {call.service.label}
    if call.attempt > 1 { <span class="attempt">" try {call.attempt}"</span> }
    if call.is_trial() { <span class="trial">" trial"</span> }
  </span>
  if call.ending is some(ending) {
    <span class="verdict {ending.verdict.name}">
      " "
      <span class="wording">{ending.verdict.label}</span>
      <span class="took">" {words.duration(ending.at - call.sent_at)}"</span>
    </span>
  } else {
    <span class="verdict">" Running"</span>
  }
  <span class="lane">
    for span in waterfall.spans(call, timeline.to) key span.activity {
      left = timeline.percent(span.from)
      <span
        class="span {span.activity.name}"
        style.left="{left}%"
        style.width="{timeline.percent(span.to) - left}%"
      ></span>
    }
    <span class="departure" style.left="{timeline.percent(ended_at)}%"></span>
    if call.ending is some(ending) and ending.origin is not none {
      <span class="failure" style.left="{timeline.percent(ending.at)}%"></span>
    }
  </span>
}
