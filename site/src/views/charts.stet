// The last minute in three charts: what customers got, what retries added, and what was wasted.
import ../session
import ../sim/history { Period }
import ./bars { Series }
import ./words

fn series(label: Str, tone: Literal, measure: fn(Period) -> Int) -> Series {
  Series { label, tone, values: session.report.past.map(second => measure(second)) }
}

pub view Charts() {
  <div class="charts">
    <Served/>
    <Load/>
    <Waste/>
  </div>
}

view Served() {
  live layers = [
    series("Success", "good", second => second.ended_as(:success)),
    series("Failure", "bad", second => second.ended_as(:failure)),
    series("Timeout", "timeout", second => second.ended_as(:timeout)),
  ]

  <Chart
    id="served"
    figure={words.percent(session.report.window.success_percent())}
    caption="of customers are served"
    unit="requests/s"
    layers={@layers}
  >
    <p class="checkouts">
      <strong>{words.percent(session.report.window.checkout_percent())}</strong>
      <span class="caption">" of checkouts are served"</span>
    </p>
  </Chart>
}

view Load() {
  live service = session.selected
  live layers = [
    series("First tries", "first-try", second => second.counts(@service).first_tries),
    series("From retries", "retry", second => second.counts(@service).retries),
  ]

  <Chart
    id="load"
    figure={words.times(session.report.window.counts(@service).amplification())}
    caption="the load on {@service.label}, with retries"
    unit="calls/s"
    layers={@layers}
  />
}

view Waste() {
  live layers = [
    series("Wanted", "first-try", second => second.total().work_ms - second.total().wasted_ms),
    series("Wasted", "wasted", second => second.total().wasted_ms),
  ]

  <Chart
    id="waste"
    figure={words.percent(session.report.window.total().wasted_percent())}
    caption="of all work is for callers who gave up"
    unit="ms of work/s"
    layers={@layers}
  />
}

// Any children go below the heading.
view Chart(id: Literal, figure: Str, caption: Str, unit: Str, layers: [Series], children: view()) {
  live top = bars.ceiling(layers)

  <section id={id} class="panel chart">
    <h2><span class="figure">{figure}</span> <span class="caption">" {caption}"</span></h2>
    children()
    <small class="scale">"{@top.with_commas()} {unit}"</small>
    <svg
      viewBox="0 0 {bars.width} {@top}"
      preserveAspectRatio="none"
      role="img"
      aria-label="The last minute, in {unit}"
    >
      for i, layer in layers key i {
        <path class={layer.tone} d={bars.path(layers, i, @top)}/>
      }
      for second in session.changed_at {
        <path
          class="mark"
          d="M{bars.width - (session.report.second - second) * bars.bar_width} 0V{@top}"
        />
      }
    </svg>
    <ul class="legend">
      for i, layer in layers key i { <li class={layer.tone}>{layer.label}</li> }
    </ul>
  </section>
}
