// One service on the map. It's drawn from its own top left corner.
import ../session
import ../sim/breaker { Breaker }
import ../sim/budget
import ../sim/shop { Service }
import ./layout { card_height, card_width }
import ./words

const gauge_left = 60.0
const gauge_width = 88.0

// A card grows by this much while its budget is on.
const budget_height = 14.0

pub view Card(service: Service) {
  live counts = session.report.window.counts(service)
  live standing = session.report.standing(service)
  live has_storm = session.report.causes.has(:storm(service))
  live fault = words.fault(session.settings.fault(service))
  live has_budget = session.settings.policy(service).budget is not none
  live height = card_height + (if @has_budget { budget_height } else { 0.0 })
  center = layout.center(service)

  <g
    id="service-{service.name}"
    class="service {@standing.name}"
    transform="translate({center.x - card_width / 2.0} {center.y - card_height / 2.0})"
    role="button"
    tabindex="0"
    aria-label="{service.label}, {@standing.name}{if @has_storm { ", retry storm" } else { "" }}"
    aria-pressed={session.selected == service}
    on.click={session.select(service)}
    on.keydown.enter={session.select(service)}
    on.keydown.space.prevent={session.select(service)}
  >
    if @has_storm { <StormMark height={@height}/> }
    <rect class="halo" x="-4" y="-4" width={card_width + 8.0} height={@height + 8.0} rx="14"/>
    <rect class="body" width={card_width} height={@height} rx="10"/>
    <text class="name" x="12" y="23">{service.label}</text>
    if @counts.amplification() is some(factor) and factor >= 1.05 {
      <text class="amplification" x="148" y="23">{words.times(factor)}</text>
    }
    <text class="rate" x="12" y="41">"{words.rate(@counts.calls(), session.report.window)}/s"</text>
    if @counts.failed > 0 {
      <text class="failing" x="148" y="41">
        "{words.percent(@counts.failed_percent())} failing"
      </text>
    }
    <Gauges service={service}/>
    if @has_budget { <BudgetGauge service={service}/> }
    if session.settings.policy(service).has_breaker { <BreakerBadge service={service}/> }
    if @standing != :healthy {
      <g class="standing">
        <rect x="96" y="-9" width="66" height="17" rx="8.5"/>
        <text x="129" y="3">{@standing.name}</text>
      </g>
    }
    if not @fault.is_empty() {
      width = 14.0 + 6.2 * F64(@fault.char_count())
      <g class="fault">
        <rect x={(card_width - width) / 2.0} y={@height - 4.0} width={width} height="17" rx="8.5"/>
        <text x={card_width / 2.0} y={@height + 8.0}>{@fault}</text>
      </g>
    }
  </g>
}

// A storm goes round the card, since the trouble isn't inside the service.
view StormMark(height: F64) {
  <g class="storm">
    <rect class="ring" x="-10" y="-19" width={card_width + 20.0} height={height + 29.0} rx="20"/>
    <rect x="-4" y="-28" width="104" height="17" rx="8.5"/>
    <text x="48" y="-15.5">"Retry storm"</text>
  </g>
}

fn filled(count: Int, most: Int) -> F64 { gauge_width * F64(count) / F64(most) }

view Gauges(service: Service) {
  live busy = session.world.station(service).serving.size
  live abandoned = session.world.abandoned_workers(service)
  live queued = session.world.station(service).queue.size

  <g class="gauges">
    <text x="12" y="57">"workers"</text>
    <rect class="track" x={gauge_left} y="50" width={gauge_width} height="7" rx="2"/>
    <rect
      class="busy"
      x={gauge_left}
      y="50"
      width={filled(@busy, service.workers)}
      height="7"
      rx="2"
    />
    <rect
      class="abandoned"
      x={gauge_left}
      y="50"
      width={filled(@abandoned, service.workers)}
      height="7"
      rx="2"
    />
    <text x="12" y="70">"queue"</text>
    <rect class="track" x={gauge_left} y="63" width={gauge_width} height="7" rx="2"/>
    <rect
      class="queued"
      x={gauge_left}
      y="63"
      width={filled(@queued, service.queue_limit)}
      height="7"
      rx="2"
    />
  </g>
}

view BudgetGauge(service: Service) {
  live saved = session.world.station(service).budget.saved

  <g class="gauges budget">
    <text x="12" y="83">"budget"</text>
    <rect class="track" x={gauge_left} y="76" width={gauge_width / 2.0} height="7" rx="2"/>
    <rect
      class="saved"
      x={gauge_left}
      y="76"
      width={filled(@saved, budget.most_saved) / 2.0}
      height="7"
      rx="2"
    />
    <text class="left" x="148" y="83">{words.retries_left(@saved)}</text>
  </g>
}

fn breaker_state(breaker: Breaker, now: Int) -> Text {
  if not breaker.is_open { return "closed" }
  if now < breaker.rests_until {
    "open {(breaker.rests_until - now).ceil_div(1000)}s"
  } else {
    "on trial"
  }
}

// It's drawn as an electrical switch, whose blade lifts when the breaker opens.
view BreakerBadge(service: Service) {
  live is_open = session.world.station(service).breaker.is_open
  live state = breaker_state(session.world.station(service).breaker, session.world.now())

  <g class="breaker" class.open={@is_open}>
    <rect x="-2" y="-9" width="79" height="17" rx="8.5"/>
    <circle cx="7" cy="2" r="1.8"/>
    <circle cx="19" cy="2" r="1.8"/>
    <line x1="7" y1="2" x2="19" y2="2"/>
    <text x="25" y="3">{@state}</text>
  </g>
}
