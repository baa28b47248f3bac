// The controls that break a service, and those that decide how its callers cope.
import ../session
import ../sim/breaker
import ../sim/budget { Share }
import ../sim/ledger
import ../sim/settings {
  Percent, Policy, PolicyChange, RestSeconds, Retries, Scope, Slowdown, TimeoutMs, Traffic,
}
import ../sim/shop { Service }
import ./words

pub view Controls() {
  <div class="controls">
    <Trouble service={session.selected}/>
    <Defenses service={session.selected}/>
  </div>
}

view Trouble(service: Service) {
  live fault = session.settings.fault(service)
  live traffic = session.settings.traffic

  <section class="panel">
    <header>
      <h2>"Make trouble"</h2>
      <select aria-label="Service" value={service} on.change={session.select(value)}>
        for choice in Service.all { <option value={choice.name}>{choice.label}</option> }
      </select>
    </header>
    <fieldset disabled={session.progress.is_trouble_locked()}>
      <Slider
        label="Slowdown"
        least={1}
        most={20}
        amount={@fault.slowdown}
        reading="{@fault.slowdown}×, {words.duration(service.work_ms * @fault.slowdown)} a call"
        on.slide={session.apply(:slowdown(service, Slowdown(value)))}
      />
      <Slider
        label="Errors"
        least={0}
        most={100}
        step={5}
        amount={@fault.error_percent}
        reading="{@fault.error_percent}%"
        on.slide={session.apply(:errors(service, Percent(value)))}
      />
      <Slider
        label="Customers"
        least={0}
        most={120}
        step={5}
        amount={@traffic}
        reading="{@traffic} a second"
        on.slide={session.apply(:traffic(Traffic(value)))}
      />
    </fieldset>
    if session.progress.is_trouble_locked() {
      <small class="muted">"Locked until you solve this incident."</small>
    }
  </section>
}

view Defenses(service: Service) {
  var is_for_all = true

  <section class="panel">
    <h2>"Tune the calls to"</h2>
    <div class="segmented" role="group" aria-label="Which calls to tune">
      <button aria-pressed={@is_for_all} on.click={@is_for_all = true}>"All services"</button>
      <button aria-pressed={not @is_for_all} on.click={@is_for_all = false}>
        "Only {service.label}"
      </button>
    </div>
    if session.progress.allows_only_budgets() {
      <small class="muted">"Only budgets can be changed until you solve this incident."</small>
    }
    if @is_for_all {
      <PolicyFields scope={:everywhere}/>
    } else if service == :gateway {
      <p class="muted">
        "Only customers call the Gateway. They wait {words.duration(ledger.patience_ms)} and never retry, so there's nothing to tune."
      </p>
    } else {
      <PolicyFields scope={:only(service)}/>
    }
    <div class="whole-shop">
      <Switch
        label="Checkouts first"
        hint="In every queue in the shop."
        states={[session.settings.puts_checkouts_first]}
        is_locked={session.progress.allows_only_budgets()}
        on.flip={session.apply(:checkouts_first(value))}
      />
    </div>
  </section>
}

// One reading for several services, which may not agree.
fn shared_reading(policies: [Policy], reading: fn(Policy) -> Text) -> Text {
  first = reading(policies[0])
  if policies.all(policy => reading(policy) == first) { first } else { "varies" }
}

view PolicyFields(scope: Scope) {
  live policies = session.settings.policies_in(scope)
  live first = @policies[0]
  live is_locked = session.progress.allows_only_budgets()

  fn tune(change: PolicyChange) { session.apply(:policy(scope, change)) }

  <Slider
    label="Timeout"
    least={50}
    most={3000}
    step={50}
    amount={@first.timeout_ms}
    reading={shared_reading(@policies, policy => words.duration(policy.timeout_ms))}
    is_locked={@is_locked}
    on.slide={tune(:timeout(TimeoutMs(value)))}
  />
  <Slider
    label="Retries"
    least={0}
    most={4}
    amount={@first.retries}
    reading={shared_reading(@policies, policy => "{policy.retries}")}
    is_locked={@is_locked}
    on.slide={tune(:retries(Retries(value)))}
  />
  <Slider
    label="Retry budget"
    least={0}
    most={100}
    step={10}
    amount={@first.budget else 0}
    reading={shared_reading(@policies, policy => words.budget_share(policy.budget))}
    on.slide={tune(:budget(if value == 0 { none } else { Share(value) }))}
  />
  <Switch
    label="Back off"
    hint="Wait longer before each retry."
    states={@policies.map(policy => policy.backs_off)}
    is_locked={@is_locked}
    on.flip={tune(:backoff(value))}
  />
  <Switch
    label="Drop abandoned calls"
    hint="Skip work that nobody awaits."
    states={@policies.map(policy => policy.drops_abandoned)}
    is_locked={@is_locked}
    on.flip={tune(:dropping(value))}
  />
  <Switch
    label="Circuit breaker"
    hint="Stop if {breaker.failures_to_open} of {breaker.calls_watched} calls fail."
    states={@policies.map(policy => policy.has_breaker)}
    is_locked={@is_locked}
    on.flip={tune(:breaker(value))}
  />
  if @policies.any(policy => policy.has_breaker) {
    <Slider
      label="Rest before trial calls"
      least={1}
      most={10}
      amount={@first.rest_seconds}
      reading={shared_reading(@policies, policy => "{policy.rest_seconds} s")}
      is_locked={@is_locked}
      on.slide={tune(:rest(RestSeconds(value)))}
    />
  }
}

view Slider(
  label: Str,
  least: Int,
  most: Int,
  step: Int = 1,
  amount: Int,
  reading: Str,
  is_locked: Bool = false,
  on.slide: Int,
) {
  <label class="slider">
    <span>{label}</span>
    <span class="reading">{reading}</span>
    <input
      type="range"
      aria-label={label}
      aria-valuetext={reading}
      min={least}
      max={most}
      step={step}
      value={amount}
      disabled={is_locked}
      on.input={on.slide(value)}
    />
  </label>
}

// A switch for several services is on only if it's on for them all.
view Switch(label: Str, hint: Str, states: [Bool], is_locked: Bool, on.flip: Bool) {
  live count_on = states.count(is_on => is_on)

  <label class="toggle">
    <span>
      {label}
      if 0 < @count_on < states.size {
        <span class="reading">" on for {@count_on} of {states.size}"</span>
      }
      <small>{hint}</small>
    </span>
    <input
      type="checkbox"
      role="switch"
      aria-label={label}
      checked={@count_on == states.size}
      disabled={is_locked}
      on.change={on.flip(checked)}
    />
  </label>
}
