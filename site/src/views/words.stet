// How the page writes its figures.
import ../sim/budget { Share, retry_cost }
import ../sim/diagnosis { Origin }
import ../sim/history { Period }
import ../sim/settings { Fault }

pub fn clock(seconds: Int) -> Text { "{seconds / 60}:{(seconds % 60).zero_pad(2)}" }

pub fn percent(share: Int?) -> Text {
  if share is some(known) { "{known}%" } else { "–" }
}

pub fn times(factor: F64?) -> Text {
  known = factor else return "–"
  "{known.to_fixed(if known < 9.95 { 1 } else { 0 })}×"
}

// How many there are a second. Only none at all is 0.
pub fn rate(count: Int, period: Period) -> Text {
  rounded = period.per_second(count)
  if rounded == 0 and count > 0 { "under 1" } else { rounded.with_commas() }
}

pub fn rate_of(count: Int, period: Period, one: Str, many: Str) -> Text {
  "{rate(count, period)} {if count > 0 and period.per_second(count) <= 1 { one } else { many }}"
}

pub fn rate_of_calls(count: Int, period: Period) -> Text { rate_of(count, period, "call", "calls") }

pub fn duration(ms: Int) -> Text {
  if ms < 1000 { return "{ms} ms" }
  if ms % 1000 == 0 { "{ms / 1000} s" } else { "{(F64(ms) / 1000.0).to_fixed(2)} s" }
}

pub fn origin(source: Origin) -> Text {
  match source {
    :service(_) | :slowness(_) => "{source.place().label}"
    :timeout(service) => "{service.label} timeout"
    :storm(service) => "Retry storm at {service.label}"
  }
}

pub fn budget_share(share: Share?) -> Text {
  if share is some(known) { "{known}%" } else { "Off" }
}

pub fn retries_left(saved: Int) -> Text {
  "{(F64(saved) / F64(retry_cost)).to_fixed(if saved == budget.most_saved { 0 } else { 1 })} left"
}

// Returns "" if nothing is wrong.
pub fn fault(given: Fault) -> Text {
  var parts = List<Text>()
  if given.slowdown > 1 { parts.push("{given.slowdown}× slower") }
  if given.error_percent > 0 { parts.push("{given.error_percent}% errors") }
  parts.join(", ")
}

expect clock(65) == "1:05" and percent(none) == "–"
expect times(1.0) == "1.0×" and times(26.7) == "27×"
expect fault(Fault { slowdown: 5, error_percent: 30 }) == "5× slower, 30% errors"
expect duration(999) == "999 ms" and duration(3000) == "3 s" and duration(1504) == "1.50 s"
expect retries_left(1000) == "10 left" and retries_left(90) == "0.9 left"

expect [0, 1, 2, 5].map(count => rate_of_calls(count, Period { seconds: 3 }))
  == ["0 calls", "under 1 call", "1 call", "2 calls"]
