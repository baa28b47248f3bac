// The console's sentences. Like the diagnosis, they come from measurements alone.
import ../sim/diagnosis { Origin }
import ../sim/history { Counts, Period }
import ../sim/shop { Service }
import ./words

// Why something has been named as a cause.
pub fn evidence(origin: Origin, window: Period) -> List<Text> {
  facts: List<Text> = match origin {
    :timeout(_) => [
      "Callers give up although most of the time goes on ordinary work. The timeout is too short.",
    ]
    :service(_) | :slowness(_) => evidence_against(origin.place(), window)
    :storm(service) => evidence_of_storm(service, window)
  }

  facts + refused_retries(origin.place(), window)
}

fn refused_retries(service: Service, window: Period) -> List<Text> {
  refused = window.counts(service).refused
  if refused == 0 { return [] }
  rate = window.per_second(refused)
  retries = if rate == 0 { "under 1 retry" } else { rate.with_noun("retry", "retries") }
  ["Its budget refuses {retries} a second."]
}

// How many calls a second a service can handle, at its usual pace if it has done no work lately.
fn capacity(service: Service, counts: Counts) -> Int {
  work_ms = if counts.jobs > 0 { counts.work_ms / counts.jobs } else { service.work_ms }
  service.workers * 1000 / work_ms
}

fn evidence_of_storm(service: Service, window: Period) -> List<Text> {
  counts = window.counts(service)
  calls = window.per_second(counts.calls()).with_noun("call", "calls")
  first_tries = window.per_second(counts.first_tries).with_noun("is a first try", "are first tries")
  facts: List<Text> = [
    "It gets {calls} a second, and can handle {capacity(service, counts).with_commas()}.",
    "Of the calls that it gets, {first_tries}.",
  ]
  facts + stopped_calls(service, window)
}

fn stopped_calls(service: Service, window: Period) -> List<Text> {
  blocked = window.counts(service).blocked
  if blocked == 0 { return [] }
  ["Its breaker stops {window.per_second(blocked).with_noun("call", "calls")} a second."]
}

fn evidence_against(service: Service, window: Period) -> List<Text> {
  counts = window.counts(service)
  var facts = List<Text>()
  if counts.jobs > 0 {
    work_ms = counts.work_ms / counts.jobs
    if work_ms > service.work_ms * 3 / 2 {
      facts.push(
        "Its own work takes {words.duration(work_ms)} a call, up from {service.work_ms} ms."
      )
    }

    (load, most) = (window.per_second(counts.calls()), capacity(service, counts))
    if load > most {
      facts.push("It gets {load} calls a second, and can handle {most}.")
    }
  }

  if counts.errors > 0 {
    facts.push(
      "{words.percent(history.percent(counts.errors, counts.jobs))} of its own work ends in an error."
    )
  }

  if counts.retries > 0 {
    facts.push(
      "{words.percent(history.percent(counts.retries, counts.calls()))} of its calls come from retries."
    )
  }

  facts += stopped_calls(service, window)
  if facts.is_empty() {
    facts.push("The calls that failed lost most of their time to it.")
  }

  facts
}
