// The console's sentences. Like the diagnosis, they come from measurements alone.
import ../sim/diagnosis { Origin }
import ../sim/history { Period }
import ../sim/shop { Service }
import ./words

// Why something has been named as a cause.
pub fn evidence(origin: Origin, window: Period) -> List<Text> {
  match origin {
    :timeout(_) => [
      "Callers give up although most of the time goes on ordinary work. The timeout is too short.",
    ]
    :service(_) | :slowness(_) => evidence_against(origin.place(), window)
  }
}

fn evidence_against(service: Service, window: Period) -> List<Text> {
  counts = window.counts(service)
  var facts = List<Text>()
  if counts.jobs > 0 {
    work_ms = counts.work_ms / counts.jobs
    if work_ms > service.work_ms * 3 / 2 {
      facts.push(
        "Its own work takes {words.duration(work_ms)} a call, up from {service.work_ms} ms."
      )
    }

    (load, capacity) = (window.per_second(counts.calls()), service.workers * 1000 / work_ms)
    if load > capacity {
      facts.push("It gets {load} calls a second, and can handle {capacity}.")
    }
  }

  if counts.errors > 0 {
    facts.push(
      "{words.percent(history.percent(counts.errors, counts.jobs))} of its own work ends in an error."
    )
  }

  if counts.retries > 0 {
    facts.push(
      "{words.percent(history.percent(counts.retries, counts.calls()))} of its calls come from retries."
    )
  }

  if counts.blocked > 0 {
    facts.push(
      "Its breaker stops {window.per_second(counts.blocked).with_noun("call", "calls")} a second."
    )
  }

  if facts.is_empty() {
    facts.push("The calls that failed lost most of their time to it.")
  }

  facts
}
