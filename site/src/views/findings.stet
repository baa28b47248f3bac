// The console's sentences. Like the diagnosis, they come from measurements alone, and each is true
// of the seconds that the window covers.
import ../sim/diagnosis { Failure, Origin, Tally, Wait }
import ../sim/history { Counts, Period }
import ../sim/shop { Service }
import ./words

// Why something has been named as a cause.
pub fn evidence(origin: Origin, window: Period) -> List<Text> {
  (cause, service) = (origin.culprit(), origin.place())
  var facts: List<Text> = match origin {
    :timeout(_) => slowed_work(service, window.counts(service)) + short_timeout(service, window)
    :service(_) | :slowness(_) => evidence_against(service, window)
    :storm(_) => evidence_of_storm(service, window)
  }

  facts += stopped_calls(cause, window)

  // A failure begins as an error, a stopped call, a timeout or a full queue, and the first two
  // would have been mentioned by now. So every cause has some evidence.
  if facts.is_empty() {
    waits = timeouts_blamed_on(cause, window).filter_map(failure => failure.wait)
    facts = lost_time(cause, waits) + turned_away(cause, window)
  }

  facts + refused_retries(service, window)
}

fn calls(count: Int, window: Period) -> Text { words.rate_of(count, window, "call", "calls") }

// A storm has thousands of failures, so here and below the cheap test of the verdict comes first.
fn timeouts_blamed_on(cause: Origin, window: Period) -> List<Failure> {
  window.failures.filter(
    failure => failure.verdict == :timed_out and failure.origin.culprit() == cause
  )
}

fn refused_retries(service: Service, window: Period) -> List<Text> {
  refused = window.counts(service).refused
  if refused == 0 { return [] }
  ["Its budget refuses {words.rate_of(refused, window, "retry", "retries")} a second."]
}

// How many calls a second a service can handle, at its usual pace if it has done no work lately.
fn capacity(service: Service, counts: Counts) -> Int {
  work_ms = if counts.jobs > 0 { counts.work_ms / counts.jobs } else { service.work_ms }
  service.workers * 1000 / work_ms
}

// Capacity leaves out the time that a worker waits on its own calls, so with those it's a ceiling.
fn load(service: Service, window: Period) -> Text {
  counts = window.counts(service)
  bound = if shop.callees(service).is_empty() { "" } else { "at most " }
  most = capacity(service, counts).with_commas()
  "It gets {calls(counts.calls(), window)} a second, and can handle {bound}{most}."
}

fn evidence_of_storm(service: Service, window: Period) -> List<Text> {
  count = window.counts(service).first_tries
  first_tries = words.rate_of(count, window, "is a first try", "are first tries")
  [load(service, window), "Of the calls that it gets, {first_tries}."]
}

// These are one fact, to save a line in the console.
fn stopped_calls(cause: Origin, window: Period) -> List<Text> {
  service = cause.place()
  here = window.counts(service).blocked
  above = window.failures.count(
    failure => failure.verdict == :blocked
      and failure.service != service
      and failure.origin.culprit() == cause
  )
  own = "Its breaker stops {calls(here, window)} a second."
  match (here > 0, above > 0) {
    (false, false) => []
    (true, false) => [own]
    (false, true) => [
      "After its earlier failures, breakers above it stop {calls(above, window)} a second.",
    ]
    (true, true) => [
      "{own} After its earlier failures, breakers above it stop {words.rate(above, window)}.",
    ]
  }
}

fn lost_time(culprit: Origin, waits: [Frozen<Wait>]) -> List<Text> {
  lost_ms = waits.sum(wait => wait.lost.owed_to(culprit))
  share = history.percent(lost_ms, waits.sum(wait => wait.ms)) else return []
  ["Callers give up after losing {share}% of the time to {words.origin(culprit)}."]
}

// A timeout is blamed if two thirds of it went on ordinary work, or if it's too short for a healthy
// call. So if most of the time was lost, it's the second.
fn short_timeout(service: Service, window: Period) -> List<Text> {
  blamed = timeouts_blamed_on(:timeout(service), window)
  waits = blamed.filter(failure => failure.service == service).filter_map(failure => failure.wait)
  if waits.is_empty() { return [] }
  if waits.sum(wait => wait.lost.total()) * 2 < waits.sum(wait => wait.ms) {
    return [
      "Callers give up although most of the time goes on ordinary work. The timeout is too short.",
    ]
  }

  var lost = Tally()
  for wait in waits { lost.add_all(wait.lost) }
  worst = lost.leader() else panic("most of the time was lost")
  ["The timeout is too short even for a healthy call."] + lost_time(worst.culprit(), waits)
}

fn turned_away(cause: Origin, window: Period) -> List<Text> {
  count = window.failures.count(
    failure => failure.verdict is :rejected | :gave_way and failure.origin.culprit() == cause
  )
  if count == 0 { return [] }
  ["Queues that it holds up turn away {calls(count, window)} a second."]
}

// Behind a breaker there may be only one piece of work, and those vary by half. So this gives the
// time of an average one, at the pace of those that were done.
fn slowed_work(service: Service, counts: Counts) -> List<Text> {
  if counts.work_ms == counts.usual_ms { return [] }
  ms = (service.work_ms * counts.work_ms).ceil_div(counts.usual_ms)
  ["Its own work takes about {words.duration(ms)}, up from {service.work_ms} ms."]
}

fn evidence_against(service: Service, window: Period) -> List<Text> {
  counts = window.counts(service)
  var facts = List<Text>()
  if counts.jobs > 0 {
    work_ms = counts.work_ms / counts.jobs
    if work_ms > service.work_ms * 3 / 2 {
      facts.push(
        "Its own work takes {words.duration(work_ms)} a call, up from {service.work_ms} ms."
      )
    }

    if window.per_second(counts.calls()) > capacity(service, counts) {
      facts.push(load(service, window))
    }
  }

  if counts.errors > 0 {
    facts.push(
      "{words.percent(history.percent(counts.errors, counts.jobs))} of its own work ends in an error."
    )
  }

  if counts.retries > 0 {
    facts.push(
      "{words.percent(history.percent(counts.retries, counts.calls()))} of its calls come from retries."
    )
  }

  facts
}
