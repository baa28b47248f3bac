// The console's sentences. Like the diagnosis, they come from measurements alone, and each is true
// of the seconds that the window covers.
//
// A cause is what the diagnosis names: a service, a timeout or a storm. A failure is blamed on it
// if it's the culprit of that failure's origin. Each `describe_` function returns its lines for the
// console, or an empty list if it has nothing to say.
import ../sim/diagnosis { Failure, Origin, Tally, Wait }
import ../sim/history { Counts, Period }
import ../sim/shop { Service }
import ./words

// Why something has been named as a cause.
pub fn evidence(cause: Origin, window: Period) -> List<Text> {
  var facts = match cause {
    :service(service) => describe_service(service, window)
    :timeout(service) => describe_timeout(service, window)
    :storm(service) => describe_storm(service, window)
    :slowness(_) => panic("slowness is named as its service")
  }

  facts += describe_stopped_calls(cause, window)

  // A failure begins as an error, a stopped call, a timeout or a full queue, and the first two
  // would have been mentioned by now. So every cause has some evidence.
  if facts.is_empty() {
    waits = timeouts_blamed_on(cause, window).filter_map(failure => failure.wait)
    facts = describe_lost_time(cause, waits) + describe_full_queues(cause, window)
  }

  facts + describe_refused_retries(cause.place(), window)
}

// What's said of a service.

fn describe_service(service: Service, window: Period) -> List<Text> {
  counts = window.counts(service)
  is_overloaded = counts.jobs > 0 and window.per_second(counts.calls()) > capacity(service, counts)
  var facts = describe_measured_work(service, counts)
  if is_overloaded { facts += describe_load(service, window) }
  if counts.errors > 0 {
    share = words.percent(history.percent(counts.errors, counts.jobs))
    facts.push("{share} of its own work ends in an error.")
  }

  if counts.retries > 0 {
    share = words.percent(history.percent(counts.retries, counts.calls()))
    facts.push("{share} of its calls come from retries.")
  }

  facts
}

// A service's evidence gives the mean as it was measured, which is what its capacity goes by too.
// Ordinary work varies by half, so only a mean above that shows a slowdown.
fn describe_measured_work(service: Service, counts: Counts) -> List<Text> {
  ms = mean_work_ms(counts) else return []
  if ms <= service.work_ms * 3 / 2 { return [] }
  ["Its own work takes {words.duration(ms)} a call, up from {service.work_ms} ms."]
}

// What's said of a timeout.

fn describe_timeout(service: Service, window: Period) -> List<Text> {
  describe_pace_of_work(service, window.counts(service)) + describe_why_too_short(service, window)
}

// A timeout is named in place of its service, so nothing else would show that the service is slow,
// and any slowed work has to be mentioned. The mean won't do for that: behind a breaker it may be
// of one short trial. So this gives the time of an average call, at the pace of those that were
// done.
fn describe_pace_of_work(service: Service, counts: Counts) -> List<Text> {
  if counts.work_ms == counts.usual_ms { return [] }
  ms = (service.work_ms * counts.work_ms).ceil_div(counts.usual_ms)
  ["Its own work takes about {words.duration(ms)}, up from {service.work_ms} ms."]
}

// A timeout is blamed if two thirds of it went on ordinary work, or if it's too short for a healthy
// call. So if most of the time was lost, it's the second.
fn describe_why_too_short(service: Service, window: Period) -> List<Text> {
  blamed = timeouts_blamed_on(:timeout(service), window)
  waits = blamed.filter(failure => failure.service == service).filter_map(failure => failure.wait)
  if waits.is_empty() { return [] }
  if waits.sum(wait => wait.lost.total()) * 2 < waits.sum(wait => wait.ms) {
    return [
      "Callers give up although most of the time goes on ordinary work. The timeout is too short.",
    ]
  }

  var lost = Tally()
  for wait in waits { lost.add_all(wait.lost) }
  worst = lost.leader() else panic("most of the time was lost")
  ["The timeout is too short even for a healthy call."] + describe_lost_time(worst.culprit(), waits)
}

// What's said of a storm.

fn describe_storm(service: Service, window: Period) -> List<Text> {
  count = window.counts(service).first_tries
  first_tries = words.rate_of(count, window, "is a first try", "are first tries")
  describe_load(service, window) + ["Of the calls that it gets, {first_tries}."]
}

// What's said of more than one kind of cause.

// Capacity leaves out the time that a worker waits on its own calls, so with those it's a ceiling.
fn describe_load(service: Service, window: Period) -> List<Text> {
  counts = window.counts(service)
  bound = if shop.callees(service).is_empty() { "" } else { "at most " }
  most = capacity(service, counts).with_commas()
  ["It gets {words.rate_of_calls(counts.calls(), window)} a second, and can handle {bound}{most}."]
}

// Its own breaker and those above it share a line, to save room in the console.
fn describe_stopped_calls(cause: Origin, window: Period) -> List<Text> {
  service = cause.place()
  here = window.counts(service).blocked
  above = window.failures.count(
    failure => failure.verdict == :blocked
      and failure.service != service
      and failure.origin.culprit() == cause
  )
  own = "Its breaker stops {words.rate_of_calls(here, window)} a second."
  others = "After its earlier failures, breakers above it stop"
  match (here > 0, above > 0) {
    (false, false) => []
    (true, false) => [own]
    (false, true) => ["{others} {words.rate_of_calls(above, window)} a second."]
    (true, true) => ["{own} {others} {words.rate(above, window)}."]
  }
}

fn describe_lost_time(cause: Origin, waits: [Frozen<Wait>]) -> List<Text> {
  lost_ms = waits.sum(wait => wait.lost.owed_to(cause))
  share = history.percent(lost_ms, waits.sum(wait => wait.ms)) else return []
  ["Callers give up after losing {share}% of the time to {words.origin(cause)}."]
}

fn describe_full_queues(cause: Origin, window: Period) -> List<Text> {
  count = window.failures.count(
    failure => failure.verdict is :rejected | :gave_way and failure.origin.culprit() == cause
  )
  if count == 0 { return [] }
  ["Queues that it holds up turn away {words.rate_of_calls(count, window)} a second."]
}

fn describe_refused_retries(service: Service, window: Period) -> List<Text> {
  refused = window.counts(service).refused
  if refused == 0 { return [] }
  ["Its budget refuses {words.rate_of(refused, window, "retry", "retries")} a second."]
}

// The measurements behind those sentences.

// The mean time of a call's own work, if any was finished.
fn mean_work_ms(counts: Counts) -> Int? {
  if counts.jobs == 0 { none } else { counts.work_ms / counts.jobs }
}

// How many calls a second a service can handle, at its usual pace if it has done no work lately.
fn capacity(service: Service, counts: Counts) -> Int {
  service.workers * 1000 / (mean_work_ms(counts) else service.work_ms)
}

// A storm has thousands of failures, so each search of them makes the cheap test of the verdict
// first.
fn timeouts_blamed_on(cause: Origin, window: Period) -> List<Failure> {
  window.failures.filter(
    failure => failure.verdict == :timed_out and failure.origin.culprit() == cause
  )
}
