// Separates cause from symptom. It keeps the rule that a service whose only failures come from
// something it calls is never named as the cause.
//
// It sees only the calls that failed, and never the faults that were switched on.
import ./shop { Service }

// A stray failure or two isn't worth waking anyone for.
pub const least_evidence = 3

// Where a failure began: in a service, or in a timeout that's too short for a healthy call to one.
pub type Origin = service(Service) | timeout(Service)

pub fn Origin.place(self) -> Service {
  match self {
    :service(service) | :timeout(service) => service
  }
}

// Callers come before their callees in Service, so this is neither the service nor a caller of it.
pub spec fn Origin.is_below(self, service: Service) -> Bool { Int(service) < Int(@place()) }

// A call to `service` that failed.
pub data Failure { service: Service, origin: Origin }

pub type Standing = healthy | symptom | cause

fn count_from(origin: Origin, failures: [Failure]) -> Int {
  failures.count(failure => failure.origin == origin)
}

// Whether calls to the service have failed, and every one of those failures began somewhere else.
fn only_passes_failures_on(service: Service, failures: [Failure]) -> Bool {
  failures.any(failure => failure.service == service)
    and not failures.has(Failure { service, origin: :service(service) })
}

fn is_cause(origin: Origin, failures: [Failure]) -> Bool {
  if count_from(origin, failures) < least_evidence { return false }
  match origin {
    :service(service) => not only_passes_failures_on(service, failures)
    :timeout(_) => true
  }
}

const all_origins: List<Origin> = Service.all.map(service => Origin.service(service))
  + Service.all.map(service => Origin.timeout(service))

fn suspects() -> [Origin] {
  claim every origin: Origin { result.count_of(origin) == 1 }

  all_origins
}

// The rule's own words, kept apart from the code that they check.
pub spec fn is_innocent(service: Service, failures: [Failure]) -> Bool {
  (any failure in failures { failure.service == service }) and every failure in failures {
    if failure.service == service { failure.origin != :service(service) }
  }
}

// What's to blame for these failures, with whatever explains the most first.
pub fn causes(failures: [Failure]) -> List<Origin> {
  claim every service: Service {
    if is_innocent(service, failures) { not result.has(:service(service)) }
  }

  // Nothing is named without evidence, and a service that keeps failing by itself isn't missed.
  claim every origin in result {
    failures.count(failure => failure.origin == origin) >= least_evidence
  }

  claim every failure in failures {
    if failure.origin == :service(failure.service)
        and failures.count(other => other.origin == failure.origin) >= least_evidence {
      result.has(failure.origin)
    }
  }

  // Each is listed once, and the services listed are just those whose standing is a cause.
  claim every origin: Origin { result.count_of(origin) <= 1 }
  claim every service: Service {
    result.has(:service(service)) == (standing(service, failures) == :cause)
  }

  found = suspects().filter(origin => is_cause(origin, failures))
  found.sorted_by(origin => -count_from(origin, failures))
}

pub fn standing(service: Service, failures: [Failure]) -> Standing {
  claim if is_innocent(service, failures) { result != :cause }
  claim if result == :cause {
    failures.count(failure => failure.origin == :service(service)) >= least_evidence
  }

  claim if failures.count(failure => failure.service == service) >= least_evidence {
    result != :healthy
  }

  claim if result == :symptom {
    failures.count(failure => failure.service == service) >= least_evidence
  }

  if is_cause(:service(service), failures) { return :cause }
  is_failing = failures.count(failure => failure.service == service) >= least_evidence
  if is_failing { :symptom } else { :healthy }
}

// Where most of a service's failures began.
pub fn main_origin(service: Service, failures: [Failure]) -> Origin? {
  var tally = Tally()
  for failure in failures {
    if failure.service == service { tally.add(failure.origin, 1) }
  }

  tally.leader()
}

// Adds up how much of something, such as lost time, is owed to each origin.
pub type Tally { shares: List<(Origin, Int)> = [] }

pub spec fn Tally.blames(self, origin: Origin) -> Bool {
  any share in @shares { share.0 == origin }
}

pub fn Tally.new() -> Tally { Tally {} }

pub fn Tally.add(edit self, origin: Origin, amount: Int) {
  claim every other: Origin {
    @blames(other) == ((old self).blames(other) or (other == origin and amount > 0))
  }

  if @shares.find_where(share => share.0 == origin) is some(at) {
    @shares[at].1 += amount
  } else if amount > 0 {
    @shares.push((origin, amount))
  }
}

pub fn Tally.total(self) -> Int { @shares.sum(share => share.1) }

pub fn Tally.leader(self) -> Origin? {
  claim if result is some(origin) { @blames(origin) }

  (try @shares.max_by(share => share.1)).0
}
