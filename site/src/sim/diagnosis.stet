// Separates cause from symptom. It keeps the rule that a service whose only failures come from
// something it calls is never named as the cause.
//
// It sees only the calls that failed, and never the faults that were switched on.
import ./request { Verdict }
import ./shop { Service }
import ./slowness { Slowness }

// A stray failure or two isn't worth waking anyone for.
pub const least_evidence = 3

// Where a failure began: in a service's errors or overload, in its slow work, in a timeout that's
// too short for a healthy call to it, or in retries that swamp it while nothing is wrong with it.
pub type Origin = service(Service) | slowness(Slowness) | timeout(Service) | storm(Service)

pub fn Origin.place(self) -> Service {
  match self {
    :service(service) | :timeout(service) | :storm(service) => service
    :slowness(slow) => slow.service
  }
}

// What would be named for a failure that began here. A service answers for its own slowness.
pub fn Origin.culprit(self) -> Origin {
  claim result == (if self is :timeout(_) | :storm(_) { self } else { Origin.service(@place()) })

  if self is :slowness(slow) { :service(slow.service) } else { self }
}

// Callers come before their callees in Service, so this is neither the service nor a caller of it.
pub spec fn Origin.is_below(self, service: Service) -> Bool { Int(service) < Int(@place()) }

// A queue belongs to its service, to a retry storm there, or to something further down.
pub spec fn Origin.may_hold_up(self, service: Service) -> Bool {
  @culprit() == :service(service) or self == :storm(service) or @is_below(service)
}

// A call to `service` that failed. It has a wait if it timed out, which is frozen because a storm's
// failures are copied by the thousand.
pub data Failure {
  service: Service,
  origin: Origin,
  verdict: Verdict = :failed,
  wait: Frozen<Wait>? = none,
}

// How long a caller waited, and what that time was lost to. The rest went on ordinary work.
pub data Wait { ms: Int, lost: Tally }

pub type Standing = healthy | symptom | cause

// A storm has thousands of failures, so this doesn't build the culprit of each.
fn count_from(culprit: Origin, failures: [Failure]) -> Int {
  claim result == traced_to(culprit, failures)

  (place, is_service, is_timeout, is_storm) =
    (culprit.place(), culprit is :service(_), culprit is :timeout(_), culprit is :storm(_))
  failures.count(failure => match failure.origin {
    :service(service) => service == place and is_service
    :slowness(slow) => slow.service == place and is_service
    :timeout(service) => service == place and is_timeout
    :storm(service) => service == place and is_storm
  })
}

// Whether calls to the service have failed, and it has no failure of its own. Slowness is one even
// if the call that fails is further up, since a slow call can still end well for its own caller.
fn only_passes_failures_on(service: Service, failures: [Failure]) -> Bool {
  failures.any(failure => failure.service == service)
    and not failures.any(
      failure => failure.service == service and failure.origin == :service(service)
    )
    and not failures.any(failure => failure.origin is :slowness(slow) and slow.service == service)
}

fn is_cause(origin: Origin, failures: [Failure]) -> Bool {
  if count_from(origin, failures) < least_evidence { return false }
  not (origin is :service(service) and only_passes_failures_on(service, failures))
}

const all_culprits: List<Origin> = Service.all.map(service => Origin.service(service))
  + Service.all.map(service => Origin.timeout(service))
  + Service.all.map(service => Origin.storm(service))

fn suspects() -> [Origin] {
  claim every origin: Origin {
    result.count_of(origin) == (if origin is :slowness(_) { 0 } else { 1 })
  }

  all_culprits
}

// The rule's own words, kept apart from the code that they check.
pub spec fn is_innocent(service: Service, failures: [Failure]) -> Bool {
  (any failure in failures { failure.service == service }) and every failure in failures {
    match failure.origin {
      :service(source) => source != service or failure.service != service
      :slowness(slow) => slow.service != service
      :timeout(_) | :storm(_) => true
    }
  }
}

// Whether a service failed a call by itself, or failed any call at all by being slow.
pub spec fn Failure.is_own_doing(self) -> Bool {
  @origin == :service(@service) or @origin is :slowness(_)
}

pub spec fn traced_to(culprit: Origin, failures: [Failure]) -> Int {
  failures.count(failure => failure.origin.culprit() == culprit)
}

// What's to blame for these failures, with whatever explains the most first.
pub fn causes(failures: [Failure]) -> List<Origin> {
  claim every service: Service {
    if is_innocent(service, failures) { not result.has(:service(service)) }
  }

  // Nothing is named without evidence, and a service that keeps failing by itself isn't missed.
  claim every origin in result { traced_to(origin, failures) >= least_evidence }

  claim every failure in failures {
    if failure.is_own_doing() and traced_to(failure.origin.culprit(), failures) >= least_evidence {
      result.has(failure.origin.culprit())
    }
  }

  claim every service: Service {
    result.has(:storm(service)) == (traced_to(:storm(service), failures) >= least_evidence)
  }

  claim every i in 1..result.size {
    traced_to(result[i - 1], failures) >= traced_to(result[i], failures)
  }

  // Each is listed once, and the services listed are just those whose standing is a cause.
  claim every origin: Origin { result.count_of(origin) <= 1 }
  claim every service: Service {
    result.has(:service(service)) == (standing(service, failures) == :cause)
  }

  found = suspects().filter(origin => is_cause(origin, failures))
  found.sorted_by(origin => -count_from(origin, failures))
}

// Three failures traced to a service's slowness are enough to name it, whatever the others are.
pub proof fn slowness_is_named(slow: Slowness, failures: [Failure]) {
  require failures.count(failure => failure.origin == :slowness(slow)) >= least_evidence
  claim causes(failures).has(:service(slow.service))
}

pub fn standing(service: Service, failures: [Failure]) -> Standing {
  claim if is_innocent(service, failures) { result != :cause }
  claim if result == :cause { traced_to(:service(service), failures) >= least_evidence }

  claim if failures.count(failure => failure.service == service) >= least_evidence {
    result != :healthy
  }

  claim if result == :symptom {
    failures.count(failure => failure.service == service) >= least_evidence
  }

  if is_cause(:service(service), failures) { return :cause }
  is_failing = failures.count(failure => failure.service == service) >= least_evidence
  if is_failing { :symptom } else { :healthy }
}

// Where most of a service's failures began.
pub fn main_origin(service: Service, failures: [Failure]) -> Origin? {
  var tally = Tally()
  for failure in failures {
    if failure.service == service { tally.add(failure.origin, 1) }
  }

  tally.leader()
}

// Adds up how much of something, such as lost time, is owed to each origin.
pub type Tally { shares: List<(Origin, Int)> = [] }

pub spec fn Tally.blames(self, origin: Origin) -> Bool {
  any share in @shares { share.0 == origin }
}

pub fn Tally.new() -> Tally { Tally {} }

pub fn Tally.add(edit self, origin: Origin, amount: Int) {
  claim every other: Origin {
    @blames(other) == ((old self).blames(other) or (other == origin and amount > 0))
  }

  if @shares.find_where(share => share.0 == origin) is some(at) {
    @shares[at].1 += amount
  } else if amount > 0 {
    @shares.push((origin, amount))
  }
}

pub fn Tally.add_all(edit self, other: Tally) {
  for (origin, amount) in other.shares { @add(origin, amount) }
}

pub fn Tally.total(self) -> Int { @shares.sum(share => share.1) }

pub fn Tally.owed_to(self, culprit: Origin) -> Int {
  @shares.sum(share => if share.0.culprit() == culprit { share.1 } else { 0 })
}

// The largest share of the culprit that owes the most in all.
pub fn Tally.leader(self) -> Origin? {
  claim if result is some(origin) { @blames(origin) }

  culprit = (try @shares.max_by(share => @owed_to(share.0.culprit()))).0.culprit()
  (try @shares.max_by(share => (share.0.culprit() == culprit, share.1))).0
}
