// What the shop has measured, second by second.
import ./diagnosis { Failure }
import ./ledger { Outcome }
import ./shop { Service }

pub const seconds_kept = 60

// The page's rates and its diagnosis cover this many of the latest whole seconds.
pub const window_seconds = 3

// One service's measurements.
pub data Counts {
  // The calls that reached it. A call that's made for a retry further up counts as a retry too.
  first_tries: Int = 0,
  retries: Int = 0,
  // The calls that its breaker stopped.
  blocked: Int = 0,
  // The retries that its budget refused, which aren't calls.
  refused: Int = 0,
  // How calls to it turned out for their callers, including those that were stopped.
  succeeded: Int = 0,
  failed: Int = 0,
  // The pieces of its own work that it finished, and how many of those went wrong.
  jobs: Int = 0,
  errors: Int = 0,
  // The time that those took, and the part that was for callers who had given up.
  work_ms: Int = 0,
  wasted_ms: Int = 0,
  // The time that they would have taken with no slowdown.
  usual_ms: Int = 0,
}

fn Counts.add(edit self, other: Counts) {
  @first_tries += other.first_tries
  @retries += other.retries
  @blocked += other.blocked
  @refused += other.refused
  @succeeded += other.succeeded
  @failed += other.failed
  @jobs += other.jobs
  @errors += other.errors
  @work_ms += other.work_ms
  @wasted_ms += other.wasted_ms
  @usual_ms += other.usual_ms
}

pub fn Counts.calls(self) -> Int { @first_tries + @retries }

// How many times over retries multiply the load.
pub fn Counts.amplification(self) -> F64? {
  if @first_tries == 0 { none } else { F64(@calls()) / F64(@first_tries) }
}

pub fn Counts.failed_percent(self) -> Int? { percent(@failed, @failed + @succeeded) }

pub fn Counts.wasted_percent(self) -> Int? { percent(@wasted_ms, @work_ms) }

// Rounds to the nearest, except that only nothing is 0% and only everything is 100%.
pub fn percent(part: Int, whole: Int) -> Int? {
  require 0 <= part <= whole
  claim (result is none) == (whole == 0)
  claim if result is some(share) {
    (share == 0) == (part == 0) and (share == 100) == (part == whole)
  }

  if whole == 0 { return none }
  if part == 0 { return 0 }
  if part == whole { return 100 }
  ((part * 100 + whole / 2) / whole).clamp(1, 99)
}

// The measurements of one second, or of several added up.
pub data Period {
  seconds: Int = 1,
  outcomes: List<Int> = Outcome.all.map(_ => 0),
  // The checkouts among those requests, and how many of them were served.
  checkouts_ended: Int = 0,
  checkouts_served: Int = 0,
  services: List<Counts> = Service.all.map(_ => Counts {}),
  failures: List<Failure> = [],
}

pub fn Period.counts(self, service: Service) -> edit Counts { @services[Int(service)] }

// How many customer requests ended this way.
pub fn Period.ended_as(self, outcome: Outcome) -> edit Int { @outcomes[Int(outcome)] }

pub fn Period.success_percent(self) -> Int? { percent(@ended_as(:success), @outcomes.sum()) }

pub fn Period.checkout_percent(self) -> Int? { percent(@checkouts_served, @checkouts_ended) }

pub fn Period.total(self) -> Counts {
  var total = Counts {}
  for counts in @services { total.add(counts) }
  total
}

pub fn Period.per_second(self, count: Int) -> Int {
  if @seconds == 0 { 0 } else { (count + @seconds / 2) / @seconds }
}

pub type History {
  // The latest whole seconds, oldest first.
  pub readonly past: List<Period> = [],
  pub current: Period = Period {},
  // The seconds that are too old for the charts.
  forgotten: ProofOnly<List<Period>> = proof_only([]),
}
  claim @past.size <= seconds_kept
  claim if @past.size < seconds_kept { @forgotten.is_empty() }

pub spec fn Period.endings(self, outcome: Outcome) -> Int { @outcomes.get(Int(outcome)) else 0 }

pub spec fn endings_in(seconds: [Period], outcome: Outcome) -> Int {
  seconds.sum(second => second.endings(outcome))
}

// The requests that ended this way too long ago for the charts, or in a second that isn't over.
pub spec fn History.uncharted(self, outcome: Outcome) -> Int {
  endings_in(@forgotten, outcome) + @current.endings(outcome)
}

pub spec fn History.counted(self, outcome: Outcome) -> Int {
  endings_in(@past, outcome) + @uncharted(outcome)
}

pub fn History.new() -> History { History {} }

pub fn History.end_second(edit self) {
  claim every outcome: Outcome { @counted(outcome) == (old self).counted(outcome) }
  claim @past.last() == old @current and @current == Period {}

  @past.push(replace(edit @current, Period {}))
  if @past.size > seconds_kept {
    @forgotten = proof_only(@forgotten + [@past[0]])
    @past.remove(0)
  }

  // A storm has thousands of failures a second, and nothing reads those outside the window.
  if @past.size > window_seconds { @past[@past.size - window_seconds - 1].failures.clear() }
}

pub fn History.window(self) -> Period {
  spec latest = @past[max(0, @past.size - window_seconds)..]
  claim every outcome: Outcome { result.endings(outcome) == endings_in(latest, outcome) }
  claim result.checkouts_ended == latest.sum(second => second.checkouts_ended)
  claim result.checkouts_served == latest.sum(second => second.checkouts_served)
  claim result.failures == latest.flat_map(second => second.failures)

  var sum = Period { seconds: 0 }
  for second in @past[max(0, @past.size - window_seconds)..] {
    sum.seconds += 1
    for outcome in Outcome.all { sum.ended_as(outcome) += second.ended_as(outcome) }
    sum.checkouts_ended += second.checkouts_ended
    sum.checkouts_served += second.checkouts_served
    for service in Service.all { sum.counts(service).add(second.counts(service)) }
    sum.failures.extend(second.failures)
  }

  sum
}
