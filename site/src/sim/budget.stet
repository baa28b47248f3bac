// A retry budget. It keeps the rule that in any stretch of time when it's on and unchanged, it
// grants at most ten retries plus its share of the first tries.

// What's saved is counted in hundredths of a retry, so that a share in percent adds up exactly.
pub const retry_cost = 100
pub const most_saved = 10 * retry_cost

// The percent of a retry that each first try adds.
pub type Share = Int where 10 <= it <= 100 and it % 10 == 0

type Event = first_try | retry_granted

pub type Budget {
  // A budget with no share is off, and stays full.
  pub readonly share: Share? = none,
  pub readonly saved: Int = most_saved,
  // All that has happened since it was switched on, or its share last changed.
  events: ProofOnly<List<Event>> = proof_only([]),
}
  claim 0 <= @saved <= most_saved
  claim if @share is none { @saved == most_saved }
  // This is the rule, for each stretch that ends now. It would hold even if all the rest were
  // spent.
  claim if @share is some(share) {
    every from in 0..=@events.size { overspent(@events[from..], share) + @saved <= 10 * 100 }
  }

// How far the retries that were granted exceed a share of the first tries, in hundredths of a
// retry.
spec fn overspent(stretch: [Event], share: Int) -> Int {
  stretch.sum(event => if event == :retry_granted { 100 } else { -share })
}

pub fn Budget.new() -> Budget {
  claim result.share is none

  Budget {}
}

pub fn Budget.set_share(edit self, share: Share?) {
  claim @share == share
  claim @saved == (if old @share is none or share is none { most_saved } else { old @saved })
  claim if share == old @share { @events == old @events }

  if share != @share { @events = proof_only([]) }
  @share = share
  if share is none { @saved = most_saved }
}

pub fn Budget.add_first_try(edit self) {
  claim @share == old @share and @saved == min(most_saved, old @saved + (@share else 0))
  claim if @share is not none { @events == old @events + [:first_try] }

  share = @share else return
  @events = proof_only(@events + [:first_try])
  @saved = min(most_saved, @saved + share)
}

// Returns false if the retry is refused.
pub fn Budget.pay_for_retry(edit self) -> Bool {
  claim result == (@share is none or old @saved >= retry_cost) and @share == old @share
  claim @saved == old @saved - (if result and @share is not none { retry_cost } else { 0 })
  claim if @share is not none {
    @events == (if result { old @events + [:retry_granted] } else { old @events })
  }

  if @share is none { return true }
  if @saved < retry_cost { return false }
  @events = proof_only(@events + [:retry_granted])
  @saved -= retry_cost
  true
}
