// A retry budget. It keeps the rule that in any stretch of time when it's on and unchanged, it
// grants at most ten retries plus its share of the first tries.

// What's saved is counted in hundredths of a retry, so that a share in percent adds up exactly.
pub const retry_cost = 100
pub const most_saved = 10 * retry_cost

// The percent of a retry that each first try adds.
pub type Share = Int where 10 <= it <= 100 and it % 10 == 0

pub type Budget {
  // A budget with no share is off, and stays full.
  pub readonly share: Share? = none,
  pub readonly saved: Int = most_saved,
}
  claim 0 <= @saved <= most_saved
  claim if @share is none { @saved == most_saved }

pub fn Budget.new() -> Budget {
  claim result.share is none

  Budget {}
}

pub fn Budget.set_share(edit self, share: Share?) {
  claim @share == share
  claim @saved == (if old @share is none or share is none { most_saved } else { old @saved })

  @share = share
  if share is none { @saved = most_saved }
}

pub fn Budget.add_first_try(edit self) {
  claim @share == old @share and @saved == min(most_saved, old @saved + (@share else 0))

  share = @share else return
  @saved = min(most_saved, @saved + share)
}

// Returns false if the retry is refused.
pub fn Budget.pay_for_retry(edit self) -> Bool {
  claim result == (@share is none or old @saved >= retry_cost) and @share == old @share
  claim @saved == old @saved - (if result and @share is not none { retry_cost } else { 0 })

  if @share is none { return true }
  if @saved < retry_cost { return false }
  @saved -= retry_cost
  true
}
