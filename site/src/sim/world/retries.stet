// Whether a retry can be paid for, and how long it waits.
part of world

const retry_pause_ms = 50
const first_backoff_ms = 200

// Returns false if the budget of the service that was tried refuses.
fn World.pay_for_retry(edit self, tried: CallId) -> Bool {
  // A refusal is neither a call nor a failure, and no breaker hears of it.
  claim @history.current.failures == old @history.current.failures
  claim Breaker.record never called and Request.add_call never called

  service = @call(tried).service
  if @stations[Int(service)].budget.pay_for_retry() { return true }
  @requests[tried.request].refuse_retry(tried.index)
  @history.current.counts(service).refused += 1
  false
}

// Backoff doubles the pause after each attempt, and varies it so that callers don't return
// together.
fn pause_ms(policy: Policy, attempt: Int, edit rng: Rng) -> Int {
  if not policy.backs_off { return retry_pause_ms }
  middle = first_backoff_ms << (attempt - 1)
  rng.between(middle / 2, middle * 3 / 2)
}
