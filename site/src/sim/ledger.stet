// The ledger of customer requests. It keeps the rule that each one ends exactly once.
//
// The simulation's clock is here too, so that time can't pass a customer's deadline without that
// request ending. All times are in milliseconds since the shop opened.

// How long a customer waits before leaving.
pub const patience_ms = 3000

pub table Outcome | label: Str {
  success         | "Success"
  failure         | "Failure"
  timeout         | "Timeout"
}

data Entry { id: Int, outcome: Outcome }

pub type Ledger {
  pub readonly now: Int = 0,
  // Requests are numbered from 1, so this is also the newest one's id.
  pub readonly started: Int = 0,
  pub readonly successes: Int = 0,
  pub readonly failures: Int = 0,
  pub readonly timeouts: Int = 0,
  // The deadline of each request that hasn't ended, by its id.
  pub readonly waiting: Map<Int, Int> = Map(),
  // A request is added to this each time that it's counted as ended.
  ended: ProofOnly<List<Entry>> = proof_only([]),
}
  // A request that has started is either waiting or has ended once, and no other has ended at all.
  claim every id: Int {
    @ended.count(entry => entry.id == id)
      == (if 1 <= id <= @started and not @waiting.has(id) { 1 } else { 0 })
  }
  claim @started >= 0 and every id, _ in @waiting { 1 <= id <= @started }
  // Each ending is counted under one outcome, and the totals account for every request.
  claim @successes + @failures + @timeouts == @ended.size
  claim every outcome: Outcome {
    @total(outcome) == @ended.count(entry => entry.outcome == outcome)
  }
  claim @started == @ended.size + @waiting.size
  // Nobody waits for longer than their patience, so every request does end.
  claim every _, deadline in @waiting { @now < deadline <= @now + patience_ms }
  // An ending is never changed or taken back.
  claim every method { (old @ended).is_prefix_of(@ended) }

pub spec fn Ledger.has_ended_as(self, id: Int, outcome: Outcome) -> Bool {
  any entry in @ended { entry.id == id and entry.outcome == outcome }
}

pub spec fn Ledger.total(self, outcome: Outcome) -> Int {
  match outcome {
    :success => @successes
    :failure => @failures
    :timeout => @timeouts
  }
}

pub proof fn has_one_outcome(ledger: Ledger, id: Int, outcome: Outcome, other: Outcome) {
  require ledger.has_ended_as(id, outcome) and ledger.has_ended_as(id, other)
  claim outcome == other and not ledger.waiting.has(id)

  own = ledger.ended.filter(entry => entry.id == id)
  prove own.size == 1
  prove own.has(Entry { id, outcome }) and own.has(Entry { id, outcome: other })
}

pub fn Ledger.new() -> Ledger { Ledger {} }

// Starts a request, and returns its id.
pub fn Ledger.start(edit self) -> Int {
  claim result == @started == old @started + 1
  claim @waiting.get(result) == @now + patience_ms

  @started += 1
  @waiting[@started] = @now + patience_ms
  @started
}

// Ends a request with the shop's answer. Returns false if it had already ended.
pub fn Ledger.answer(edit self, id: Int, is_success: Bool) -> Bool {
  claim result == (old @waiting).has(id) and not @waiting.has(id)
  claim @successes == old @successes + (if result and is_success { 1 } else { 0 })
  claim @failures == old @failures + (if result and not is_success { 1 } else { 0 })
  claim @timeouts == old @timeouts
  claim if result {
    @has_ended_as(id, if is_success { :success } else { :failure })
  }

  if @waiting.swap_remove(id) is none { return false }
  if is_success { @successes += 1 } else { @failures += 1 }
  @ended =
    proof_only(@ended + [Entry { id, outcome: if is_success { :success } else { :failure } }])
  true
}

// Moves the clock on by a millisecond, and returns the requests that this timed out.
pub fn Ledger.tick(edit self) -> List<Int> {
  claim @now == old @now + 1
  claim every id, deadline in old @waiting { result.has(id) == (deadline == @now) }
  claim @timeouts == old @timeouts + result.size
  claim @successes == old @successes and @failures == old @failures
  claim @ended == old @ended + result.map(id => Entry { id, outcome: :timeout })
  claim every id, _ in old @waiting { result.has(id) or @waiting.has(id) }

  var expired = List<Int>()
  while first_due(@waiting, @now + 1) is some(id) {
    invariant every other, deadline in old @waiting {
      if expired.has(other) { deadline == @now + 1 } else { @waiting.get(other) == deadline }
    }

    @waiting.swap_remove(id)
    @timeouts += 1
    @ended = proof_only(@ended + [Entry { id, outcome: :timeout }])
    expired.push(id)
  }

  @now += 1
  expired
}

fn first_due(waiting: Map<Int, Int>, time: Int) -> Int? {
  for id, deadline in waiting {
    if deadline <= time { return id }
  }

  none
}
