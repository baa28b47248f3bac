// A circuit breaker. It keeps the rule that an open breaker passes only its trial calls.
//
// It opens when half of the latest calls have failed. Then it rests, passing nothing, and after
// that it passes a few trial calls. It closes if they all succeed, and rests again if one fails.

pub const calls_watched = 20
pub const failures_to_open = 10
pub const trial_calls = 3

// Permission for one call. A breaker begins a new round each time that it opens or closes, and
// ignores answers from earlier rounds, so a slow old call can't be mistaken for a trial.
pub type Pass { pub readonly is_trial: Bool, round: Int }

pub type Breaker {
  pub readonly is_enabled: Bool = false,
  pub readonly is_open: Bool = false,
  pub readonly rests_until: Int = 0,
  pub readonly trials_sent: Int = 0,
  pub readonly trials_succeeded: Int = 0,
  round: Int = 0,
  // Whether each of this round's latest calls succeeded, oldest first.
  latest: List<Bool> = [],
  // The same, for every call that it has heard about since it closed.
  heard: ProofOnly<List<Bool>> = proof_only([]),
}
  claim 0 <= @trials_sent <= trial_calls
  claim if @is_open { @is_enabled }
  // It's never closed while too many of the latest calls have failed.
  claim if not @is_open { recent_failures(@heard) < failures_to_open }
  claim @latest == watched(@heard)
  // Nothing but an answer opens it.
  claim every pub method except [record] {
    if not old @is_open { not @is_open }
  }

spec fn watched(answers: [Bool]) -> [Bool] { answers[max(0, answers.size - calls_watched)..] }

spec fn recent_failures(answers: [Bool]) -> Int { watched(answers).count(ok => not ok) }

pub fn Breaker.new() -> Breaker {
  claim not result.is_enabled and result.heard.is_empty()

  Breaker {}
}

// Asks to make a call. Returns none if the breaker stops it.
pub fn Breaker.admit(edit self, now: Int) -> Pass? {
  spec has_trial_left = now >= old @rests_until and old @trials_sent < trial_calls
  claim (result is not none) == (not old @is_open or has_trial_left)
  claim if result is some(pass) { pass.is_trial == old @is_open and pass.round == @round }
  claim @trials_sent == old @trials_sent + (if @is_open and result is not none { 1 } else { 0 })
  claim identical(self, Breaker { ..old self, trials_sent: @trials_sent })

  if @is_open {
    if now < @rests_until or @trials_sent == trial_calls { return none }
    @trials_sent += 1
  }

  Pass { is_trial: @is_open, round: @round }
}

// Tells the breaker how a call that it passed turned out.
pub fn Breaker.record(edit self, pass: Pass, is_success: Bool, now: Int, rest_ms: Int) {
  spec is_current_trial = pass.is_trial and pass.round == old @round
  spec is_watched = old @is_enabled and not pass.is_trial and pass.round == old @round

  // A closed breaker opens just when an answer makes too many failures among the latest calls.
  claim if not old @is_open and not is_watched { identical(self, old self) }
  claim if not old @is_open and is_watched {
    @is_open == (recent_failures(old @heard + [is_success]) >= failures_to_open)
      and (@is_open or @heard == old @heard + [is_success])
  }

  // Nothing but the answer to one of its own trials moves an open breaker.
  claim if old @is_open and not is_current_trial { identical(self, old self) }
  claim if old @is_open and is_current_trial {
    @is_open == not (is_success and old @trials_succeeded + 1 == trial_calls)
  }

  // A failure that leaves it open starts a whole rest, and the trials over again.
  claim if @is_open and not is_success and (not old @is_open or is_current_trial) {
    @rests_until == now + rest_ms and @trials_sent == 0 and @trials_succeeded == 0
  }

  // Each good trial counts once, and a breaker that closes forgets its earlier failures.
  claim if old @is_open and is_current_trial and is_success {
    if @is_open {
      identical(self, Breaker { ..old self, trials_succeeded: @trials_succeeded })
        and @trials_succeeded == old @trials_succeeded + 1
    } else {
      @heard.is_empty()
    }
  }

  // It gets a fresh set of trials only with a whole rest before them.
  claim if @is_open and (not old @is_open or @trials_sent != old @trials_sent) {
    not is_success and @rests_until == now + rest_ms
  }

  // Opening, closing and resting again each put all of the earlier passes out of date.
  claim @round >= old @round
  claim if @is_open != old @is_open or @trials_sent != old @trials_sent { @round > old @round }
  claim if not old @is_open and not @is_open { @round == old @round }
  claim @is_enabled == old @is_enabled

  if not @is_enabled or pass.round != @round or pass.is_trial != @is_open { return }
  if not @is_open {
    @heard = proof_only(@heard + [is_success])
    @latest.push(is_success)
    if @latest.size > calls_watched { @latest.remove(0) }
    if not is_success and @latest.count(ok => not ok) >= failures_to_open {
      self = resting(now + rest_ms, @round + 1)
    }
  } else if is_success {
    @trials_succeeded += 1
    if @trials_succeeded == trial_calls { @close() }
  } else {
    self = resting(now + rest_ms, @round + 1)
  }
}

// A breaker that's switched off stays closed, and forgets what it had seen.
pub fn Breaker.set_enabled(edit self, is_enabled: Bool) {
  claim @is_enabled == is_enabled
  claim if is_enabled == old @is_enabled { identical(self, old self) } else { @round > old @round }
  claim if is_enabled != old @is_enabled { @heard.is_empty() }

  if is_enabled != @is_enabled { self = Breaker { is_enabled, round: @round + 1 } }
}

fn resting(rests_until: Int, round: Int) -> Breaker {
  Breaker { is_enabled: true, is_open: true, rests_until, round }
}

fn Breaker.close(edit self) { self = Breaker { is_enabled: true, round: @round + 1 } }
