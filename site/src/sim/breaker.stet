// A circuit breaker. It keeps the rule that an open breaker passes only its trial calls.
//
// It opens when half of the latest calls have failed. Then it rests, passing nothing, and after
// that it passes a few trial calls. It closes if they all succeed, and rests again if one fails.

pub const calls_watched = 20
pub const failures_to_open = 10
pub const trial_calls = 3

// Permission for one call. A breaker begins a new round each time that it opens or closes, and
// ignores answers from earlier rounds, so a slow old call can't be mistaken for a trial.
pub type Pass { pub readonly is_trial: Bool, round: Int }

pub type Breaker {
  pub readonly is_enabled: Bool = false,
  pub readonly is_open: Bool = false,
  pub readonly rests_until: Int = 0,
  pub readonly trials_sent: Int = 0,
  pub readonly trials_succeeded: Int = 0,
  round: Int = 0,
  // Whether each of this round's latest calls succeeded, oldest first.
  latest: List<Bool> = [],
}
  claim 0 <= @trials_sent <= trial_calls
  claim if @is_open { @is_enabled }

pub fn Breaker.new() -> Breaker { Breaker {} }

// Asks to make a call. Returns none if the breaker stops it.
pub fn Breaker.admit(edit self, now: Int) -> Pass? {
  spec has_trial_left = now >= old @rests_until and old @trials_sent < trial_calls
  claim (result is not none) == (not old @is_open or has_trial_left)
  claim if result is some(pass) { pass.is_trial == old @is_open and pass.round == @round }
  claim @trials_sent == old @trials_sent + (if @is_open and result is not none { 1 } else { 0 })
  claim identical(self, Breaker { ..old self, trials_sent: @trials_sent })

  if @is_open {
    if now < @rests_until or @trials_sent == trial_calls { return none }
    @trials_sent += 1
  }

  Pass { is_trial: @is_open, round: @round }
}

// Tells the breaker how a call that it passed turned out.
pub fn Breaker.record(edit self, pass: Pass, is_success: Bool, now: Int, rest_ms: Int) {
  spec is_current_trial = pass.is_trial and pass.round == old @round

  // Nothing but the answer to one of its own trials moves an open breaker.
  claim if old @is_open and not is_current_trial { identical(self, old self) }
  claim if old @is_open and is_current_trial {
    @is_open == not (is_success and old @trials_succeeded + 1 == trial_calls)
  }

  // It gets a fresh set of trials only with a whole rest before them.
  claim if @is_open and (not old @is_open or @trials_sent != old @trials_sent) {
    not is_success and @rests_until == now + rest_ms
  }

  // Opening, closing and resting again each put all of the earlier passes out of date.
  claim @round >= old @round
  claim if @is_open != old @is_open or @trials_sent != old @trials_sent { @round > old @round }

  if not @is_enabled or pass.round != @round or pass.is_trial != @is_open { return }
  if not @is_open {
    @latest.push(is_success)
    if @latest.size > calls_watched { @latest.remove(0) }
    if not is_success and @latest.count(ok => not ok) >= failures_to_open { @open(now + rest_ms) }
  } else if is_success {
    @trials_succeeded += 1
    if @trials_succeeded == trial_calls { @close() }
  } else {
    @open(now + rest_ms)
  }
}

// A breaker that's switched off stays closed, and forgets what it had seen.
pub fn Breaker.set_enabled(edit self, is_enabled: Bool) {
  claim @is_enabled == is_enabled
  claim if is_enabled == old @is_enabled { identical(self, old self) } else { @round > old @round }

  if is_enabled != @is_enabled { self = Breaker { is_enabled, round: @round + 1 } }
}

fn Breaker.open(edit self, rests_until: Int) {
  self = Breaker { is_enabled: true, is_open: true, rests_until, round: @round + 1 }
}

fn Breaker.close(edit self) { self = Breaker { is_enabled: true, round: @round + 1 } }
