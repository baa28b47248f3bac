// One running service: its breaker, the queue behind that, and its workers. The only way in is
// `receive`, so no call can get round the breaker.
import ./breaker { Breaker, Pass }
import ./budget { Budget }
import ./shop { Service }

// A queue is put down to retries only once the service's work has been sound for this long.
const sound_before_storm_ms = 3000

// `index` is the call's position among its request's calls.
pub data CallId { request: Int, index: Int }

// A call as its queue knows it. It's a checkout's if it's made for a "Check out" request.
pub data Arrival { id: CallId, comes_from_retries: Bool, is_checkout: Bool }

// `displaced` is the call that gave up its place, if one had to.
pub type Admission = blocked | rejected(Pass) | accepted(Pass, displaced: CallId?)

pub type Station {
  pub readonly service: Service,
  pub breaker: Breaker = Breaker(),
  pub budget: Budget = Budget(),
  // Oldest first, whoever is served first.
  pub readonly queue: List<Arrival> = [],
  pub readonly serving: List<CallId> = [],
  // How many of the calls in those two come from retries.
  pub readonly retries_held: Int = 0,
  // The end of its latest work that was slowed or went wrong. For slow work, that may be yet to
  // come.
  pub readonly faulty_until: Int? = none,
}
  claim @serving.size <= @service.workers
  claim @serving.size + @queue.size <= @service.workers + @service.queue_limit
  // There's only one way to get a worker.
  claim every pub method except [start_next] {
    every id in @serving { (old @serving).has(id) }
  }
  // A fault is never forgotten.
  claim every pub method {
    if old @faulty_until is some(earlier) { @faulty_until is some(until) and until >= earlier }
  }

pub spec fn Station.is_faulty_until(self, time: Int) -> Bool {
  @faulty_until is some(until) and until >= time
}

pub spec fn Station.is_full(self) -> Bool {
  @serving.size + @queue.size >= @service.workers + @service.queue_limit
}

pub fn Station.new(service: Service) -> Station { Station { service } }

pub fn Station.queued(self) -> List<CallId> { @queue.map(call => call.id) }

// Whether a call that came now would have to wait for a worker.
pub fn Station.is_busy(self) -> Bool { @serving.size + @queue.size >= @service.workers }

pub fn Station.receive(edit self, call: Arrival, now: Int, checkouts_first: Bool) -> Admission {
  // All that gets past an open breaker is one of its counted trials, after its rest.
  claim if old @breaker.is_open and result is :accepted(pass, _) | :rejected(pass) {
    pass.is_trial
      and now >= old @breaker.rests_until
      and @breaker.trials_sent == old @breaker.trials_sent + 1
  }

  claim if not old @breaker.is_open { result is not :blocked and identical(@breaker, old @breaker) }
  claim if now >= old @breaker.rests_until and old @breaker.trials_sent < breaker.trial_calls {
    result is not :blocked
  }

  // A call that gets in goes to the back, and nobody leaves but the one that's named, which is
  // the newest that isn't a checkout's.
  claim match result {
    :accepted(_, none) => @queue == old @queue + [call]
    :accepted(_, some(displaced)) => any at in 0..(old @queue).size {
      (old @queue)[at].id == displaced
        and @queue == (old @queue)[..at] + (old @queue)[at + 1..] + [call]
        and not (old @queue)[at].is_checkout
        and every newer in at + 1..(old @queue).size { (old @queue)[newer].is_checkout }
    }
    :blocked | :rejected(_) => @queue == old @queue
  }

  // A full queue turns a call away, unless it comes first and there's another to give way.
  spec takes_a_place = checkouts_first
    and call.is_checkout
    and any other in old @queue { not other.is_checkout }
  claim if result is not :blocked {
    (result is :rejected(_)) == ((old self).is_full() and not takes_a_place)
      and (result is :accepted(_, some(_))) == ((old self).is_full() and takes_a_place)
  }

  // No checkout ever loses its place, and nobody's work is interrupted.
  claim every waiting in old @queue {
    if waiting.is_checkout { @queue.has(waiting) }
  }

  claim @serving == old @serving

  pass = @breaker.admit(now) else return :blocked
  var displaced: CallId? = none
  if @serving.size + @queue.size == @service.workers + @service.queue_limit {
    if not (checkouts_first and call.is_checkout) { return :rejected(pass) }
    newest_other =
      @queue.find_last_where(other => not other.is_checkout) else return :rejected(pass)
    other = @queue.remove(newest_other)
    if other.comes_from_retries { @retries_held -= 1 }
    displaced = other.id
  }

  @queue.push(call)
  if call.comes_from_retries { @retries_held += 1 }
  :accepted(pass, displaced)
}

// Gives the oldest call in the queue to a worker, if one is free. If checkouts come first, that's
// the oldest of theirs, if there is one.
pub fn Station.start_next(edit self, checkouts_first: Bool) -> CallId? {
  spec waiting = old @queue
  spec working = old @serving
  spec is_checkouts_turn = checkouts_first and any call in waiting { call.is_checkout }

  // No worker stands idle while a call waits, whoever it's for.
  claim (result is none) == (waiting.is_empty() or working.size == @service.workers)
  claim match result {
    none => @queue == waiting and @serving == working
    some(id) => any at in 0..waiting.size {
      waiting[at].id == id
        and @queue == waiting[..at] + waiting[at + 1..]
        and @serving == working + [id]
        and if is_checkouts_turn {
          waiting[at].is_checkout and every older in 0..at { not waiting[older].is_checkout }
        } else {
          at == 0
        }
    }
  }

  if @queue.is_empty() or @serving.size == @service.workers { return none }
  checkout = if checkouts_first { @queue.find_where(call => call.is_checkout) } else { none }
  id = @queue.remove(checkout else 0).id
  @serving.push(id)
  id
}

pub fn Station.release(edit self, id: CallId, comes_from_retries: Bool) {
  @serving.swap_remove(@serving.find(id) else panic("only a call that has a worker can finish"))
  if comes_from_retries { @retries_held -= 1 }
}

pub fn Station.note_fault(edit self, until: Int) {
  claim @is_faulty_until(until)

  @faulty_until = max(until, @faulty_until else until)
}

pub fn Station.is_swamped_by_retries(self, now: Int) -> Bool {
  if @faulty_until is some(until) and now - until < sound_before_storm_ms { return false }
  @retries_held * 2 > @queue.size + @serving.size
}
