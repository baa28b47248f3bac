// The simulation, which moves every call along one millisecond at a time.
//
// A call is sent, waits in a queue, gets a worker, does its own work, makes the calls that it
// needs, and finishes. Meanwhile its caller may give up on it and send another, and unless the
// service drops abandoned calls, the first one carries on regardless. That's all that a storm
// needs.
//
// This file has the clock and a call's life. The parts in world/ have the rest, and the tests are
// there too, with a file for each subject.
import random { Rng }
import ./departures { Departure }
import ./diagnosis { Failure, Origin, Tally, Wait }
import ./history { History, Period }
import ./ledger { Ledger, Outcome }
import ./request { Call, Ending, Request, Summary, Verdict, Work, root }
import ./settings { Change, Policy, Settings }
import ./shop { Journey, Link, Service }
import ./station { Admission, Arrival, CallId, Station }
import ./archive { Archive }
import ./breaker { Breaker, Pass }
import ./budget { Budget }

part world/customers, world/holdups, world/retries

type Alarm = work_done | timeout | retry
data Timer { at: Int, alarm: Alarm, call: CallId }

pub type World {
  pub readonly settings: Settings = Settings(),
  pub readonly ledger: Ledger = Ledger(),
  pub readonly history: History = History(),
  pub readonly requests: Map<Int, Request> = Map(),
  pub readonly sent: List<Departure> = [],
  archive: Archive = Archive(),
  stations: List<Station> = Service.all.map(service => Station(service)),
  holdups: Map<Service, Holdup> = Map(),
  // Where each service's latest failure began. A call that its breaker stops is blamed on that too.
  latest_origins: Map<Service, Origin> = Map(),
  timers: Heap<Timer> = Heap(),
  // Each millisecond takes the traffic off this, and the next customer comes when it runs out.
  until_next_customer: Int = 1,
  rng: Rng,
}
  // A request's outcome is the one that it has in the ledger, and it has none only while it waits.
  claim every id, tree in @requests {
    tree.id == id and match tree.outcome {
      some(outcome) => @ledger.has_ended_as(id, outcome)
      none => @ledger.waiting.has(id)
    }
  }
  // The charts count each of the ledger's endings once, under the same outcome.
  claim every outcome: Outcome { @history.counted(outcome) == @ledger.total(outcome) }
  // What's remembered against a service's queue or breaker is never a caller's trouble.
  claim every service, known in @holdups {
    if known.delay is some(origin) {
      origin.culprit() == :service(service) or origin.is_below(service)
    }
  }
  claim every service, origin in @latest_origins {
    origin.place() == service or origin.is_below(service)
  }

pub fn World.new(seed: Int) -> World { World { rng: random.new(seed) } }

pub fn World.now(self) -> Int { @ledger.now }

pub fn World.station(self, service: Service) -> read Station { @stations[Int(service)] }

// How many of a service's workers are tied up by calls that nobody is waiting for.
pub fn World.abandoned_workers(self, service: Service) -> Int {
  @station(service).serving.count(id => @call(id).abandoned_at is not none)
}

fn World.call(self, id: CallId) -> read Call { @requests[id.request].calls[id.index] }

spec fn World.find_call(self, id: CallId) -> Call? {
  (try @requests.get(id.request)).calls.get(id.index)
}

spec fn World.is_fair(self, id: CallId, verdict: Verdict, origin: Origin?) -> Bool {
  if @find_call(id) is some(call) and origin is some(blamed) { call.may_blame(blamed, verdict) }
}

pub fn World.apply(edit self, change: Change) {
  @settings.apply(change)
  for service in Service.all {
    @stations[Int(service)].breaker.set_enabled(@settings.policy(service).has_breaker)
    @stations[Int(service)].budget.set_share(@settings.policy(service).budget)
  }
}

pub fn World.advance(edit self, ms: Int) {
  for _ in 0..ms {
    @tick()
    if @now() % 1000 == 0 { @end_second() }
  }
}

fn World.tick(edit self) {
  for id in @move_clock() { @time_out(CallId { request: id, index: root }) }
  @ring_alarms()
  @let_customer_in()
  for service in Service.all {
    while @give_worker(service) is some(id) { @start_work(id) }
  }

  @review_queues()
}

fn World.give_worker(edit self, service: Service) -> CallId? {
  claim before Station.start_next(_, checkouts_first) {
    checkouts_first == (old @settings).puts_checkouts_first
  }

  @stations[Int(service)].start_next(@settings.puts_checkouts_first)
}

fn World.end_second(edit self) {
  (now, kept) = (@now(), @archive.kept())
  @history.end_second()
  @sent.retain(departure => now - departure.at < departures.kept_ms)
  @requests.retain((id, tree) => kept.has(id) or not tree.is_settled())
}

fn is_sooner(a: Timer, b: Timer) -> Bool { a.at < b.at }

fn World.set_alarm(edit self, ms: Int, alarm: Alarm, call: CallId) {
  @timers.push(Timer { at: @now() + ms, alarm, call }, is_sooner)
}

fn World.ring_alarms(edit self) {
  while @timers.peek() is some(next) and next.at <= @now() {
    timer = @timers.pop(is_sooner) else panic("a timer was just seen")

    // A timeout that wasn't needed can outlive its request.
    if not @requests.has(timer.call.request) { continue }
    match timer.alarm {
      :work_done => @finish_work(timer.call)
      :timeout => @time_out(timer.call)
      :retry => @take_step(timer.call)
    }
  }
}

fn World.send(edit self, id: CallId) {
  service = @call(id).service
  has_to_wait = @station(service).is_busy()
  match @deliver(id) {
    :blocked => {
      @count_sent(id, none)
      prove @call(id).service == service
      @end(id, :blocked, @latest_origins[service])
    }
    :rejected(pass) => {
      @count_sent(id, pass)
      origin = @holdup(service)
      prove @call(id).service == service
      @end(id, :rejected, origin)
    }
    :accepted(pass, displaced) => {
      @count_sent(id, pass)
      if has_to_wait { @note_holdup(service, @newly_waiting(id)) }
      if id.index != root {
        @set_alarm(@settings.policy(service).timeout_ms, :timeout, id)
      }

      if displaced is some(other) { @give_way(other) }
    }
  }
}

fn World.deliver(edit self, id: CallId) -> Admission {
  // A station is told truly whether the call is a checkout's, and whether those come first.
  claim before Station.receive(_, told, _, checkouts_first) {
    told.id == id
      and told.is_checkout == ((old @requests).get(id.request)?.journey == :buy)
      and checkouts_first == (old @settings).puts_checkouts_first
  }

  (service, comes_from_retries) = (@call(id).service, @call(id).comes_from_retries())
  arrival = Arrival { id, comes_from_retries, is_checkout: @requests[id.request].is_checkout() }
  @stations[Int(service)].receive(arrival, @ledger.now, @settings.puts_checkouts_first)
}

// Fails a call that has lost its place in a queue, unless its caller has stopped waiting already.
fn World.give_way(edit self, id: CallId) {
  @requests[id.request].give_way(id.index, @ledger.now)
  if @call(id).ending is none { @end(id, :gave_way, @holdup(@call(id).service)) }
}

// Notes what the breaker said to a call, and counts it.
fn World.count_sent(edit self, id: CallId, pass: Pass?) {
  @requests[id.request].set_pass(id.index, pass)
  (callee, kind) = (@call(id).service, departures.kind_of(@call(id)))
  caller = @call(id).parent.map(index => @call(CallId { ..id, index }).service)
  @sent.push(Departure { caller, callee, at: @now(), kind })

  comes_from_retries = @call(id).comes_from_retries()
  edit counts = @history.current.counts(callee)
  if kind == :blocked {
    counts.blocked += 1
  } else if comes_from_retries {
    counts.retries += 1
  } else {
    counts.first_tries += 1
    @stations[Int(callee)].budget.add_first_try()
  }
}

// A breaker learns of a repair only from its trials, so they go on after their callers have left.
fn World.should_drop(self, id: CallId) -> Bool {
  call = @call(id)
  call.abandoned_at is not none
    and @settings.policy(call.service).drops_abandoned
    and not @requests[id.request].is_needed_for_trial(id.index)
}

fn World.start_work(edit self, id: CallId) {
  claim if not (old self).should_drop(id)
      and @find_call(id) is some(call)
      and call.work is some(work) {
    if call.is_slowed() {
      @station(call.service).is_faulty_until(work.started_at + work.ms)
    }
  }

  if @should_drop(id) { return @finish(id, :dropped, none) }
  service = @call(id).service
  usual_ms = @rng.between(service.work_ms / 2, service.work_ms * 3 / 2)
  ms = usual_ms * @settings.fault(service).slowdown
  @requests[id.request].start_work(id.index, Work { started_at: @ledger.now, ms, usual_ms })
  if ms != usual_ms { @stations[Int(service)].note_fault(@ledger.now + ms) }
  @set_alarm(ms, :work_done, id)
}

fn World.finish_work(edit self, id: CallId) {
  claim after Request.note_own_error(_, _) returned _ {
    Station.note_fault(until: (old self).now()) called
  }

  (service, is_wasted) = (@call(id).service, @call(id).is_wasted())
  work = @call(id).work else panic("work is finished only after it has started")
  is_error = @rng.below(100) < @settings.fault(service).error_percent
  if is_error {
    @requests[id.request].note_own_error(id.index)
    @stations[Int(service)].note_fault(@ledger.now)
  }

  edit counts = @history.current.counts(service)
  counts.jobs += 1
  counts.work_ms += work.ms
  counts.usual_ms += work.usual_ms
  if is_wasted { counts.wasted_ms += work.ms }
  if is_error { counts.errors += 1 }

  if is_error { @finish(id, :failed, :service(service)) } else { @take_step(id) }
}

fn World.current_step(self, id: CallId) -> Link? {
  shop.steps(@call(id).service, @requests[id.request].journey).get(@call(id).step)
}

// Makes the next call that this one needs, or finishes it if there are no more.
fn World.take_step(edit self, id: CallId) {
  link = @current_step(id) else return @finish(id, :succeeded, none)
  if @should_drop(id) { return @finish(id, :dropped, none) }
  index = @requests[id.request].add_call(id.index, link.callee, @ledger.now)
  @send(CallId { request: id.request, index })
}

// Frees the call's worker, and answers its caller if that's still listening.
fn World.finish(edit self, id: CallId, verdict: Verdict, origin: Origin?) {
  proved require @is_fair(id, verdict, origin)

  (service, comes_from_retries) = (@call(id).service, @call(id).comes_from_retries())
  @stations[Int(service)].release(id, comes_from_retries)
  @requests[id.request].finish(id.index, @ledger.now)
  if @call(id).ending is none { @end(id, verdict, origin) }
}

fn World.time_out(edit self, id: CallId) {
  if @call(id).ending is not none { return }
  origin = @requests[id.request].origin_of_timeout(id.index, @now())
  wait = Frozen.of(@requests[id.request].wait_for(id.index, @now()))
  @requests[id.request].abandon(id.index, @ledger.now)
  @end(id, :timed_out, origin, wait: wait)
}

// Tells a call's caller how it turned out.
fn World.end(edit self, id: CallId, verdict: Verdict, origin: Origin?, wait: Frozen<Wait>? = none) {
  proved require @is_fair(id, verdict, origin)
  claim any World.tell_breaker(_, told, news) returned _ { told == id and news.verdict == verdict }

  ending = Ending { verdict, at: @now(), origin }
  @requests[id.request].end(id.index, ending)
  @count_ending(id, ending, wait)
  @tell_breaker(id, ending)

  if @call(id).parent is some(index) {
    @resume(CallId { request: id.request, index }, ending, id.index)
  } else {
    @answer_customer(id.request, verdict == :succeeded)
  }
}

// Every failure that the diagnosis sees is added here.
fn World.count_ending(edit self, id: CallId, ending: Ending, wait: Frozen<Wait>?) {
  proved require @is_fair(id, ending.verdict, ending.origin)
  claim @history.current.failures
    == old @history.current.failures + match ending.origin {
      some(origin) => [
        Failure { service: @call(id).service, origin, verdict: ending.verdict, wait },
      ]
      none => []
    }

  service = @call(id).service
  if ending.verdict == :succeeded { @history.current.counts(service).succeeded += 1 }
  if ending.origin is some(origin) {
    @history.current.counts(service).failed += 1
    @history.current.failures.push(Failure { service, origin, verdict: ending.verdict, wait })
    @latest_origins[service] = origin
  }
}

fn World.tell_breaker(edit self, id: CallId, ending: Ending) {
  // A breaker would wait forever for a trial that was dropped.
  require not (@call(id).is_trial() and ending.verdict == :dropped)
  spec call = (old self).call(id)

  // The breaker hears once of each call that it passed, unless that's an ordinary one that was
  // dropped. It's told of a success only if there was one.
  claim Breaker.record.calls.size
    == (if call.pass is some(given) and (given.is_trial or ending.verdict != :dropped) {
      1
    } else {
      0
    })

  claim before Breaker.record(told, given, is_success, now, rest) {
    identical(told, (old self).station(call.service).breaker)
      and call.pass == given
      and is_success == (ending.verdict == :succeeded)
      and now == ending.at
      and rest == (old @settings).policy(call.service).rest_seconds * 1000
  }

  claim every Breaker.record(told, _, _, _, _) returned _ {
    identical(told, @station(call.service).breaker)
  }

  service = @call(id).service
  pass = @call(id).pass else return

  // A dropped call says nothing about the service.
  if ending.verdict == :dropped { return }
  rest_ms = @settings.policy(service).rest_seconds * 1000
  @stations[Int(service)].breaker.record(pass, ending.verdict == :succeeded, ending.at, rest_ms)
}

// Carries on with a call, now that `child`, its latest try at the current step, has ended.
fn World.resume(edit self, id: CallId, ending: Ending, child: Int) {
  // What a callee hands up is never blamed on its caller.
  proved require if @find_call(id) is some(caller) and ending.origin is some(origin) {
    origin.is_below(caller.service)
  }

  // No pause before a retry begins until that retry has been paid for.
  claim before World.set_alarm(_, _, alarm, _) {
    if alarm == :retry { last Budget.pay_for_retry(_) returned true }
  }

  link = @current_step(id) else panic("a call is waiting only during one of its steps")
  policy = @settings.policy(link.callee)
  if ending.verdict == :dropped { return @finish(id, :dropped, none) }

  if ending.verdict != :succeeded {
    tried = CallId { ..id, index: child }
    attempt = @call(tried).attempt
    if attempt <= policy.retries and @pay_for_retry(tried) {
      return @set_alarm(pause_ms(policy, attempt, edit @rng), :retry, id)
    }

    prove @is_fair(id, :failed, ending.origin)
    if not link.is_optional { return @finish(id, :failed, ending.origin) }
  }

  @requests[id.request].next_step(id.index)
  @take_step(id)
}
