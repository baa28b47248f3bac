// A customer request, and the tree of calls that it spawns.
import ./breaker { Pass }
import ./diagnosis { Origin, Tally, Wait }
import ./ledger { Outcome }
import ./shop { Journey, Service }
import ./slowness { Slowness }

// The position of the customer's own call to the gateway.
pub const root = 0

// How a call turned out for its caller. A call is dropped when nobody is waiting for it any more,
// which isn't held against the service.
pub table Verdict | label: Str {
  succeeded       | "OK"
  failed          | "Error"
  timed_out       | "Timed out"
  rejected        | "Queue full"
  blocked         | "Breaker open"
  dropped         | "Dropped"
  gave_way        | "Gave way to a checkout"
}

// `origin` is none unless the call counts as a failure.
pub data Ending { verdict: Verdict, at: Int, origin: Origin? = none }

// A call's own work. It would have taken `usual_ms` if the service hadn't been slowed down.
pub data Work { started_at: Int, ms: Int, usual_ms: Int }

pub data Call {
  service: Service,
  sent_at: Int,
  parent: Int? = none,
  children: List<Int> = [],
  attempt: Int = 1,
  // If this is a retry, or is made for one, the origin of the failure that led to it.
  provoked_by: Origin? = none,
  // If it had to wait for a worker, how often each origin was found to be holding them up, and the
  // one that was found most often.
  holdups: Tally = Tally(),
  queued_behind: Origin? = none,
  pass: Pass? = none,
  work: Work? = none,
  // Whether that work ended in an error.
  has_own_error: Bool = false,
  // How many of the service's steps are behind it.
  step: Int = 0,
  // A call ends when its caller stops waiting, and finishes when the service lets go of it. After a
  // timeout, it can finish long after it has ended.
  ending: Ending? = none,
  finished_at: Int? = none,
  // When its caller, or one further up, gave up on it.
  abandoned_at: Int? = none,
  // Whether it would have been retried, but for its service's budget.
  is_retry_refused: Bool = false,
  // Whether it gave up its place in a queue. That's its verdict too, unless it had timed out.
  has_given_way: Bool = false,
}

// Whether it's a retry, or is made for one further up, in which case it may be a first attempt.
pub fn Call.comes_from_retries(self) -> Bool { @provoked_by is not none }

pub fn Call.is_trial(self) -> Bool { @pass?.is_trial else false }

// Whether its own work was still unfinished when it was abandoned.
pub fn Call.is_wasted(self) -> Bool {
  @work is some(work) and @abandoned_at is some(time) and time < work.started_at + work.ms
}

// How much of its own work so far isn't due to a slowdown. Work that has just begun counts as 1 ms.
pub fn Call.ordinary_work_ms(self, now: Int) -> Int {
  work = @work else panic("a call that has a worker has started its work")
  max(1, min(work.ms, now - work.started_at) * work.usual_ms / work.ms)
}

pub fn Call.is_slowed(self) -> Bool { @work is some(work) and work.ms != work.usual_ms }

// A failure may be blamed on the call's own service only for trouble of that service's own. So one
// that comes only from a callee is blamed further down. A call that's turned away has no callees.
pub spec fn Call.may_blame(self, origin: Origin, verdict: Verdict) -> Bool {
  has_own_trouble = match verdict {
    :failed => @has_own_error and origin is not :storm(_)
    :timed_out => @is_slowed() or @queued_behind == origin or origin is :timeout(_)
    :rejected | :gave_way | :blocked => true
    :succeeded | :dropped => false
  }

  origin.is_below(@service) or (origin.place() == @service and has_own_trouble)
}

pub type Request {
  pub readonly id: Int,
  pub readonly journey: Journey,
  pub readonly calls: List<Call>,
  pub outcome: Outcome? = none,
}
  // Calls only go down the shop.
  claim every call in @calls {
    every child in call.children {
      0 <= child < @calls.size and Int(call.service) < Int(@calls[child].service)
    }
  }
  claim every call in @calls {
    if call.parent is some(parent) {
      0 <= parent < @calls.size and Int(@calls[parent].service) < Int(call.service)
    }
  }
  // Blame only comes up it, so no service can be handed its own blame back by a callee.
  claim every call in @calls {
    if call.ending?.origin is some(origin) {
      origin.place() == call.service or origin.is_below(call.service)
    }
  }
  claim every call in @calls {
    if call.queued_behind is some(origin) {
      origin.place() == call.service or origin.is_below(call.service)
    }
  }
  claim every call in @calls {
    every origin: Origin {
      if call.holdups.blames(origin) {
        origin.place() == call.service or origin.is_below(call.service)
      }
    }
  }

pub fn Request.new(id: Int, journey: Journey, now: Int) -> Request {
  Request { id, journey, calls: [Call { service: :gateway, sent_at: now }] }
}

// An ended request's line in a list.
pub data Summary { id: Int, journey: Journey, outcome: Outcome, calls: Int }

pub fn Request.summary(self) -> Summary? {
  Summary { id: @id, journey: @journey, outcome: try @outcome, calls: @calls.size }
}

pub fn Request.is_checkout(self) -> Bool { @journey == :buy }

// Whether nothing more can happen to any of its calls.
pub fn Request.is_settled(self) -> Bool {
  @calls.all(call => call.ending is not none and call.finished_at is not none)
}

// Whether a breaker is waiting on this call, as a trial or through the calls above it.
pub fn Request.is_needed_for_trial(self, index: Int) -> Bool {
  call = @calls[index]
  if call.ending is not none { return false }
  call.is_trial() or (call.parent is some(parent) and @is_needed_for_trial(parent))
}

// Adds a call, and returns its position. A second call in a row to one service is a retry.
pub fn Request.add_call(edit self, parent: Int, service: Service, now: Int) -> Int {
  proved require if @calls.get(parent) is some(above) { Int(above.service) < Int(service) }

  caller = @calls[parent]
  var call = Call {
    service,
    sent_at: now,
    parent,
    provoked_by: caller.provoked_by,
    abandoned_at: caller.abandoned_at,
  }

  if caller.children.last() is some(previous) and @calls[previous].service == service {
    call.attempt = @calls[previous].attempt + 1
    call.provoked_by = @calls[previous].ending?.origin
  }

  index = @calls.size
  @calls.push(call)
  @calls[parent].children.push(index)
  index
}

pub fn Request.set_pass(edit self, index: Int, pass: Pass?) { @calls[index].pass = pass }

pub fn Request.queue_behind(edit self, index: Int, origin: Origin) {
  proved require if @calls.get(index) is some(call) { origin.may_hold_up(call.service) }

  edit call = @calls[index]
  call.holdups.add(origin, 1)
  call.queued_behind = call.holdups.leader()
}

pub fn Request.start_work(edit self, index: Int, work: Work) { @calls[index].work = work }

pub fn Request.note_own_error(edit self, index: Int) { @calls[index].has_own_error = true }

pub fn Request.refuse_retry(edit self, index: Int) { @calls[index].is_retry_refused = true }

pub fn Request.give_way(edit self, index: Int, now: Int) {
  @calls[index].has_given_way = true
  @finish(index, now)
}

pub fn Request.next_step(edit self, index: Int) { @calls[index].step += 1 }

pub fn Request.finish(edit self, index: Int, now: Int) { @calls[index].finished_at = now }

// This is the only way for a call to end, so every failure's origin has to be a fair one.
pub fn Request.end(edit self, index: Int, ending: Ending) {
  proved require if @calls.get(index) is some(call) and ending.origin is some(origin) {
    call.may_blame(origin, ending.verdict)
  }

  @calls[index].ending = ending
  if ending.verdict is :blocked | :rejected { @finish(index, ending.at) }
}

// Marks a call as abandoned, along with whatever is still running for it.
pub fn Request.abandon(edit self, index: Int, now: Int) {
  claim @id == old @id and @outcome == old @outcome and @calls.size == old @calls.size
  claim every i in 0..@calls.size {
    @calls[i] == Call { ..(old @calls)[i], abandoned_at: @calls[i].abandoned_at }
  }

  edit call = @calls[index]
  if call.finished_at is not none or call.abandoned_at is not none { return }
  call.abandoned_at = now
  if call.children.last() is some(child) { @abandon(child, now) }
}

// Blames a timeout on whatever lost the call the most time. No service is to blame if the timeout
// is too short for an average call on a good day, or if two thirds of it went on ordinary work.
pub fn Request.origin_of_timeout(self, index: Int, now: Int) -> Origin {
  claim @calls[index].may_blame(result, :timed_out)

  call = @calls[index]
  waited = now - call.sent_at
  if waited < shop.usual_total_ms(call.service, @journey) { return :timeout(call.service) }

  lost = @wait_for(index, now).lost
  if lost.total() * 3 > waited and lost.leader() is some(origin) { return origin }
  :timeout(call.service)
}

pub fn Request.wait_for(self, index: Int, now: Int) -> Wait {
  var lost = Tally()
  @add_lost_time(index, now, edit lost)
  Wait { ms: now - @calls[index].sent_at, lost }
}

// Whether a call's worker could have lost time to this origin.
pub spec fn Call.may_be_delayed_by(self, origin: Origin) -> Bool {
  origin.is_below(@service)
    or (origin is :slowness(slow) and slow.service == @service and @is_slowed())
}

fn Request.add_lost_time(self, index: Int, now: Int, edit lost: Tally) {
  claim every origin: Origin {
    if lost.blames(origin) and not (old lost).blames(origin) {
      @calls[index].may_be_delayed_by(origin) or @calls[index].queued_behind == origin
    }
  }

  call = @calls[index]
  if call.queued_behind is some(origin) {
    lost.add(origin, (call.work?.started_at else now) - call.sent_at)
  }

  @add_time_lost_by_worker(index, now, edit lost)
}

// Adds the time that a call has lost since it left the queue: to its own slowness, to calls of its
// own that failed, and within the others.
pub fn Request.add_time_lost_by_worker(self, index: Int, now: Int, edit lost: Tally) {
  claim every origin: Origin {
    if lost.blames(origin) and not (old lost).blames(origin) {
      @calls[index].may_be_delayed_by(origin)
    }
  }

  call = @calls[index]
  work = call.work else return
  if call.is_slowed() {
    worked = min(work.ms, now - work.started_at)
    lost.add(:slowness(Slowness(call)), worked * (work.ms - work.usual_ms) / work.ms)
  }

  for i, child in call.children {
    if @calls[child].ending?.origin is some(origin) {
      // The pause before a retry is lost too.
      next_began = if call.children.get(i + 1) is some(next) {
        @calls[next].sent_at
      } else {
        call.finished_at else now
      }

      lost.add(origin, next_began - @calls[child].sent_at)
    } else {
      @add_lost_time(child, now, edit lost)
    }
  }
}
