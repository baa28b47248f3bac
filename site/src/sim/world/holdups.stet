// The blame for a queue: what holds up a service's workers, and so the calls that wait for them.
part of world

// Working out what holds up a service reads the tree under each worker, so the answer is reused.
const holdup_lifetime_ms = 50

data Holdup { delay: Origin?, found_at: Int }

// What holds up a queue can change while a call waits in it.
fn World.review_queues(edit self) {
  if @now() % holdup_lifetime_ms != 0 { return }
  for service in Service.all {
    if not @station(service).queue.is_empty() { @note_holdup(service, @station(service).queued()) }
  }
}

// The calls that may have to wait because this one came. If it goes first, it can take the worker
// that an earlier one was about to get.
fn World.newly_waiting(self, id: CallId) -> List<CallId> {
  if not (@settings.puts_checkouts_first and @requests[id.request].is_checkout()) { return [id] }
  @station(@call(id).service).queued().filter(waiting => @call(waiting).queued_behind is none)
}

fn World.note_holdup(edit self, service: Service, waiting: [CallId]) {
  holdup = @holdup(service)
  for id in waiting {
    if @call(id).service != service { panic("a station queues only its own service's calls") }
    @requests[id.request].queue_behind(id.index, holdup)
  }
}

// What's keeping a service's workers busy. A full queue is only the service's own fault, or a retry
// storm's, if they aren't stuck on something that it calls.
fn World.holdup(edit self, service: Service) -> Origin {
  claim result.may_hold_up(service)

  // There's no storm at a service within three seconds of its own faulty work, whatever is cached.
  claim if (old self).was_faulty_in_last_three_seconds(service) { result != :storm(service) }

  // The answer is its main delay, found now or very lately, or else what's overloading it just now.
  spec overload = (old self).overload(service)
  claim if shop.callees(service).is_empty() {
    result == overload
  } else {
    ((old @holdups).get(service) is some(cached)
        and result == (cached.delay else overload)
        and @now() - cached.found_at < holdup_lifetime_ms)
      or result == ((old self).main_delay(service) else overload)
  }

  own = @overload(service)
  if shop.callees(service).is_empty() { return own }
  if @holdups.get(service) is some(known) and @now() - known.found_at < holdup_lifetime_ms {
    return known.delay else own
  }

  delay = @main_delay(service)
  @holdups[service] = Holdup { delay, found_at: @now() }
  delay else own
}

// The rule's own three seconds, kept apart from the station's constant that the claim checks.
spec fn World.was_faulty_in_last_three_seconds(self, service: Service) -> Bool {
  @station(service).faulty_until is some(until) and @now() - until < 3000
}

// Whose queue it is when the workers aren't stuck on anything.
fn World.overload(self, service: Service) -> Origin {
  if @station(service).is_swamped_by_retries(@now()) { :storm(service) } else { :service(service) }
}

// What a service's workers have lost the most time to, if they've lost any.
fn World.main_delay(self, service: Service) -> Origin? {
  // That's the service itself only if one of the calls that it's serving now was slowed down.
  claim if result is some(origin) { @may_be_held_up_by(service, origin) }

  var lost = Tally()
  for id in @station(service).serving {
    invariant every origin: Origin {
      if lost.blames(origin) { @may_be_held_up_by(service, origin) }
    }

    if @call(id).service != service { panic("a station serves only its own service's calls") }
    @requests[id.request].add_time_lost_by_worker(id.index, @now(), edit lost)

    // Even ordinary work is owed to trouble further down if it's a retry, or part of a backlog.
    // Blame for any other trouble isn't handed on, since it would come back with the next retry,
    // and go round for as long as the storm lasted.
    for inherited in [@call(id).provoked_by, @call(id).queued_behind] {
      if inherited is some(origin) and shop.depends_on(service, origin.place()) {
        // It counts once, and only as far as it has got, so that it can't outweigh a slowdown.
        lost.add(origin, @call(id).ordinary_work_ms(@now()))
        break
      }
    }
  }

  lost.leader()
}

spec fn World.may_be_held_up_by(self, service: Service, origin: Origin) -> Bool {
  origin.is_below(service)
    or (origin is :slowness(slow)
      and slow.service == service
      and any id in @station(service).serving { @find_call(id) is some(call) and call.is_slowed() })
}
