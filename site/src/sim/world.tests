import ./budget { Share }
import ./helpers {
  Session, add_to_cart, before_forgetting_ms, call_at, callers_named, quiet_shop, random_change,
  recount, run, shop_with_failing_sessions, tightly_tuned_shop, verdicts,
}

// Runs a whole second, and shows `look` the shop just before it forgets its settled requests.
pub fn run_second(edit world: World, look: fn(World)) {
  require world.now() % 1000 == 0

  for _ in 0..1000 { world.tick() }
  look(world)
  world.end_second()
}

// Sends customers in at the same moment, and returns the number of the last.
pub fn send_in(edit world: World, journey: Journey, count: Int = 1) -> Int {
  for _ in 0..count { world.start_request(journey) }
  world.ledger.started
}

// Fills the workers and the queue with calls that never finish, but for any spare places. They're a
// checkout's, so that they never give way either.
pub fn jam(edit world: World, service: Service, spare: Int = 0) {
  id = world.ledger.start()
  world.requests[id] = Request(id, :buy, 0)
  index = world.requests[id].add_call(root, service, 0)
  edit station = world.stations[Int(service)]
  arrival = Arrival { id: CallId { request: id, index }, is_retry: false, is_checkout: true }
  for _ in spare..service.workers + service.queue_limit {
    expect station.receive(arrival, 0, false) is :accepted(_, none)
    _ = station.start_next(false)
  }
}

// Puts calls in the sessions' queue, each for a request of its own, and doesn't move the clock.
pub fn queue_at_sessions(edit world: World, first_tries: Int, retries: Int) {
  for i in 0..first_tries + retries {
    id = world.ledger.start()
    var tree = Request(id, :add_to_cart, world.now())
    cart = tree.add_call(root, :cart, world.now())
    var index = tree.add_call(cart, :sessions, world.now())
    if i >= first_tries {
      tree.end(index, Ending { verdict: :timed_out, at: world.now(), origin: :timeout(:sessions) })
      index = tree.add_call(cart, :sessions, world.now())
    }

    world.requests[id] = tree
    world.send(CallId { request: id, index })
  }
}

// Gives a service a 10% budget that has only this many retries left.
pub fn leave_retries(edit world: World, service: Service, left: Int) {
  world.apply(:policy(:only(service), :budget(10)))
  for _ in left..10 { expect world.stations[Int(service)].budget.pay_for_retry() }
}

// Opens a breaker that's switched on, with no rest, so that the next call is a trial.
pub fn trip_breaker(edit world: World, service: Service) {
  edit breaker = world.stations[Int(service)].breaker
  while not breaker.is_open {
    pass = breaker.admit(0) else panic("it's closed")
    breaker.record(pass, false, 0, 0)
  }
}

// Marks a request's calls as abandoned, without waiting for its customer to give up.
pub fn abandon_request(edit world: World, id: Int) { world.requests[id].abandon(root, world.now()) }

pub fn holdup_at(edit world: World, service: Service) -> Origin { world.holdup(service) }

test "on a good day nothing fails, nothing is retried and nothing is wasted" {
  var world = World(1)
  total = run(edit world, [], 30).total()
  expect 1170 <= world.ledger.started <= 1230
  expect world.ledger.failures == 0 and world.ledger.timeouts == 0
  expect total.retries == 0 and total.wasted_ms == 0
}

test "three layers that each try three times call a broken database 27 times" {
  var world = World(1)
  _ = run(edit world, [:traffic(5), :errors(:product_db, 100)], 5)
  _ = run(edit world, [:traffic(0)], 30)
  first_tries = world.history.past.sum(second => second.counts(:product_db).first_tries)
  expect first_tries > 0
  expect world.history.past.sum(second => second.counts(:product_db).calls()) == 27 * first_tries
}

test "backoff doubles the pause before each retry" (seed: Int) {
  var rng = random.new(seed)
  expect pause_ms(Policy {}, 3, edit rng) == 50
  expect 100 <= pause_ms(Policy { backs_off: true }, 1, edit rng) <= 300
  expect 400 <= pause_ms(Policy { backs_off: true }, 3, edit rng) <= 1200
}

// `outcomes` has the first outcome that each request was seen with.
fn audit_outcomes(world: World, edit outcomes: Map<Int, Outcome>) {
  for id, seen in world.requests {
    expected: Outcome? = match seen.calls[root].ending?.verdict {
      none => none
      some(:succeeded) => :success
      some(:timed_out) => :timeout
      else => :failure
    }

    expect seen.outcome == expected and world.ledger.waiting.has(id) == (expected is none)
    if expected is some(outcome) { expect outcomes.get_or_insert(id, outcome) == outcome }
  }
}

test "every request ends once, with the outcome of its own call" (
  session: Session,
  starts_in_storm: Bool,
  checkouts_first: Bool,
) {
  set_time_limit(120s)
  var world = World(2), outcomes = Map<Int, Outcome>()
  if starts_in_storm { world.apply(:slowdown(:product_db, 8)) }
  world.apply(:checkouts_first(checkouts_first))
  for (change, pause) in session + [(:traffic(0), 3)] {
    world.apply(change)
    for _ in 0..pause {
      run_second(edit world, seen => audit_outcomes(seen, edit outcomes))
    }
  }

  charted = Outcome.all.map(outcome => world.history.past.sum(second => second.ended_as(outcome)))
  expect charted == [world.ledger.successes, world.ledger.failures, world.ledger.timeouts]
  expect charted.sum() == world.ledger.started
}

test "the list has the latest 500 failures and timeouts and 50 successes, and no more are kept" {
  var world = World(1), ended = List<(Int, Outcome)>()
  world.apply(:traffic(100))
  for ms in 0..12_000 {
    if ms == 2000 { world.apply(:slowdown(:product_db, 5)) }

    // The next customer may come and be turned away within this millisecond.
    unended = world.ledger.waiting.keys() + [world.ledger.started + 1]
    world.advance(1)
    for id in unended {
      if world.requests.get(id)?.outcome is some(outcome) { ended.push((world.now(), outcome)) }
    }
  }

  failed = ended.filter(end => end.1 != :success).reversed()
  succeeded = ended.filter(end => end.1 == :success).reversed()
  rows = world.list_ended()
  listed = rows.map(row => (world.requests[row.id].calls[root].ending?.at else 0, row.outcome))
  expect Outcome.all.all(outcome => rows.any(row => row.outcome == outcome))
  expect Set.of(rows.map(row => row.id)).size == 550

  // Those that ended in the same millisecond can come in either order.
  expected = failed[..500] + succeeded[..50]
  expect listed.map(end => end.0) == expected.map(end => end.0)
  expect Set.of(listed) == Set.of(expected)
  expect world.requests.all((id, tree) => rows.any(row => row.id == id) or not tree.is_settled())
}

test "a long wait in a queue is blamed on what held up the workers for most of it" {
  set_time_limit(120s)
  faults: List<Change> = [
    :slowdown(:gateway, 20),
    :slowdown(:sessions, 20),
    :slowdown(:product_db, 13),
    :slowdown(:orders_db, 20),
  ]
  var world = World(1), looks = List<Origin?>(), checked = 0
  setup: List<Change> = [
    :traffic(100),
    :policy(:everywhere, :dropping(each(false, true))),
    faults[each(0..4)],
  ]
  _ = run(edit world, setup, 0)

  // The test takes its own look at the gateway's workers, every 10 ms.
  for step in 0..1500 {
    if step == 400 {
      world.apply(each(faults[2], Change.slowdown(:suggestions, 20)))
    }

    looks.push(world.main_delay(:gateway))
    world.advance(10)
    call = call_at(world, world.station(:gateway).queue.first()?.id else continue)
    during = looks[call.sent_at / 10..]
    if during.size >= 50 and during.count(look => look == looks[step]) * 4 > during.size * 3 {
      checked += 1
      expect call.queued_behind == looks[step]
    }
  }

  expect checked > 0
}

test "a call that's turned away is retried after 50 ms, or with backoff after longer each time" {
  var world = shop_with_failing_sessions(:rejected)
  for _ in 0..8 { _ = add_to_cart(edit world) }
  backs_off = each(false, true)
  world.apply(:policy(:only(:sessions), :rest(10)))
  world.apply(:policy(:only(:sessions), :retries(4)))
  world.apply(:policy(:only(:sessions), :backoff(backs_off)))
  _ = send_in(edit world, :add_to_cart)
  world.advance(5000)

  tries = world.requests[world.ledger.started].calls[2..]
  expect verdicts(tries) == [:rejected, :rejected, :blocked, :blocked, :blocked]
  for i, shortest in [100, 200, 400, 800] {
    pause = tries[i + 1].sent_at - tries[i].sent_at
    expect if backs_off { shortest <= pause <= 3 * shortest } else { pause == 50 }
  }
}

test "the storefront carries on without suggestions" {
  var world = quiet_shop([:errors(:suggestions, 100)])
  _ = send_in(edit world, :browse)
  world.advance(500)
  expect verdicts(world.requests[1].calls)
    == [:succeeded, :succeeded, :failed, :succeeded, :succeeded]
}

test "ordinary work in a backlog is blamed only on what the service depends on" {
  var world = quiet_shop([])
  _ = send_in(edit world, :add_to_cart)
  while world.station(:cart).serving.is_empty() { world.advance(1) }
  blamed = Service.all[each(0..12)]
  world.requests[1].queue_behind(1, :service(blamed))
  expect world.holdup(:cart) == :service(if blamed == :sessions { :sessions } else { :cart })
}

test "a retry's ordinary work is blamed on the callee that provoked it, in an answer kept for 50 ms" {
  var world = quiet_shop([:errors(:sessions, 100), :policy(:only(:cart), :retries(1))])
  _ = send_in(edit world, :add_to_cart)
  while world.requests[1].calls.size < 4 { world.advance(1) }
  expect world.holdup(:cart) == :service(:sessions)
  world.advance(50)
  expect world.holdup(:cart) == :service(:cart)
}

// The last moment at which a trial was waiting on this call, or 0 if none ever was.
fn on_trial_until(call: Call, tree: Request) -> Int {
  ended_at = call.ending?.at else Int.max_value()
  if call.is_trial() { return ended_at }
  parent = call.parent else return 0
  min(ended_at, on_trial_until(tree.calls[parent], tree))
}

// What has to be true of any call, in a shop whose policies never change.
fn audit_call(call: Call, tree: Request, policy: Policy) {
  children = call.children.map(index => tree.calls[index])
  expect call.attempt <= policy.retries + 1
  if call.is_retry_refused {
    expect policy.budget is not none and call.attempt <= policy.retries
    expect call.ending?.origin is not none
  }

  for i, child in children {
    if child.is_retry_refused { expect children.get(i + 1)?.service != child.service }
  }

  if policy.drops_abandoned and call.abandoned_at is some(abandoned_at) {
    wanted_until = max(abandoned_at, on_trial_until(call, tree))
    expect (call.work?.started_at else 0) <= wanted_until
    expect children.all(child => child.sent_at <= wanted_until)
  }

  if call.has_given_way {
    expect tree.journey != :buy and call.work is none and call.finished_at is not none
    expect call.ending?.verdict is some(:gave_way | :timed_out)
  }

  ending = call.ending else return
  expect (ending.origin is none) == (ending.verdict is :succeeded | :dropped)
  if ending.origin is some(origin) { expect shop.route(call.service, origin.place()) is not none }
  match ending.verdict {
    :timed_out => {
      expect ending.at - call.sent_at
        == (if call.parent is none { 3000 } else { policy.timeout_ms })
    }
    :blocked | :rejected => expect call.work is none and call.finished_at == call.sent_at
    :gave_way => expect call.has_given_way and call.finished_at == ending.at
    :failed => if children.last() is some(last) { expect ending.origin == last.ending?.origin }
    :dropped => expect call.abandoned_at is not none and not call.is_trial()
    :succeeded => for link in shop.steps(call.service, tree.journey) {
      last_try = children.last_where(child => child.service == link.callee)
      expect link.callee == :suggestions or last_try?.ending?.verdict == :succeeded
    }
  }
}

// An open breaker waits only for trials that are really still running.
fn audit_breaker(world: World, service: Service, trials: [Call]) {
  breaker = world.station(service).breaker
  if not breaker.is_open { return }
  since_rest =
    trials.filter(call => call.service == service and call.sent_at >= breaker.rests_until)
  running = since_rest.count(call => call.ending is none)
  expect breaker.trials_sent - breaker.trials_succeeded == running
}

fn audit_checkouts(world: World, since: Int) {
  var ended = 0, served = 0
  for _, tree in world.requests {
    if tree.journey == :buy and tree.calls[root].ending is some(ending) and ending.at > since {
      ended += 1
      if ending.verdict == :succeeded { served += 1 }
    }
  }

  expect world.history.current.checkouts_ended == ended
  expect world.history.current.checkouts_served == served
}

// Audits the second that's just ending.
fn audit_second(world: World) {
  (since, now) = (world.now() - 1000, world.now())
  var calls = List<Call>()
  for _, tree in world.requests {
    // A tree that was settled before this second has been audited already.
    if tree.calls.all(call => (call.finished_at else now) <= since) { continue }
    for call in tree.calls {
      audit_call(call, tree, world.settings.policy(call.service))
      calls.push(call)
    }
  }

  audit_checkouts(world, since)
  trials = calls.filter(call => call.is_trial())
  for service in Service.all {
    audit_breaker(world, service, trials)
    held = world.station(service).queued() + world.station(service).serving
    expect world.station(service).retries_held
      == held.count(id => call_at(world, id).provoked_by is not none)
    expect world.history.current.counts(service) == recount(calls, service, since, now)
  }
}

fn run_audited(edit world: World, seconds: Int) {
  for _ in 0..seconds { run_second(edit world, audit_second) }
}

test "a tightly tuned shop keeps its rules through a fault and a repair, and then empties" {
  set_time_limit(120s)

  // With the last seed, Payments was once blamed for good.
  seed = each(each(0..24), 2540)
  var rng = random.new(seed)
  var world = tightly_tuned_shop(seed, edit rng)
  if each(false, true) {
    world.apply(:policy(:everywhere, :budget(Share(10 + seed % 10 * 10))))
  }

  world.apply(:checkouts_first(each(false, true)))
  broken = Service.all[seed % 12]
  world.apply(if rng.chance(0.7) { :slowdown(broken, 15) } else { :errors(broken, 70) })
  run_audited(edit world, 6)
  expect callers_named(world.history.window()).all(named => named == broken)

  _ = run(edit world, [:slowdown(broken, 1), :errors(broken, 0)], 0)
  run_audited(edit world, 20)
  expect callers_named(world.history.window()).is_empty()

  _ = run(edit world, [:traffic(0), :policy(:everywhere, :retries(0))], 15)
  expect world.requests.all((_, tree) => tree.is_settled())
  expect Service.all
    .map(service => world.station(service))
    .all(station => station.serving.is_empty() and station.queue.is_empty())
}

// A plain session starts from the usual shop. A busy one starts from a tightly tuned shop, changes
// a budget each second too, and records each call's blame.
table Recording | seconds: Int {
  plain         | 40
  busy          | 30
}

fn origin_number(origin: Origin) -> Int {
  kind = match origin {
    :service(_) => 0
    :slowness(_) => 1
    :timeout(_) => 2
    :storm(_) => 3
  }

  kind * 12 + Int(origin.place())
}

fn facts_of(call: Call, recording: Recording) -> List<Int?> {
  var facts: List<Int?> = [
    Int(call.service),
    call.sent_at,
    call.work?.started_at,
    call.ending?.at,
    call.ending.map(ending => Int(ending.verdict)),
  ]
  if recording == :busy {
    facts.push(call.ending?.origin.map(origin => origin_number(origin)))
    facts.push(call.queued_behind.map(origin => origin_number(origin)))
  }

  facts + [call.finished_at]
}

// Sums up every call of a session, in each of its seconds, as one number.
fn fingerprint(recording: Recording, seed: Int) -> Int {
  var rng = random.new(seed), sum = 0
  var world = if recording == :busy { tightly_tuned_shop(seed, edit rng) } else { World(seed) }
  for _ in 0..recording.seconds {
    world.apply(random_change(Service.all[seed % 12], edit rng))
    if recording == :busy {
      share: Share? = if rng.chance(0.5) { Share(10 * rng.between(1, 10)) } else { none }
      world.apply(:policy(:only(Service.all[rng.below(12)]), :budget(share)))
    }

    // The numbers were recorded at this stop, and run_second looks a millisecond later.
    world.advance(before_forgetting_ms)
    for _, tree in world.requests {
      for call in tree.calls {
        for fact in facts_of(call, recording) { sum = (sum * 31 + (fact else -1) + 1) % 1_000_003 }
      }
    }

    world.advance(1)
  }

  sum
}

test "in twelve plain sessions, every call has the times and the verdict that were recorded" {
  set_time_limit(120s)
  recorded = [
    456674, 602798, 465345, 860707, 913660, 543285, 834943, 651783, 788412, 477866, 90899, 595015,
  ]
  seed = each(0..recorded.size)
  expect fingerprint(:plain, seed) == recorded[seed]
}

test "in twelve busy sessions with budgets, every call has the blame that was recorded too" {
  set_time_limit(120s)
  recorded = [
    195395, 258774, 868504, 500272, 980932, 736542, 22898, 790267, 572686, 492549, 289830, 91982,
  ]
  seed = each(0..recorded.size)
  expect fingerprint(:busy, seed) == recorded[seed]
}
