// Checks every call of a random session, and recounts the measurements from the trees of calls.
import random
import ../budget { Share }
import ../helpers { call_at, callers_named, recount, run, tightly_tuned_shop }
import ../request { Call, Request, root }
import ../settings { Policy }
import ../shop { Service }
import ../world { World, run_second }

// The last moment at which a trial was waiting on this call, or 0 if none ever was.
fn on_trial_until(call: Call, tree: Request) -> Int {
  ended_at = call.ending?.at else Int.max_value()
  if call.is_trial() { return ended_at }
  parent = call.parent else return 0
  min(ended_at, on_trial_until(tree.calls[parent], tree))
}

// What has to be true of any call, in a shop whose policies never change.
fn audit_call(call: Call, tree: Request, policy: Policy) {
  children = call.children.map(index => tree.calls[index])
  expect call.attempt <= policy.retries + 1
  if call.is_retry_refused {
    expect policy.budget is not none and call.attempt <= policy.retries
    expect call.ending?.origin is not none
  }

  for i, child in children {
    if child.is_retry_refused { expect children.get(i + 1)?.service != child.service }
  }

  if policy.drops_abandoned and call.abandoned_at is some(abandoned_at) {
    wanted_until = max(abandoned_at, on_trial_until(call, tree))
    expect (call.work?.started_at else 0) <= wanted_until
    expect children.all(child => child.sent_at <= wanted_until)
  }

  if call.has_given_way {
    expect tree.journey != :buy and call.work is none and call.finished_at is not none
    expect call.ending?.verdict is some(:gave_way | :timed_out)
  }

  ending = call.ending else return
  expect (ending.origin is none) == (ending.verdict is :succeeded | :dropped)
  if ending.origin is some(origin) { expect shop.route(call.service, origin.place()) is not none }
  match ending.verdict {
    :timed_out => {
      expect ending.at - call.sent_at
        == (if call.parent is none { 3000 } else { policy.timeout_ms })
    }
    :blocked | :rejected => expect call.work is none and call.finished_at == call.sent_at
    :gave_way => expect call.has_given_way and call.finished_at == ending.at
    :failed => if children.last() is some(last) { expect ending.origin == last.ending?.origin }
    :dropped => expect call.abandoned_at is not none and not call.is_trial()
    :succeeded => for link in shop.steps(call.service, tree.journey) {
      last_try = children.last_where(child => child.service == link.callee)
      expect link.callee == :suggestions or last_try?.ending?.verdict == :succeeded
    }
  }
}

// An open breaker waits only for trials that are really still running.
fn audit_breaker(world: World, service: Service, trials: [Call]) {
  breaker = world.station(service).breaker
  if not breaker.is_open { return }
  since_rest =
    trials.filter(call => call.service == service and call.sent_at >= breaker.rests_until)
  running = since_rest.count(call => call.ending is none)
  expect breaker.trials_sent - breaker.trials_succeeded == running
}

fn audit_checkouts(world: World, since: Int) {
  var ended = 0, served = 0
  for _, tree in world.requests {
    if tree.journey == :buy and tree.calls[root].ending is some(ending) and ending.at > since {
      ended += 1
      if ending.verdict == :succeeded { served += 1 }
    }
  }

  expect world.history.current.checkouts_ended == ended
  expect world.history.current.checkouts_served == served
}

// Audits the second that's just ending.
fn audit_second(world: World) {
  (since, now) = (world.now() - 1000, world.now())
  var calls = List<Call>()
  for _, tree in world.requests {
    // A tree that was settled before this second has been audited already.
    if tree.calls.all(call => (call.finished_at else now) <= since) { continue }
    for call in tree.calls {
      audit_call(call, tree, world.settings.policy(call.service))
      calls.push(call)
    }
  }

  audit_checkouts(world, since)
  trials = calls.filter(call => call.is_trial())
  for service in Service.all {
    audit_breaker(world, service, trials)
    held = world.station(service).queued() + world.station(service).serving
    expect world.station(service).retries_held
      == held.count(id => call_at(world, id).provoked_by is not none)
    expect world.history.current.counts(service) == recount(calls, service, since, now)
  }
}

fn run_audited(edit world: World, seconds: Int) {
  for _ in 0..seconds { run_second(edit world, audit_second) }
}

test "a tightly tuned shop keeps its rules through a fault and a repair, and then empties" {
  set_time_limit(120s)

  // With the last seed, Payments was once blamed for good.
  seed = each(each(0..24), 2540)
  var rng = random.new(seed)
  var world = tightly_tuned_shop(seed, edit rng)
  if each(false, true) {
    world.apply(:policy(:everywhere, :budget(Share(10 + seed % 10 * 10))))
  }

  world.apply(:checkouts_first(each(false, true)))
  broken = Service.all[seed % 12]
  world.apply(if rng.chance(0.7) { :slowdown(broken, 15) } else { :errors(broken, 70) })
  run_audited(edit world, 6)
  expect callers_named(world.history.window()).all(named => named == broken)

  _ = run(edit world, [:slowdown(broken, 1), :errors(broken, 0)], 0)
  run_audited(edit world, 20)
  expect callers_named(world.history.window()).is_empty()

  _ = run(edit world, [:traffic(0), :policy(:everywhere, :retries(0))], 15)
  expect world.requests.all((_, tree) => tree.is_settled())
  expect Service.all
    .map(service => world.station(service))
    .all(station => station.serving.is_empty() and station.queue.is_empty())
}
