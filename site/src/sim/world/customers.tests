import ../helpers { Session, quiet_shop, run, verdicts }

test "on a good day nothing fails, nothing is retried and nothing is wasted" {
  var world = World(1)
  total = run(edit world, [], 30).total()
  expect 1170 <= world.ledger.started <= 1230
  expect world.ledger.failures == 0 and world.ledger.timeouts == 0
  expect total.retries == 0 and total.wasted_ms == 0
}

test "the storefront carries on without suggestions" {
  var world = quiet_shop([:errors(:suggestions, 100)])
  _ = send_in(edit world, :browse)
  world.advance(500)
  expect verdicts(world.requests[1].calls)
    == [:succeeded, :succeeded, :failed, :succeeded, :succeeded]
}

// `outcomes` has the first outcome that each request was seen with.
fn audit_outcomes(world: World, edit outcomes: Map<Int, Outcome>) {
  for id, seen in world.requests {
    expected: Outcome? = match seen.calls[root].ending?.verdict {
      none => none
      some(:succeeded) => :success
      some(:timed_out) => :timeout
      else => :failure
    }

    expect seen.outcome == expected and world.ledger.waiting.has(id) == (expected is none)
    if expected is some(outcome) { expect outcomes.get_or_insert(id, outcome) == outcome }
  }
}

test "every request ends once, with the outcome of its own call" (
  session: Session,
  starts_in_storm: Bool,
  checkouts_first: Bool,
) {
  set_time_limit(120s)
  var world = World(2), outcomes = Map<Int, Outcome>()
  if starts_in_storm { world.apply(:slowdown(:product_db, 8)) }
  world.apply(:checkouts_first(checkouts_first))
  for (change, pause) in session + [(:traffic(0), 3)] {
    world.apply(change)
    for _ in 0..pause {
      run_second(edit world, seen => audit_outcomes(seen, edit outcomes))
    }
  }

  charted = Outcome.all.map(outcome => world.history.past.sum(second => second.ended_as(outcome)))
  expect charted == [world.ledger.successes, world.ledger.failures, world.ledger.timeouts]
  expect charted.sum() == world.ledger.started
}

test "the list has the latest 500 failures and timeouts and 50 successes, and no more are kept" {
  var world = World(1), ended = List<(Int, Outcome)>()
  world.apply(:traffic(100))
  for ms in 0..12_000 {
    if ms == 2000 { world.apply(:slowdown(:product_db, 5)) }

    // The next customer may come and be turned away within this millisecond.
    unended = world.ledger.waiting.keys() + [world.ledger.started + 1]
    world.advance(1)
    for id in unended {
      if world.requests.get(id)?.outcome is some(outcome) { ended.push((world.now(), outcome)) }
    }
  }

  failed = ended.filter(end => end.1 != :success).reversed()
  succeeded = ended.filter(end => end.1 == :success).reversed()
  rows = world.list_ended()
  listed = rows.map(row => (world.requests[row.id].calls[root].ending?.at else 0, row.outcome))
  expect Outcome.all.all(outcome => rows.any(row => row.outcome == outcome))
  expect Set.of(rows.map(row => row.id)).size == 550

  // Those that ended in the same millisecond can come in either order.
  expected = failed[..500] + succeeded[..50]
  expect listed.map(end => end.0) == expected.map(end => end.0)
  expect Set.of(listed) == Set.of(expected)
  expect world.requests.all((id, tree) => rows.any(row => row.id == id) or not tree.is_settled())
}
