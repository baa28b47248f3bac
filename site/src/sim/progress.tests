import random { Rng }
import ./budget { Share }
import ./diagnosis
import ./helpers { random_change }
import ./history { Period }
import ./settings { RestSeconds, Slowdown }
import ./shop { Service }

fn health_of(world: World) -> Health {
  window = world.history.window()
  Health.of(window, diagnosis.causes(window.failures))
}

fn play(edit progress: Progress, edit world: World, seconds: Int) {
  for _ in 0..seconds {
    world.advance(1000 - world.now() % 1000)
    served = world.history.window().success_percent()
    progress.hear(:second_ended(served, health_of(world)), world.settings)
  }
}

// Any change that the page's locks allow just now.
fn allowed_change(progress: Progress, edit rng: Rng) -> Change {
  loop {
    change: Change = match rng.below(8) {
      0 => :policy(:everywhere, :budget(Share(10 * rng.between(1, 10))))
      1 => :policy(:only(Service.all[rng.below(12)]), :budget(10))
      2 => :policy(:everywhere, :rest(RestSeconds(rng.between(1, 10))))
      3 => :checkouts_first(rng.chance(0.5))
      else => random_change(Service.all[rng.below(12)], edit rng)
    }

    is_allowed = match change {
      :policy(_, :budget(_)) => true
      :policy(_, _) | :checkouts_first(_) => not progress.allows_only_budgets()
      else => not progress.is_trouble_locked()
    }

    if is_allowed { return change }
  }
}

// Makes up to eight changes, or none, and stops at any millisecond.
fn meddle(edit progress: Progress, edit world: World, edit rng: Rng) {
  for _ in 0..rng.below(9) {
    change = allowed_change(progress, edit rng)
    world.apply(change)
    progress.hear(:she_changed(change), world.settings)
    play(edit progress, edit world, rng.below(3))
  }

  play(edit progress, edit world, rng.below(10))
  world.advance(rng.below(1000))
}

// The first drill, at the step where the database has just been repaired.
fn play_to_the_repair(edit progress: Progress, edit world: World) {
  _ = progress.give_answer(edit world)
  play(edit progress, edit world, 8)
  progress.hear(:failure_opened(health_of(world)), world.settings)
  _ = progress.give_answer(edit world)
  expect progress.position == 3
}

test "whatever she has changed, the coach's last help solves the drill within a minute" {
  set_time_limit(120s)
  drill = each(Drill.all.filter(drill => drill != :free_play))
  var rng = random.new(each(0..12) * 10 + Int(drill))
  var progress = Progress(drill), world = opening_world(drill)
  if drill == :first_storm { play_to_the_repair(edit progress, edit world) }

  meddle(edit progress, edit world, edit rng)
  _ = progress.give_answer(edit world)

  // She may meddle with the answer too, and then ask again.
  if rng.chance(0.3) {
    meddle(edit progress, edit world, edit rng)
    _ = progress.give_answer(edit world)
  }

  for _ in 0..60 {
    if progress.step().goal is not none { play(edit progress, edit world, 1) }
  }

  expect progress.step().goal is none
}

test "no incident clears up by itself, and its answer solves it whenever that's given" {
  drill = each(
    Drill.flaky, Drill.hair_trigger, Drill.too_patient, Drill.lost_database, Drill.spend_wisely,
  )
  var progress = Progress(drill), world = opening_world(drill)
  play(edit progress, edit world, each(0, 7, 120))
  expect progress.is_trouble_locked()
  for change in progress.step().answer { world.apply(change) }
  play(edit progress, edit world, 25)
  expect progress.step().goal is none and not progress.is_trouble_locked()
}

// Presses the coach's button if it can be pressed, as someone would who only does as she's told.
fn follow_the_coach(edit progress: Progress, edit world: World) {
  if progress.step().move != :open_failure {
    _ = progress.give_answer(edit world)
  } else if health_of(world) == :outage {
    progress.hear(:failure_opened(health_of(world)), world.settings)
  }
}

test "whatever she changes at any step of the first drill, the coach's buttons lead to its end" {
  set_time_limit(120s)
  position = each(0..4)
  var rng = random.new(each(0..40) * 10 + position)
  var progress = Progress(:first_storm), world = opening_world(:first_storm)
  while progress.position < position {
    follow_the_coach(edit progress, edit world)
    play(edit progress, edit world, 2)
  }

  meddle(edit progress, edit world, edit rng)

  // That's 20 s to wait for an outage, 10 s to bring one, and a minute to end the storm.
  for _ in 0..90 {
    if progress.step().goal is none { break }
    follow_the_coach(edit progress, edit world)
    play(edit progress, edit world, 1)
  }

  expect progress.step().goal is none
}

test "the coach starts afresh once for her changes, and not for slowing and repairing as it asked" {
  var progress = Progress(:first_storm), world = opening_world(:first_storm)
  (change, is_her_own) = each((Change.slowdown(:product_db, 2), false), (Change.traffic(45), true))
  world.apply(change)
  progress.hear(:she_changed(change), world.settings)
  play_to_the_repair(edit progress, edit world)
  expect world.now() == 23_000
  expect progress.give_answer(edit world) == is_her_own
  expect not progress.give_answer(edit world)
  expect (progress.changes == :undone) == is_her_own and world.settings.traffic == 40

  // Either way, there's still a storm for the breakers to end.
  expect health_of(world) == :outage and progress.position == 3
  slow_database(edit progress, 2)
  expect progress.changes == :made
}

fn with_slowdown(slowdown: Slowdown) -> Settings {
  var settings = Settings()
  settings.apply(:slowdown(:product_db, slowdown))
  settings
}

fn slow_database(edit progress: Progress, slowdown: Slowdown) {
  progress.hear(:she_changed(:slowdown(:product_db, slowdown)), with_slowdown(slowdown))
}

// Ends some seconds, of which the coach is told only what the console says.
fn pass_seconds(edit progress: Progress, seconds: Int, health: Health, slowdown: Slowdown) {
  for _ in 0..seconds {
    progress.hear(:second_ended(none, health), with_slowdown(slowdown))
  }
}

// Ends some seconds, in each of which this share of the customers are served.
fn serve(edit progress: Progress, seconds: Int, percent: Int?) {
  for _ in 0..seconds { progress.hear(:second_ended(percent, :degraded), Settings()) }
}

test "one bad second, or one with no customers, starts the count again" {
  var progress = Progress(:flaky)
  serve(edit progress, 9, 95)
  serve(edit progress, 1, each(some(94), none))
  serve(edit progress, 9, 100)
  expect progress.position == 0 and progress.seconds_on_target == 9
  serve(edit progress, 1, 95)
  expect progress.position == 1
}

fn opened_while_serving(percent: Int) -> News {
  :failure_opened(Health.of(Period { outcomes: [percent, 100 - percent, 0] }, []))
}

test "the first storm waits for a real slowdown, a real outage and a full repair" {
  var progress = Progress(:first_storm)
  slow_database(edit progress, 3)
  expect progress.position == 0
  slow_database(edit progress, 4)
  expect progress.position == 1
  progress.hear(opened_while_serving(50), with_slowdown(4))
  expect progress.position == 1
  progress.hear(opened_while_serving(49), with_slowdown(4))
  expect progress.position == 2
  slow_database(edit progress, 2)
  expect progress.position == 2
  slow_database(edit progress, 1)
  expect progress.position == 3
}

test "the coach doesn't ask for a repair that she has made already" {
  var progress = Progress(:first_storm)
  slow_database(edit progress, 5)
  slow_database(edit progress, 1)
  progress.hear(:failure_opened(:outage), with_slowdown(1))
  expect progress.position == 3
}

test "only five good seconds in a row, without a real slowdown, call off the wait for an outage" {
  var progress = Progress(:first_storm)
  slow_database(edit progress, 5)
  slow_database(edit progress, 3)
  pass_seconds(edit progress, 4, :well, 3)
  if each(false, true) {
    pass_seconds(edit progress, 1, each(Health.all.filter(health => health != :well)), 3)
  } else {
    slow_database(edit progress, 4)
    slow_database(edit progress, 3)
  }

  for _ in 0..5 {
    expect progress.position == 1
    pass_seconds(edit progress, 1, :well, 3)
  }

  expect progress == Progress(:first_storm)
}

test "the coach offers an outage from the twentieth second in a row without one, until one comes" {
  var progress = Progress(:first_storm)
  said = each(Health.all.filter(health => health != :outage))
  slow_database(edit progress, 5)
  for waited in [19, 30] {
    for second in 0..waited {
      expect (progress.step() == drills.no_outage) == (second >= 20)
      pass_seconds(edit progress, 1, said, 5)
    }

    pass_seconds(edit progress, 1, :outage, 5)
  }

  expect progress.step() == drills.steps(:first_storm)[1]
}

test "the coach still goes back to its first step while it offers an outage" {
  var progress = Progress(:first_storm)
  slow_database(edit progress, 5)
  slow_database(edit progress, 1)
  pass_seconds(edit progress, 20, :idle, 1)
  pass_seconds(edit progress, 5, :well, 1)
  expect progress == Progress(:first_storm)
}

test "whatever she has changed, the offered outage comes within ten seconds, on the same clock" {
  set_time_limit(120s)
  var rng = random.new(each(0..40))
  var progress = Progress(:first_storm), world = opening_world(:first_storm)
  meddle(edit progress, edit world, edit rng)
  progress = Progress { ..progress, position: 1, seconds_without_outage: 20 }
  (pressed_at, usual) = (world.now(), opening_world(:first_storm).settings)
  _ = progress.give_answer(edit world)
  expect world.now() == pressed_at and progress.changes == :not_made

  play(edit progress, edit world, 10)
  expect health_of(world) == :outage and progress.step().button == "Open a failed request"
  expect world.settings.fault(:product_db).slowdown == 5
  world.apply(:slowdown(:product_db, 1))
  expect world.settings == usual
}

test "good seconds don't move any other step" {
  drill = each(Drill.all)
  position = each(0..drills.steps(drill).size)
  var progress = Progress { drill, position }

  // At this speed, the database counts as neither slowed nor repaired.
  pass_seconds(edit progress, 20, :well, 2)
  expect progress.position == (if drill == :first_storm and position == 1 { 0 } else { position })
}

test "in the sixth drill, 10% budgets end the storm but let the storefront's errors through" {
  var progress = Progress(:spend_wisely), world = opening_world(:spend_wisely)
  world.apply(:policy(:everywhere, :budget(10)))
  play(edit progress, edit world, 10)
  for _ in 0..60 {
    play(edit progress, edit world, 1)
    expect diagnosis.causes(world.history.window().failures) == [:service(:storefront)]
  }

  served = world.history.past.sum(second => second.ended_as(:success))
  expect 88 <= served * 100 / world.history.past.sum(second => second.outcomes.sum()) <= 92
  expect progress.allows_only_budgets()
}

expect Drill.all.filter(drill => Progress(drill).allows_only_budgets()) == [:spend_wisely]
