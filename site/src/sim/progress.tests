import random { Rng }
import ./budget { Share }
import ./diagnosis
import ./settings { RestSeconds }
import ./shop { Service }
import ./world { random_change }

// As on the page, any news is followed by the database's speed.
fn tell(edit progress: Progress, world: World, news: News) {
  progress.hear(news)
  progress.hear(:database_speed(world.settings.fault(:product_db).slowdown))
}

fn health_of(world: World) -> Health {
  window = world.history.window()
  Health.of(window, diagnosis.causes(window.failures))
}

fn play(edit progress: Progress, edit world: World, seconds: Int) {
  for _ in 0..seconds {
    world.advance(1000 - world.now() % 1000)
    tell(edit progress, world, :second_ended(world.history.window().success_percent()))
    tell(edit progress, world, :console_said(health_of(world)))
  }
}

fn press_button(edit progress: Progress, edit world: World) {
  _ = progress.give_answer(edit world)
  progress.hear(:database_speed(world.settings.fault(:product_db).slowdown))
}

// Any change that the page's locks allow just now.
fn allowed_change(progress: Progress, edit rng: Rng) -> Change {
  loop {
    change: Change = match rng.below(8) {
      0 => :policy(:everywhere, :budget(Share(10 * rng.between(1, 10))))
      1 => :policy(:only(Service.all[rng.below(12)]), :budget(10))
      2 => :policy(:everywhere, :rest(RestSeconds(rng.between(1, 10))))
      3 => :checkouts_first(rng.chance(0.5))
      else => random_change(Service.all[rng.below(12)], edit rng)
    }

    is_allowed = match change {
      :policy(_, :budget(_)) => true
      :policy(_, _) | :checkouts_first(_) => not progress.allows_only_budgets()
      else => not progress.is_trouble_locked()
    }

    if is_allowed { return change }
  }
}

// Makes up to eight changes, or none, and stops at any millisecond.
fn meddle(edit progress: Progress, edit world: World, edit rng: Rng) {
  for _ in 0..rng.below(9) {
    change = allowed_change(progress, edit rng)
    world.apply(change)
    tell(edit progress, world, :she_changed(change))
    play(edit progress, edit world, rng.below(3))
  }

  play(edit progress, edit world, rng.below(10))
  world.advance(rng.below(1000))
}

// The first drill, at the step where the database has just been repaired.
fn play_to_the_repair(edit progress: Progress, edit world: World) {
  press_button(edit progress, edit world)
  play(edit progress, edit world, 8)
  tell(edit progress, world, :failure_opened(world.history.window().success_percent()))
  press_button(edit progress, edit world)
  expect progress.position == 3
}

test "whatever she has changed, the coach's last help solves the drill within a minute" {
  set_time_limit(120s)
  drill = each(Drill.all.filter(drill => drill != :free_play))
  var rng = random.new(each(0..12) * 10 + Int(drill))
  var progress = Progress(drill), world = opening_world(drill)
  if drill == :first_storm { play_to_the_repair(edit progress, edit world) }

  meddle(edit progress, edit world, edit rng)
  press_button(edit progress, edit world)

  // She may meddle with the answer too, and then ask again.
  if rng.chance(0.3) {
    meddle(edit progress, edit world, edit rng)
    press_button(edit progress, edit world)
  }

  for _ in 0..60 {
    if progress.step().goal is not none { play(edit progress, edit world, 1) }
  }

  expect progress.step().goal is none
}

test "no incident clears up by itself, and its answer solves it whenever that's given" {
  drill = each(
    Drill.flaky, Drill.hair_trigger, Drill.too_patient, Drill.lost_database, Drill.spend_wisely,
  )
  var progress = Progress(drill), world = opening_world(drill)
  play(edit progress, edit world, each(0, 7, 120))
  expect progress.is_trouble_locked()
  for change in progress.step().answer { world.apply(change) }
  play(edit progress, edit world, 25)
  expect progress.step().goal is none and not progress.is_trouble_locked()
}

// Presses the coach's button if it can be pressed, as someone would who only does as she's told.
fn follow_the_coach(edit progress: Progress, edit world: World) {
  if not progress.step().answer.is_empty() {
    press_button(edit progress, edit world)
  } else if health_of(world) == :outage {
    tell(edit progress, world, :failure_opened(world.history.window().success_percent()))
  }
}

test "whatever she changes at any step of the first drill, the coach's buttons lead to its end" {
  set_time_limit(120s)
  position = each(0..4)
  var rng = random.new(each(0..40) * 10 + position)
  var progress = Progress(:first_storm), world = opening_world(:first_storm)
  while progress.position < position {
    follow_the_coach(edit progress, edit world)
    play(edit progress, edit world, 2)
  }

  meddle(edit progress, edit world, edit rng)

  // That's 20 s to wait for an outage, 10 s to bring one, and a minute to end the storm.
  for _ in 0..90 {
    if progress.step().goal is none { break }
    follow_the_coach(edit progress, edit world)
    play(edit progress, edit world, 1)
  }

  expect progress.step().goal is none
}

test "the coach starts afresh once for her changes, and not for slowing and repairing as it asked" {
  var progress = Progress(:first_storm), world = opening_world(:first_storm)
  (change, is_her_own) = each((Change.slowdown(:product_db, 2), false), (Change.traffic(45), true))
  world.apply(change)
  tell(edit progress, world, :she_changed(change))
  play_to_the_repair(edit progress, edit world)
  expect world.now() == 23_000
  expect progress.give_answer(edit world) == is_her_own
  expect not progress.give_answer(edit world)
  expect (progress.changes == :undone) == is_her_own and world.settings.traffic == 40

  // Either way, there's still a storm for the breakers to end.
  expect health_of(world) == :outage and progress.position == 3
  progress.hear(:she_changed(:slowdown(:product_db, 2)))
  expect progress.changes == :made
}

test "one bad second, or one with no customers, starts the count again" {
  var progress = Progress(:flaky)
  for _ in 0..9 { progress.hear(:second_ended(95)) }
  progress.hear(:second_ended(each(some(94), none)))
  for _ in 0..9 { progress.hear(:second_ended(100)) }
  expect progress.position == 0 and progress.streak == 9
  progress.hear(:second_ended(95))
  expect progress.position == 1
}

test "the first storm waits for a real slowdown, a real outage and a full repair" {
  var progress = Progress(:first_storm)
  misses: List<News> = [:database_speed(3), :failure_opened(50), :database_speed(2)]
  hits: List<News> = [:database_speed(4), :failure_opened(49), :database_speed(1)]
  for position, hit in hits {
    progress.hear(misses[position])
    expect progress.position == position
    progress.hear(hit)
    expect progress.position == position + 1
  }
}

test "only five good seconds in a row, without a real slowdown, call off the wait for an outage" {
  var progress = Progress(:first_storm)
  progress.hear(:database_speed(5))
  for _ in 0..4 { progress.hear(:console_said(:well)) }
  others = Health.all.filter(said => said != :well).map(said => News.console_said(said))
  progress.hear(each(others + [News.database_speed(4)]))
  for _ in 0..5 {
    expect progress.position == 1
    progress.hear(:console_said(:well))
    progress.hear(:database_speed(3))
  }

  expect progress == Progress(:first_storm)
}

test "the coach offers an outage from the twentieth second in a row without one, until one comes" {
  var progress = Progress(:first_storm)
  said = each(Health.all.filter(health => health != :outage))
  progress.hear(:database_speed(5))
  for waited in [19, 30] {
    for second in 0..waited {
      expect (progress.step() == drills.no_outage) == (second >= 20)
      progress.hear(:console_said(said))
      progress.hear(:database_speed(5))
    }

    progress.hear(:console_said(:outage))
  }

  expect progress.step() == drills.steps(:first_storm)[1]
}

test "the coach still goes back to its first step while it offers an outage" {
  var progress = Progress(:first_storm)
  progress.hear(:database_speed(5))
  for _ in 0..20 { progress.hear(:console_said(:idle)) }
  for _ in 0..5 { progress.hear(:console_said(:well)) }
  expect progress == Progress(:first_storm)
}

test "whatever she has changed, the offered outage comes within ten seconds, on the same clock" {
  set_time_limit(120s)
  var rng = random.new(each(0..40))
  var progress = Progress(:first_storm), world = opening_world(:first_storm)
  meddle(edit progress, edit world, edit rng)
  progress = Progress { ..progress, position: 1, seconds_without_outage: 20 }
  (pressed_at, usual) = (world.now(), opening_world(:first_storm).settings)
  press_button(edit progress, edit world)
  expect world.now() == pressed_at and progress.changes == :not_made

  play(edit progress, edit world, 10)
  expect health_of(world) == :outage and progress.step().button == "Open a failed request"
  expect world.settings.fault(:product_db).slowdown == 5
  world.apply(:slowdown(:product_db, 1))
  expect world.settings == usual
}

test "good seconds don't move any other step" {
  drill = each(Drill.all)
  position = each(0..drills.steps(drill).size)
  var progress = Progress { drill, position }
  for _ in 0..20 { progress.hear(:console_said(:well)) }
  expect progress.position == (if drill == :first_storm and position == 1 { 0 } else { position })
}

test "in the sixth drill, 10% budgets end the storm but let the storefront's errors through" {
  var progress = Progress(:spend_wisely), world = opening_world(:spend_wisely)
  world.apply(:policy(:everywhere, :budget(10)))
  play(edit progress, edit world, 10)
  for _ in 0..60 {
    play(edit progress, edit world, 1)
    expect diagnosis.causes(world.history.window().failures) == [:service(:storefront)]
  }

  served = world.history.past.sum(second => second.ended_as(:success))
  expect 88 <= served * 100 / world.history.past.sum(second => second.outcomes.sum()) <= 92
  expect progress.allows_only_budgets()
}

expect Drill.all.filter(drill => Progress(drill).allows_only_budgets()) == [:spend_wisely]
