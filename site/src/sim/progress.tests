import ./diagnosis

fn play(edit progress: Progress, edit world: World, seconds: Int) {
  for _ in 0..seconds {
    world.advance(1000)
    progress.hear(:second_ended(world.history.window().success_percent()))
  }
}

test "no incident clears up by itself, and its answer solves it whenever that's given" {
  drill = each(
    Drill.flaky, Drill.hair_trigger, Drill.too_patient, Drill.lost_database, Drill.spend_wisely,
  )
  var progress = Progress(drill), world = opening_world(drill)
  play(edit progress, edit world, each(0, 7, 120))
  expect progress.is_trouble_locked()
  for change in progress.step().answer { world.apply(change) }
  play(edit progress, edit world, 25)
  expect progress.step().goal is none and not progress.is_trouble_locked()
}

test "one bad second, or one with no customers, starts the count again" {
  var progress = Progress(:flaky)
  for _ in 0..9 { progress.hear(:second_ended(95)) }
  progress.hear(:second_ended(each(some(94), none)))
  for _ in 0..9 { progress.hear(:second_ended(100)) }
  expect progress.position == 0 and progress.streak == 9
  progress.hear(:second_ended(95))
  expect progress.position == 1
}

test "the first storm waits for a real slowdown, a real outage and a full repair" {
  var progress = Progress(:first_storm)
  misses: List<News> = [:database_speed(3), :failure_opened(50), :database_speed(2)]
  hits: List<News> = [:database_speed(4), :failure_opened(49), :database_speed(1)]
  for position, hit in hits {
    progress.hear(misses[position])
    expect progress.position == position
    progress.hear(hit)
    expect progress.position == position + 1
  }
}

test "only five good seconds in a row, without a real slowdown, call off the wait for an outage" {
  var progress = Progress(:first_storm)
  progress.hear(:database_speed(5))
  for _ in 0..4 { progress.hear(:console_said(:well)) }
  others = Health.all.filter(said => said != :well).map(said => News.console_said(said))
  progress.hear(each(others + [News.database_speed(4)]))
  for _ in 0..5 {
    expect progress.position == 1
    progress.hear(:console_said(:well))
    progress.hear(:database_speed(3))
  }

  expect progress == Progress(:first_storm)
}

test "good seconds don't move any other step" {
  drill = each(Drill.all)
  position = each(0..drills.steps(drill).size)
  var progress = Progress { drill, position }
  for _ in 0..20 { progress.hear(:console_said(:well)) }
  expect progress.position == (if drill == :first_storm and position == 1 { 0 } else { position })
}

test "in the sixth drill, 10% budgets end the storm but let the storefront's errors through" {
  var progress = Progress(:spend_wisely), world = opening_world(:spend_wisely)
  world.apply(:policy(:everywhere, :budget(10)))
  play(edit progress, edit world, 10)
  for _ in 0..60 {
    play(edit progress, edit world, 1)
    expect diagnosis.causes(world.history.window().failures) == [:service(:storefront)]
  }

  served = world.history.past.sum(second => second.ended_as(:success))
  expect 88 <= served * 100 / world.history.past.sum(second => second.outcomes.sum()) <= 92
  expect progress.allows_only_budgets()
}

expect Drill.all.filter(drill => Progress(drill).allows_only_budgets()) == [:spend_wisely]
