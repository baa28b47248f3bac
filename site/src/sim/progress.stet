// How far the engineer has got in a drill.
import ./drills { Drill, Goal, Step }
import ./health { Health }
import ./settings { Change }
import ./world { World }

// The same seed every time makes two tries at a drill comparable.
const seed = 7

// The shop has been open for a while when she arrives, and any trouble has had time to spread.
pub const calm_seconds = 15
const trouble_seconds = 15

// Any repair came this long after the trouble began.
const repair_seconds = 5

// When an incident is started afresh, each step that she had got past is replayed for this long.
const replayed_step_seconds = 5

// It's an outage when less than this share of the customers are served.
pub const outage_percent = 50

// The least slowdown at which the database falls behind the usual traffic.
const storm_slowdown = 4

// After this many good seconds in a row with less than that slowdown, no storm is coming.
const all_clear_seconds = 5

// After this many seconds in a row without the outage that it's waiting for, the coach offers one.
const outage_wait_seconds = 20

pub fn opening_world(drill: Drill) -> World {
  var world = World(seed)
  world.advance(calm_seconds * 1000)
  trouble = drills.trouble(drill)
  if trouble.is_empty() { return world }
  for change in trouble { world.apply(change) }
  world.advance(repair_seconds * 1000)
  for change in drills.repairs(drill) { world.apply(change) }
  world.advance((trouble_seconds - repair_seconds) * 1000)
  world
}

// Something that has just happened. A percent is the share of customers served, if there were any.
// The console speaks once a second.
pub type News =
  | second_ended(Int?)
  | console_said(Health)
  | failure_opened(Int?)
  | database_speed(slowdown: Int)
  | she_changed(Change)

// Whether she has changed anything that the coach didn't ask for, and what has become of that.
pub type Changes = not_made | made | undone

pub type Progress {
  pub readonly drill: Drill,
  pub readonly position: Int = 0,
  // How many seconds in a row enough customers have been served, or no storm has been in sight.
  pub readonly streak: Int = 0,
  seconds_without_outage: Int = 0,
  pub readonly changes: Changes = :not_made,
}

pub fn Progress.new(drill: Drill) -> Progress { Progress { drill } }

pub fn Progress.step(self) -> Step {
  if @seconds_without_outage >= outage_wait_seconds { return drills.no_outage }
  drills.steps(@drill)[@position]
}

// An incident has to be solved by tuning the calls, and not by switching its trouble off.
pub fn Progress.is_trouble_locked(self) -> Bool {
  not drills.trouble(@drill).is_empty() and @step().goal is not none
}

// One incident has to be solved with budgets alone.
pub fn Progress.allows_only_budgets(self) -> Bool {
  @drill == :spend_wisely and @is_trouble_locked()
}

// In these steps, slowing the database and repairing it are just what she's asked to do.
fn Progress.is_about_the_database(self) -> Bool {
  @step().goal is some(:database_slowed | :failure_opened_in_outage | :database_repaired)
}

// The shop as it would be at this step, if she had only followed the coach.
fn Progress.fresh_world(self) -> World {
  var world = opening_world(@drill)
  for step in drills.steps(@drill)[..@position] {
    for change in step.answer { world.apply(change) }
    world.advance(replayed_step_seconds * 1000)
  }

  world
}

// Does what this step's button offers, and returns whether it started the incident afresh first.
// Only undoing her changes wouldn't do, since a storm can outlive the settings that began it.
pub fn Progress.give_answer(edit self, edit world: World) -> Bool {
  starts_afresh = @changes == :made and @step().goal is some(:served(_, _))
  if starts_afresh {
    world = @fresh_world()
    @streak = 0
    @changes = :undone
  }

  answer = @step().answer
  if answer.has(:defaults) { @changes = :not_made }
  for change in answer { world.apply(change) }
  starts_afresh
}

fn Progress.go_to(edit self, position: Int) {
  self = Progress { drill: @drill, position, changes: @changes }
}

// Moves to the next step if the news meets this one's goal, or back to the first if the outage that
// it's waiting for isn't coming.
pub fn Progress.hear(edit self, news: News) {
  if news is :she_changed(change) {
    is_asked_for = change is :slowdown(:product_db, _) and @is_about_the_database()
    if not is_asked_for { @changes = :made }
  }

  goal = @step().goal else return
  is_met = match (goal, news) {
    (:database_slowed, :database_speed(slowdown)) => slowdown >= storm_slowdown
    (:database_repaired, :database_speed(slowdown)) => slowdown == 1
    (:failure_opened_in_outage, :failure_opened(some(served))) => served < outage_percent
    (:failure_opened_in_outage, :database_speed(slowdown)) => {
      if slowdown >= storm_slowdown { @streak = 0 }
      false
    }
    (:failure_opened_in_outage, :console_said(said)) => {
      @seconds_without_outage = if said == :outage { 0 } else { @seconds_without_outage + 1 }
      @streak = if said == :well { @streak + 1 } else { 0 }
      if @streak >= all_clear_seconds { @go_to(0) }
      false
    }
    (:served(percent, seconds), :second_ended(served)) => {
      @streak = if served is some(share) and share >= percent { @streak + 1 } else { 0 }
      @streak >= seconds
    }
    else => false
  }

  if is_met { @go_to(@position + 1) }
}
