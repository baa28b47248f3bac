// How far the engineer has got in a drill.
import ./drills { Drill, Goal, Step }
import ./health { Health }
import ./settings { Change, Settings }
import ./world { World }

// The same seed every time makes two tries at a drill comparable.
const seed = 7

// The shop has been open for a while when she arrives, and any trouble has had time to spread.
pub const calm_seconds = 15
const trouble_seconds = 15

// Any repair came this long after the trouble began.
const repair_seconds = 5

// When an incident is started afresh, each step that she had got past is replayed for this long.
const replayed_step_seconds = 5

// The least slowdown at which the database falls behind the usual traffic.
const storm_slowdown = 4

// After this many good seconds in a row with less than that slowdown, no storm is coming.
const all_clear_seconds = 5

// After this many seconds in a row without the outage that it's waiting for, the coach offers one.
const outage_wait_seconds = 20

pub fn opening_world(drill: Drill) -> World {
  var world = World(seed)
  world.advance(calm_seconds * 1000)
  trouble = drills.trouble(drill)
  if trouble.is_empty() { return world }
  for change in trouble { world.apply(change) }
  world.advance(repair_seconds * 1000)
  for change in drills.repairs(drill) { world.apply(change) }
  world.advance((trouble_seconds - repair_seconds) * 1000)
  world
}

// Something that has just happened. `served` is the share of customers, if there were any, and a
// Health is what the console said at the time.
pub type News = second_ended(served: Int?, Health) | failure_opened(Health) | she_changed(Change)

// Whether she has changed anything that the coach didn't ask for, and what has become of that.
pub type Changes = not_made | made | undone

pub type Progress {
  pub readonly drill: Drill,
  pub readonly position: Int = 0,
  // Each of these counts seconds in a row, at this step. The first is toward a goal of serving
  // customers, and the other two are for the wait for an outage.
  pub readonly seconds_on_target: Int = 0,
  seconds_without_outage: Int = 0,
  seconds_all_clear: Int = 0,
  pub readonly changes: Changes = :not_made,
}

pub fn Progress.new(drill: Drill) -> Progress { Progress { drill } }

pub fn Progress.step(self) -> Step {
  if @is_outage_overdue() { drills.no_outage } else { drills.steps(@drill)[@position] }
}

fn Progress.is_outage_overdue(self) -> Bool { @seconds_without_outage >= outage_wait_seconds }

// An incident has to be solved by tuning the calls, and not by switching its trouble off.
pub fn Progress.is_trouble_locked(self) -> Bool {
  not drills.trouble(@drill).is_empty() and @step().goal is not none
}

// One incident has to be solved with budgets alone.
pub fn Progress.allows_only_budgets(self) -> Bool {
  @drill == :spend_wisely and @is_trouble_locked()
}

// In these steps, slowing the database and repairing it are just what she's asked to do.
fn Progress.is_about_the_database(self) -> Bool {
  @step().goal is some(:database_slowed | :failure_opened_in_outage | :database_repaired)
}

// The shop as it would be at this step, if she had only followed the coach.
fn Progress.fresh_world(self) -> World {
  var world = opening_world(@drill)
  for step in drills.steps(@drill)[..@position] {
    for change in step.answer { world.apply(change) }
    world.advance(replayed_step_seconds * 1000)
  }

  world
}

// Gives this step's answer, and returns whether it started the incident afresh first.
// Only undoing her changes wouldn't do, since a storm can outlive the settings that began it.
pub fn Progress.give_answer(edit self, edit world: World) -> Bool {
  starts_afresh = @changes == :made and @step().goal is some(:served(_, _))
  if starts_afresh {
    world = @fresh_world()
    @seconds_on_target = 0
    @changes = :undone
  }

  if @step().move == :reset_and_answer {
    world.apply(:defaults)
    @changes = :not_made
  }

  for change in @step().answer { world.apply(change) }
  @check_database(world.settings)
  starts_afresh
}

// `settings` are the shop's, with any change that the news tells of.
pub fn Progress.hear(edit self, news: News, settings: Settings) {
  match news {
    :second_ended(served, health) => @count_second(served, health)
    :failure_opened(health) => @note_opened_failure(health)
    :she_changed(change) => @note_change(change)
  }

  @check_database(settings)
}

fn Progress.note_change(edit self, change: Change) {
  is_asked_for = change is :slowdown(:product_db, _) and @is_about_the_database()
  if not is_asked_for { @changes = :made }
}

fn Progress.note_opened_failure(edit self, health: Health) {
  if @step().goal == :failure_opened_in_outage and health == :outage { @go_on() }
}

fn Progress.count_second(edit self, served: Int?, health: Health) {
  match @step().goal {
    some(:served(percent, seconds)) => {
      is_on_target = served is some(share) and share >= percent
      @seconds_on_target = if is_on_target { @seconds_on_target + 1 } else { 0 }
      if @seconds_on_target >= seconds { @go_on() }
    }
    some(:failure_opened_in_outage) => @wait_for_outage(health)
    else => {}
  }
}

// Goes back to the first step if no storm is coming.
fn Progress.wait_for_outage(edit self, health: Health) {
  @seconds_without_outage = if health == :outage { 0 } else { @seconds_without_outage + 1 }
  @seconds_all_clear = if health == :well { @seconds_all_clear + 1 } else { 0 }
  if @seconds_all_clear >= all_clear_seconds { @go_to(0) }
}

// This follows whatever happens, and not only a change to the database. She may have repaired that
// before a step could ask her to, and while it's slow, a good second isn't an all-clear.
fn Progress.check_database(edit self, settings: Settings) {
  slowdown = settings.fault(:product_db).slowdown
  match @step().goal {
    some(:database_slowed) if slowdown >= storm_slowdown => @go_on()
    some(:failure_opened_in_outage) if slowdown >= storm_slowdown => @seconds_all_clear = 0
    some(:database_repaired) if slowdown == 1 => @go_on()
    else => {}
  }
}

fn Progress.go_on(edit self) { @go_to(@position + 1) }

fn Progress.go_to(edit self, position: Int) {
  self = Progress { drill: @drill, position, changes: @changes }
}
