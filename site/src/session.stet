// The page's state: the running shop, and what the engineer is looking at.
import ./list_hold
import ./sim/drills { Drill }
import ./sim/health { Health }
import ./sim/history
import ./sim/progress { News, Progress, opening_world }
import ./sim/report { Report }
import ./sim/request { Request, Summary }
import ./sim/settings { Change }
import ./sim/shop { Service }

// A hidden tab gets no frames, and shouldn't have to catch up when it's shown again.
const longest_frame_ms = 250.0

pub table Speed | label: Str | factor: F64 {
  slow          | "¼×"       | 0.25
  normal        | "1×"       | 1.0
  fast          | "4×"       | 4.0
}

pub var progress = Progress(:first_storm)
pub var shows_hint = false
pub var world = opening_world(@progress.drill)
pub var report = Report(@world)
pub var is_paused = Window.matches_media("(prefers-reduced-motion: reduce)")
pub var speed = Speed.normal
pub var selected = Service.product_db

// The seconds in which she changed something, for the charts to mark.
pub var changed_at = List<Int>()

pub var ended = List<Summary>()
var opened_id: Int? = none

pub live settings = @world.settings
pub live health = Health.of(@report.window, @report.causes)
pub live is_outage = @health == :outage
pub live is_list_held = list_hold.is_held or @opened_id is not none

// Only a listed request can be opened, and the list is held while it is, so the world still has it.
pub live opened: Request? = @opened_id.map(id => @world.requests[id])

pub fn start(drill: Drill) {
  @progress = Progress(drill)
  @shows_hint = false
  @world = opening_world(drill)
  forget_old_world()
  @selected = drill.focus
  @is_paused = false
}

fn forget_old_world() {
  @report = Report(@world)
  @ended = @world.list_ended()
  @opened_id = none
  @changed_at = []
}

pub fn toggle_pause() { @is_paused = not @is_paused }

pub fn set_speed(speed: Speed) { @speed = speed }

pub fn select(service: Service) { @selected = service }

pub fn open_request(id: Int) {
  @opened_id = id
  if @world.requests[id].outcome != :success { tell_coach(:failure_opened(@health)) }
}

pub fn open_largest_failure() {
  @ended = @world.list_ended()
  failed = @ended.filter(row => row.outcome != :success)
  if failed.max_by(row => row.calls) is some(largest) { open_request(largest.id) }
}

pub fn close_request() { @opened_id = none }

pub fn apply(change: Change) {
  @world.apply(change)
  mark_change()
  tell_coach(:she_changed(change))
}

fn mark_change() {
  now = @report.second
  @changed_at.retain(second => now - history.seconds_kept < second < now)
  @changed_at.push(now)
}

pub fn show_hint() { @shows_hint = true }

pub fn apply_answer() {
  started_afresh = @progress.give_answer(edit @world)
  if started_afresh { forget_old_world() }
  mark_change()
  @is_paused = false
}

fn tell_coach(news: News) { @progress.hear(news, @world.settings) }

// The report is made on the second, so that its totals stop where its charts do.
fn advance(ms: Int) {
  until = @world.now() + ms
  for second in @report.second + 1..=until / 1000 {
    @world.advance(second * 1000 - @world.now())
    @report = Report(@world)
    tell_coach(:second_ended(@report.window.success_percent(), @health))
  }

  @world.advance(until - @world.now())
}

task run_shop {
  run while not @is_paused

  var last_frame = await Window.next_frame(), owed_ms = 0.0
  loop {
    frame = await Window.next_frame()
    owed_ms += min(frame - last_frame, longest_frame_ms) * @speed.factor
    last_frame = frame
    whole_ms = owed_ms.floor()
    owed_ms -= whole_ms
    advance(whole_ms.to_int() else panic("a frame's time is a number"))
  }
}

// Dozens of requests can fail each second, so the list has to hold still for one to be picked.
task list_requests {
  run while not @is_list_held
  restart on @report.second

  // The focus is nowhere for an instant, on its way to another row or back from a tree.
  await sleep(0ms)
  @ended = @world.list_ended()
}
