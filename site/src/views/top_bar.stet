// The page's title, and the controls for time.
import icons { Icon }
import ../session { Speed }
import ../sim/drills { Drill }
import ./words

pub view TopBar() {
  <header class="top-bar">
    <Icon name={icons.cloud_lightning}/>
    <h1>"Retry Storm"</h1>
    <p class="muted">"A practice shift on call for an online shop"</p>
    <div class="row end drill">
      <select aria-label="Drill" value={session.progress.drill} on.change={session.start(value)}>
        for drill in Drill.all { <option value={drill.name}>{drill.label}</option> }
      </select>
      <button class="ghost" on.click={session.start(session.progress.drill)}>
        <Icon name={icons.rotate_ccw}/> "Start over"
      </button>
    </div>
    <div class="row">
      <span class="clock" role="timer" aria-label="Shop clock">
        {words.clock(session.report.second)}
      </span>
      <div class="segmented" role="group" aria-label="Speed">
        for speed in Speed.all {
          <button aria-pressed={session.speed == speed} on.click={session.set_speed(speed)}>
            {speed.label}
          </button>
        }
      </div>
      <button class="pause" on.click={session.toggle_pause()}>
        if session.is_paused {
          <Icon name={icons.play}/> "Resume"
        } else {
          <Icon name={icons.pause}/> "Pause"
        }
      </button>
    </div>
  </header>
}
