// The strip that says what's going on in the drill, and what to try next.
import ../session
import ../sim/drills { Drill, Step }

pub view Coach() {
  live step = session.progress.step()
  live is_done = @step.goal is none and session.progress.drill != :free_play

  <section class="panel coach" class.done={@is_done} aria-label="Coach">
    <div aria-live="polite">
      <h2>{@step.title}</h2>
      if session.shows_hint and @step.hint is some(hint) {
        <p class="hint">"Hint: {hint}" <FreshStart/></p>
      } else {
        <p>{@step.text} <FreshStart/></p>
      }
    </div>
    if @step.goal is some(:served(percent, seconds)) {
      <label class="goal">
        <span>"Goal: serve {percent}% for {seconds} seconds"</span>
        <progress max={seconds} value={session.progress.seconds_on_target}></progress>
      </label>
    }
    <NextMove step={@step}/>
  </section>
}

view FreshStart() {
  if session.progress.changes == :undone {
    <strong>" The incident was started afresh, which undid your changes."</strong>
  }
}

view NextMove(step: Step) {
  if step.goal is none {
    if Drill.all.get(Int(session.progress.drill) + 1) is some(next) {
      <button class="primary" on.click={session.start(next)}>"Next: {next.label}"</button>
    }
  } else if step.move == :open_failure {
    <button
      class="primary"
      disabled={not session.is_outage}
      on.click={session.open_largest_failure()}
    >
      {step.button}
    </button>
  } else if step.hint is not none and not session.shows_hint {
    <button on.click={session.show_hint()}>"Give me a hint"</button>
  } else {
    <button class="primary" on.click={session.apply_answer()}>{step.button}</button>
  }
}
