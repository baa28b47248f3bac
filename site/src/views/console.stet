// The console, which says what's the cause and what's only a symptom.
import ../session
import ../sim/diagnosis { Origin }
import ../sim/history
import ../sim/shop { Service }
import ./findings
import ./words

pub view Diagnosis() {
  live health = session.health
  live symptoms = session.report.symptoms

  <section class="panel console" aria-label="Console" tabindex="0">
    <header>
      <h2>"Console"</h2>
      <p class="health {@health.name}" role="status">{@health.headline}</p>
    </header>
    for cause in session.report.causes key words.origin(cause) { <Cause cause={cause}/> }
    if not @symptoms.is_empty() {
      <h3>"Symptoms"</h3>
      <ul class="symptoms">
        for service in @symptoms { <Symptom service={service}/> }
      </ul>
    } else if session.report.causes.is_empty() {
      <p class="quiet">
        <strong>"Nothing to blame in the last {history.window_seconds} seconds."</strong>
        "When calls fail, each failure is followed back to where it began. That's the cause. A service that only passes failures on is a symptom."
      </p>
    }
  </section>
}

view Cause(cause: Origin) {
  <article class="finding">
    <h3>"Cause"</h3>
    <button class="link culprit" on.click={session.select(cause.place())}>
      {words.origin(cause)}
    </button>
    <ul>
      for i, fact in findings.evidence(cause, session.report.window) key i { <li>{fact}</li> }
    </ul>
  </article>
}

view Symptom(service: Service) {
  live window = session.report.window

  <li>
    <strong>{service.label}</strong>
    <span class="share">"{words.percent(@window.counts(service).failed_percent())} failing"</span>
    if diagnosis.main_origin(service, @window.failures) is some(origin) {
      <span class="source muted">"from {words.origin(origin)}"</span>
    }
  </li>
}
