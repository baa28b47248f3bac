// What the page says about the shop. It's worked out once a second, so that its figures hold still
// for long enough to be read, and all describe the same moment.
import ./diagnosis { Origin, Standing, least_evidence, traced_to }
import ./history { Period }
import ./ledger { Ledger, Outcome }
import ./shop { Service }
import ./world { World }

pub type Report {
  // The number of whole seconds since the shop opened.
  pub readonly second: Int,
  pub readonly ledger: Ledger,
  pub readonly past: List<Period>,
  pub readonly window: Period,
  // The console lists these two, and the map gives each service its standing.
  pub readonly causes: List<Origin>,
  pub readonly symptoms: List<Service>,
  standings: List<Standing>,
}
  // The map and the console name the same services, as causes and as symptoms.
  claim @standings.size == Service.all.size
  claim every service: Service {
    @causes.has(:service(service)) == (@standings.get(Int(service)) == :cause)
      and @symptoms.has(service) == (@standings.get(Int(service)) == :symptom)
  }
  // A service is never a cause if its failures all began elsewhere and its slowness failed nobody.
  claim every service: Service {
    if diagnosis.is_innocent(service, @window.failures) { not @causes.has(:service(service)) }
  }
  // Nothing is named without evidence, and a service that keeps failing isn't missed.
  claim every origin in @causes { traced_to(origin, @window.failures) >= least_evidence }
  claim every failure in @window.failures {
    culprit = failure.origin.culprit()
    if failure.is_own_doing() and traced_to(culprit, @window.failures) >= least_evidence {
      @causes.has(culprit)
    }
  }
  claim every service: Service {
    @causes.has(:storm(service)) == (traced_to(:storm(service), @window.failures) >= least_evidence)
  }
  claim every service: Service {
    is_failing = @window.failures.count(failure => failure.service == service) >= least_evidence
    @symptoms.has(service) == (is_failing and not @causes.has(:service(service)))
  }

pub fn Report.new(world: World) -> Report {
  claim identical(result.ledger, world.ledger) and result.past == world.history.past
  claim result.window == world.history.window()

  // Each outcome's bars add up to its total, apart from the endings that are off the chart.
  claim every outcome: Outcome {
    history.endings_in(result.past, outcome) + world.history.uncharted(outcome)
      == result.ledger.total(outcome)
  }

  measured = world.history
  ledger = world.ledger
  window = measured.window()
  causes = diagnosis.causes(window.failures)
  standings = Service.all.map(service => diagnosis.standing(service, window.failures))
  symptoms = Service.all.filter(service => standings[Int(service)] == :symptom)
  second = ledger.now / 1000
  Report { second, ledger, past: measured.past, window, causes, symptoms, standings }
}

pub fn Report.standing(self, service: Service) -> Standing {
  claim (result == :cause) == @causes.has(:service(service))
  claim (result == :symptom) == @symptoms.has(service)

  @standings[Int(service)]
}
