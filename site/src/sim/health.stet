// How the shop is doing as a whole. The console shows it, and the coach listens to it.
import ./diagnosis { Origin }
import ./history { Period }
import ./shop { Service }

// It's an outage when less than this share of the customers are served.
const outage_percent = 50

pub table Health | headline: Str {
  idle           | "No customers"
  waiting        | "Customers are waiting"
  well           | "All is well"
  coping         | "Trouble, but customers are served"
  degraded       | "Some customers are affected"
  outage         | "Outage"
}

pub fn Health.of(window: Period, causes: [Origin]) -> Health {
  require window.services.size == Service.all.size

  // There are no customers only if none came and none left.
  claim (result == :idle) == (window.counts(:gateway).calls() == 0 and window.outcomes.sum() == 0)

  have_any_come = window.counts(:gateway).calls() != 0
  served = window.success_percent() else return if have_any_come { :waiting } else { :idle }
  if served < outage_percent { return :outage }
  if served < 100 { return :degraded }
  if causes.is_empty() { :well } else { :coping }
}
