// What the page says about the shop. It's worked out once a second, so that its figures hold still
// for long enough to be read, and all describe the same moment.
import ./diagnosis { Origin, Standing }
import ./history { History, Period }
import ./ledger { Ledger }
import ./shop { Service }

pub type Report {
  // The number of whole seconds since the shop opened.
  pub readonly second: Int,
  pub readonly ledger: Ledger,
  pub readonly past: List<Period>,
  pub readonly window: Period,
  pub readonly causes: List<Origin>,
  standings: List<Standing>,
}

pub fn Report.new(measured: History, ledger: Ledger) -> Report {
  window = measured.window()
  causes = diagnosis.causes(window.failures)
  standings = Service.all.map(service => diagnosis.standing(service, window.failures))
  Report { second: ledger.now / 1000, ledger, past: measured.past, window, causes, standings }
}

pub fn Report.standing(self, service: Service) -> Standing { @standings[Int(service)] }
