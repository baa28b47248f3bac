// Everything that the engineer can adjust.
import ./budget { Share }
import ./shop { Service }

// These ranges are also those of the page's sliders.
pub type Traffic = Int where 0 <= it <= 120
pub type Slowdown = Int where 1 <= it <= 20
pub type Percent = Int where 0 <= it <= 100
pub type TimeoutMs = Int where 50 <= it <= 3000
pub type Retries = Int where 0 <= it <= 4
pub type RestSeconds = Int where 1 <= it <= 10

// What's wrong with a service.
pub data Fault { slowdown: Slowdown = 1, error_percent: Percent = 0 }

// How calls to a service are made. The defaults look sensible, and are enough for a storm.
pub data Policy {
  timeout_ms: TimeoutMs = 500,
  retries: Retries = 2,
  budget: Share? = none,
  backs_off: Bool = false,
  has_breaker: Bool = false,
  rest_seconds: RestSeconds = 3,
  drops_abandoned: Bool = false,
}

pub type PolicyChange =
  | timeout(TimeoutMs)
  | retries(Retries)
  | budget(Share?)
  | backoff(Bool)
  | breaker(Bool)
  | rest(RestSeconds)
  | dropping(Bool)

pub type Scope = everywhere | only(Service)

pub type Change =
  | traffic(Traffic)
  | slowdown(Service, Slowdown)
  | errors(Service, Percent)
  | policy(Scope, PolicyChange)
  | checkouts_first(Bool)
  | defaults

// Only customers call the gateway, and they have no policy but their patience.
fn Scope.services(self) -> List<Service> {
  Service.all.filter(
    service => service != :gateway and (self == :everywhere or self == :only(service))
  )
}

pub type Settings {
  // Customer requests a second.
  pub readonly traffic: Traffic = 40,
  pub readonly puts_checkouts_first: Bool = false,
  faults: List<Fault> = Service.all.map(_ => Fault {}),
  policies: List<Policy> = Service.all.map(_ => Policy {}),
}

pub fn Settings.new() -> Settings { Settings {} }

pub fn Settings.fault(self, service: Service) -> Fault { @faults[Int(service)] }

pub fn Settings.policy(self, service: Service) -> Policy { @policies[Int(service)] }

pub fn Settings.policies_in(self, scope: Scope) -> List<Policy> {
  scope.services().map(service => @policy(service))
}

pub fn Settings.apply(edit self, change: Change) {
  match change {
    :traffic(traffic) => @traffic = traffic
    :slowdown(service, slowdown) => @faults[Int(service)].slowdown = slowdown
    :errors(service, percent) => @faults[Int(service)].error_percent = percent
    :policy(scope, policy_change) => {
      for service in scope.services() { @policies[Int(service)].apply(policy_change) }
    }
    :checkouts_first(is_on) => @puts_checkouts_first = is_on
    :defaults => self = Settings()
  }
}

fn Policy.apply(edit self, change: PolicyChange) {
  match change {
    :timeout(ms) => @timeout_ms = ms
    :retries(count) => @retries = count
    :budget(share) => @budget = share
    :backoff(is_on) => @backs_off = is_on
    :breaker(is_on) => @has_breaker = is_on
    :rest(seconds) => @rest_seconds = seconds
    :dropping(is_on) => @drops_abandoned = is_on
  }
}

test "a change everywhere leaves each service's other settings alone, and skips the gateway" {
  var settings = Settings()
  settings.apply(:policy(:only(:cart), :retries(0)))
  settings.apply(:policy(:everywhere, :breaker(true)))
  expect settings.policy(:cart) == Policy { retries: 0, has_breaker: true }
  expect settings.policy(:catalog) == Policy { has_breaker: true }
  expect not settings.policy(:gateway).has_breaker
}
