// What the diagnosis names, judged by the faults that were really switched on.
import random
import ../diagnosis { Origin }
import ../helpers {
  Session, callers_named, free_play_without_retries, random_change, run, served_percent, storm,
  watch,
}
import ../settings { Change, Percent, PolicyChange, Retries, Slowdown, TimeoutMs }
import ../shop { Service }
import ../world { World }

test "one slow database takes down the shop, and only it is named" {
  window = storm().history.window()
  expect window.success_percent() == 0 and window.total().wasted_percent() == 100
  expect diagnosis.causes(window.failures) == [:service(:product_db)]
  expect diagnosis.standing(:gateway, window.failures) == :symptom
}

test "whichever service throws errors is the first one named" {
  broken = Service.all[each(0..12)]
  var world = World(3)
  failures = run(edit world, [:errors(broken, 60)], 8).failures
  expect diagnosis.causes(failures).first() == :service(broken)
}

// This judges the diagnosis by the faults that were really switched on, which it never sees.
test "a service that calls others is never named unless it was given a fault" (
  session: Session,
  broken: Service,
  seed: Int,
) {
  set_time_limit(120s)
  var world = World(seed), faulty = Set<Service>()
  for (change, pause) in [(Change.slowdown(broken, 20), 3)] + session {
    if change is :slowdown(service, 2..=20) | :errors(service, 1..=100) { faulty.add(service) }
    for origin in diagnosis.causes(run(edit world, [change], pause).failures) {
      if origin is :service(service) {
        expect faulty.has(service) or shop.callees(service).is_empty()
      }
    }
  }
}

fn wrongly_named(seed: Int, checkouts_first: Bool) -> Origin? {
  var world = World(seed), rng = random.new(seed)
  broken = Service.all[rng.below(12)]
  world.apply(:traffic(120))
  world.apply(:checkouts_first(checkouts_first))
  for _ in 0..40 {
    change = random_change(broken, edit rng)
    for origin in diagnosis.causes(run(edit world, [change], 1).failures) {
      if origin == :timeout(:gateway) { return origin }
      if origin is :service(named) and named != broken and not shop.callees(named).is_empty() {
        return origin
      }
    }
  }

  none
}

test "a busy shop whose settings change every second never blames a caller for its callee" {
  set_time_limit(120s)
  expect wrongly_named(each(0..40), each(false, true)) is none
}

// In the next two tests, the retries that some trouble provokes swamp the Orders DB, and the storm
// goes on after the repair. Payments has a queue then, as its workers are stuck on the database.
fn causes_after_repair(setup: List<Change>, trouble: Change, repair: Change) -> Set<Origin> {
  var world = World(1)
  _ = run(edit world, setup + [trouble], 8)
  Set.of(diagnosis.causes(run(edit world, [repair], 20).failures))
}

test "a repaired service or timeout isn't blamed for a queue that's stuck on a callee" {
  setup: List<Change> = [:traffic(80), :policy(:only(:payments), :timeout(300))]
  (trouble, repair) = each(
    (Change.slowdown(:payments, 10), Change.slowdown(:payments, 1)),
    (Change.policy(:only(:payments), :timeout(50)), setup[1]),
  )
  expect causes_after_repair(setup, trouble, repair) == Set.of([Origin.storm(:orders_db)])
}

test "a repaired service isn't blamed for a queue below it or beside it" {
  // The broken catalog leaves the Product DB free for the checkout's retries.
  setup: List<Change> = [
    :traffic(120),
    :errors(:catalog, 100),
    :policy(:everywhere, :retries(0)),
    :policy(:only(:checkout), :retries(4)),
    :policy(:only(:checkout), :timeout(200)),
    :policy(:only(:payments), :timeout(150)),
  ]
  repaired = each(Service.checkout, Service.inventory)
  expect causes_after_repair(setup, :slowdown(repaired, 15), :slowdown(repaired, 1))
    == Set.of([Origin.service(:catalog), :storm(:orders_db)])
}

test "a slow service isn't hidden behind a database that has been repaired" {
  setup: List<Change> = [:traffic(60), :slowdown(:payments, 3), :policy(:everywhere, :retries(4))]
  expect causes_after_repair(setup, :errors(:orders_db, 100), :errors(:orders_db, 0))
    == Set.of([Origin.service(:payments)])
}

test "a service whose own slowness keeps its queue full is named, whatever began the storm" {
  set_time_limit(120s)
  slowdown = Slowdown(each(2, 3, 4, 8))
  var storms = 0
  for seed in 0..12 {
    var world = World(seed)
    troubles: List<Change> = [
      :errors(:orders_db, 100), :slowdown(:orders_db, 10), :slowdown(:payments, 20),
    ]
    setup: List<Change> = [
      :traffic(70),
      :slowdown(:payments, slowdown),
      :policy(:only(:checkout), :retries(4)),
      :policy(:only(:payments), :retries(4)),
      :policy(:only(:payments), :timeout(200)),
      :policy(:only(:orders_db), :dropping(seed % 2 == 0)),
      troubles[seed % 3],
    ]
    repairs: List<Change> = [
      :errors(:orders_db, 0),
      :slowdown(:orders_db, 1),
      :slowdown(:payments, slowdown),
    ]
    _ = run(edit world, setup, 8)
    window = run(edit world, repairs, 20)

    // Its slowness has to take over a third of its workers' time.
    lost_ms = window.counts(:payments).work_ms * (slowdown - 1) / slowdown
    if lost_ms * 3 <= Service.payments.workers * window.seconds * 1000 { continue }
    storms += 1
    expect callers_named(window) == [:payments]
  }

  expect storms >= 3
}

test "stray errors in the Product DB don't clear a slow Catalog, but a repair does" {
  var world = free_play_without_retries()
  trouble: List<Change> = [
    :policy(:only(:storefront), :timeout(200)),
    :policy(:only(:search), :timeout(200)),
    :slowdown(:catalog, 20),
    :errors(:product_db, 5),
  ]
  for window in watch(edit world, trouble, 60) {
    expect diagnosis.causes(window.failures).first() == :service(:catalog)
    for caller in [Service.gateway, :storefront, :search] {
      expect diagnosis.standing(caller, window.failures) == :symptom
    }
  }

  repaired = watch(edit world, [:slowdown(:catalog, 1)], 60)
  expect 94 <= served_percent(repaired) <= 98
  expect Set.of(repaired.flat_map(window => diagnosis.causes(window.failures)))
    == Set.of([Origin.service(:product_db)])
}

test "errors in the Orders DB don't hide a slow Payments" {
  var world = free_play_without_retries()
  trouble: List<Change> = [
    :policy(:only(:payments), :timeout(3000)),
    :slowdown(:payments, 20),
    :errors(:orders_db, 10),
  ]
  windows = watch(edit world, trouble, 60)
  expect 83 <= served_percent(windows) <= 87
  for window in windows {
    expect diagnosis.causes(window.failures).first() == :service(:payments)
  }
}

fn services_below(service: Service) -> List<Service> {
  Service.all.filter(other => shop.depends_on(service, other))
}

test "a service that's too slow for a timeout anywhere above it is named, whatever fails below it" {
  set_time_limit(120s)
  links = shop.links.filter(link => not services_below(link.callee).is_empty())
  link = each(links)
  (slow, below) = (link.callee, each(services_below(link.callee)))
  impatient = if link.caller == :gateway { slow } else { each(slow, link.caller) }
  trouble: List<Change> = [
    :policy(:everywhere, :retries(0)),
    :policy(:only(slow), :timeout(3000)),
    :policy(:only(impatient), :timeout(200)),
    :policy(
      :only(impatient),
      each(PolicyChange.retries(0), PolicyChange.retries(1), PolicyChange.dropping(true)),
    ),
    :slowdown(slow, 20),
    each(
      Change.errors(below, 10),
      Change.errors(below, 100),
      Change.slowdown(below, 20),
      Change.policy(:only(below), :timeout(50)),
    ),
  ]
  var world = World(1)
  for window in watch(edit world, trouble, 10) { expect callers_named(window).has(slow) }
}

test "slowness is named when it fails requests through a queue or a breaker, despite errors below" {
  set_time_limit(120s)
  ways: List<(Service, List<Change>)> = [
    // Customers are turned away by the gateway, whose workers are all waiting on it.
    (:catalog, [:traffic(120)]),
    // The checkout times out while it's still in the queue for payments.
    (:payments, [:traffic(100), :policy(:only(:checkout), :timeout(300))]),
    // The checkout's breaker has opened, and stops nearly all of the calls.
    (
      :payments,
      [:policy(:only(:checkout), :timeout(300)), :policy(:only(:checkout), :breaker(true))],
    ),
  ]
  (slow, setup) = each(ways)
  trouble: List<Change> = [
    :policy(:everywhere, :retries(0)),
    :policy(:everywhere, :timeout(3000)),
    :slowdown(slow, 20),
    :errors(shop.callees(slow)[0], Percent(each(5, 30, 100))),
  ]
  var world = World(each(0..3))

  // The gateway's queue takes a while to fill.
  _ = run(edit world, trouble + setup, 10)
  for window in watch(edit world, [], 20) { expect callers_named(window) == [slow] }
}

test "a slow Catalog that fails nobody isn't named for its database's errors" {
  var world = free_play_without_retries()
  trouble: List<Change> = [
    :policy(:everywhere, :timeout(3000)), :slowdown(:catalog, 20), :errors(:product_db, 30),
  ]
  windows = watch(edit world, trouble, 60)
  expect 74 <= served_percent(windows) <= 78
  for window in windows {
    expect diagnosis.causes(window.failures) == [:service(:product_db)]
  }
}

test "slowness that's well within its timeouts is never named, whatever fails below it" {
  set_time_limit(120s)
  slow = each(Service.all.filter(service => not services_below(service).is_empty()))
  below = each(services_below(slow))
  (timeout_ms, retries) = each((500, 0), (500, 2), (3000, 0))
  setup: List<Change> = [
    :policy(:everywhere, :timeout(TimeoutMs(timeout_ms))),
    :policy(:everywhere, :retries(Retries(retries))),
    // Its work takes about a fifth of a timeout.
    :slowdown(slow, Slowdown(min(20, (timeout_ms / 5).ceil_div(slow.work_ms)))),
  ]
  var world = World(1)
  expect run(edit world, setup, 5).failures.is_empty()
  fault = each(Change.errors(below, 10), Change.errors(below, 100), Change.slowdown(below, 20))
  for window in watch(edit world, [fault], 10) { expect not callers_named(window).has(slow) }
}

test "a gateway that's 16 ms slower isn't named for a queue that's stuck on a database" {
  var world = World(6)
  setup: List<Change> = [
    :traffic(100), :slowdown(:gateway, 5), :policy(:everywhere, :dropping(true)),
  ]
  expect run(edit world, setup, 3).failures.is_empty()
  world.apply(:slowdown(:product_db, 13))
  for _ in 0..15 { expect callers_named(run(edit world, [], 1)) == [] }
}
