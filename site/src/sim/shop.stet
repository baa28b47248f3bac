// The shop: its twelve services, what customers come to do, and who calls whom.

// A worker handles one call at a time, and is tied up while it waits on calls of its own.
// `work_ms` is how long a call's own work takes on average, on a good day.
pub table Service | label: Str    | workers: Int | queue_limit: Int | work_ms: Int {
  gateway         | "Gateway"     | 24           | 80               | 4
  storefront      | "Storefront"  | 80           | 60               | 12
  search          | "Search"      | 40           | 40               | 25
  checkout        | "Checkout"    | 40           | 40               | 15
  cart            | "Cart"        | 20           | 40               | 10
  suggestions     | "Suggestions" | 8            | 60               | 40
  catalog         | "Catalog"     | 120          | 60               | 10
  inventory       | "Inventory"   | 40           | 40               | 10
  payments        | "Payments"    | 16           | 40               | 60
  sessions        | "Sessions"    | 4            | 60               | 15
  product_db      | "Product DB"  | 4            | 100              | 40
  orders_db       | "Orders DB"   | 3            | 60               | 40
}

// `percent` is the journey's share of the traffic, and `entry` is where the gateway sends it.
pub table Journey | label: Str    | percent: Int | entry: Service {
  browse          | "View item"   | 45           | :storefront
  search          | "Search"      | 20           | :search
  buy             | "Check out"   | 15           | :checkout
  add_to_cart     | "Add to cart" | 20           | :cart
}

expect Journey.all.sum(journey => journey.percent) == 100

// If an optional call fails, its caller carries on without it.
pub data Link { caller: Service, callee: Service, is_optional: Bool = false }

// A service makes its calls one after another, in this order.
pub const links: List<Link> = [
  Link { caller: :gateway, callee: :storefront },
  Link { caller: :gateway, callee: :search },
  Link { caller: :gateway, callee: :checkout },
  Link { caller: :gateway, callee: :cart },
  Link { caller: :storefront, callee: :suggestions, is_optional: true },
  Link { caller: :storefront, callee: :catalog },
  Link { caller: :search, callee: :catalog },
  Link { caller: :checkout, callee: :inventory },
  Link { caller: :checkout, callee: :payments },
  Link { caller: :cart, callee: :sessions },
  Link { caller: :catalog, callee: :product_db },
  Link { caller: :inventory, callee: :product_db },
  Link { caller: :payments, callee: :orders_db },
]

// Callers come before their callees in Service, so no call can come back round to its caller.
expect links.all(link => Int(link.caller) < Int(link.callee))

// The calls that a service makes for one journey. The gateway picks one, and the rest make them
// all.
pub fn steps(service: Service, journey: Journey) -> List<Link> {
  claim every link in result { Int(service) < Int(link.callee) }

  links.filter(
    link => link.caller == service and (service != :gateway or link.callee == journey.entry)
  )
}

// How long a call takes on average on a good day, with all the calls that it makes.
pub fn usual_total_ms(service: Service, journey: Journey) -> Int {
  service.work_ms + steps(service, journey).sum(link => usual_total_ms(link.callee, journey))
}

pub fn callees(service: Service) -> List<Service> {
  links.filter(link => link.caller == service).map(link => link.callee)
}

// The services that a call goes through from one to the other, with both ends. Returns none if
// `from` doesn't depend on `to`.
pub fn route(from: Service, to: Service) -> List<Service>? {
  if from == to { return [to] }
  for callee in callees(from) {
    if route(callee, to) is some(rest) { return [from] + rest }
  }

  none
}

const reachable: List<List<Service>> =
  Service.all.map(from => Service.all.filter(to => route(from, to) is not none))

// Whether one service calls another, directly or through others.
pub fn depends_on(service: Service, other: Service) -> Bool {
  Int(service) < Int(other) and reachable[Int(service)].has(other)
}

expect Service.all.filter(other => depends_on(:checkout, other))
  == [:inventory, :payments, :product_db, :orders_db]

expect steps(:gateway, :buy).map(link => link.callee) == [:checkout]
expect steps(:checkout, :buy).map(link => link.callee) == [:inventory, :payments]
expect route(:checkout, :orders_db) == [:checkout, :payments, :orders_db]
expect route(:cart, :product_db) is none
expect usual_total_ms(:checkout, :buy) == 15 + (10 + 40) + (60 + 40)
