// The steps of tests that need a World's private parts. The other shared helpers are in
// helpers.tests, and the tests themselves are in world/.

// Runs a whole second, and shows `look` the shop just before it forgets its settled requests.
pub fn run_second(edit world: World, look: fn(World)) {
  require world.now() % 1000 == 0

  for _ in 0..1000 { world.tick() }
  look(world)
  world.end_second()
}

// Sends customers in at the same moment, and returns the number of the last.
pub fn send_in(edit world: World, journey: Journey, count: Int = 1) -> Int {
  for _ in 0..count { world.start_request(journey) }
  world.ledger.started
}

// Fills the workers and the queue with calls that never finish, but for any spare places. They're a
// checkout's, so that they never give way either.
pub fn jam(edit world: World, service: Service, spare: Int = 0) {
  id = world.ledger.start()
  world.requests[id] = Request(id, :buy, 0)
  index = world.requests[id].add_call(root, service, 0)
  edit station = world.stations[Int(service)]
  arrival = Arrival {
    id: CallId { request: id, index },
    comes_from_retries: false,
    is_checkout: true,
  }

  for _ in spare..service.workers + service.queue_limit {
    expect station.receive(arrival, 0, false) is :accepted(_, none)
    _ = station.start_next(false)
  }
}

// Puts calls in the sessions' queue, each for a request of its own, and doesn't move the clock.
pub fn queue_at_sessions(edit world: World, first_tries: Int, retries: Int) {
  for i in 0..first_tries + retries {
    id = world.ledger.start()
    var tree = Request(id, :add_to_cart, world.now())
    cart = tree.add_call(root, :cart, world.now())
    var index = tree.add_call(cart, :sessions, world.now())
    if i >= first_tries {
      tree.end(index, Ending { verdict: :timed_out, at: world.now(), origin: :timeout(:sessions) })
      index = tree.add_call(cart, :sessions, world.now())
    }

    world.requests[id] = tree
    world.send(CallId { request: id, index })
  }
}

// Gives a service a 10% budget that has only this many retries left.
pub fn leave_retries(edit world: World, service: Service, left: Int) {
  world.apply(:policy(:only(service), :budget(10)))
  for _ in left..10 { expect world.stations[Int(service)].budget.pay_for_retry() }
}

// Opens a breaker that's switched on, with no rest, so that the next call is a trial.
pub fn trip_breaker(edit world: World, service: Service) {
  edit breaker = world.stations[Int(service)].breaker
  while not breaker.is_open {
    pass = breaker.admit(0) else panic("it's closed")
    breaker.record(pass, false, 0, 0)
  }
}

// Marks a request's calls as abandoned, without waiting for its customer to give up.
pub fn abandon_request(edit world: World, id: Int) { world.requests[id].abandon(root, world.now()) }

pub fn holdup_at(edit world: World, service: Service) -> Origin { world.holdup(service) }
