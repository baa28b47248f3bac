import ./helpers { add_to_cart, run, shop_with_failing_sessions, verdicts }

// Runs a whole second, and shows `look` the shop just before it forgets its settled requests.
pub fn run_second(edit world: World, look: fn(World)) {
  require world.now() % 1000 == 0

  for _ in 0..1000 { world.tick() }
  look(world)
  world.end_second()
}

// Sends customers in at the same moment, and returns the number of the last.
pub fn send_in(edit world: World, journey: Journey, count: Int = 1) -> Int {
  for _ in 0..count { world.start_request(journey) }
  world.ledger.started
}

// Fills the workers and the queue with calls that never finish, but for any spare places. They're a
// checkout's, so that they never give way either.
pub fn jam(edit world: World, service: Service, spare: Int = 0) {
  id = world.ledger.start()
  world.requests[id] = Request(id, :buy, 0)
  index = world.requests[id].add_call(root, service, 0)
  edit station = world.stations[Int(service)]
  arrival = Arrival {
    id: CallId { request: id, index },
    comes_from_retries: false,
    is_checkout: true,
  }

  for _ in spare..service.workers + service.queue_limit {
    expect station.receive(arrival, 0, false) is :accepted(_, none)
    _ = station.start_next(false)
  }
}

// Puts calls in the sessions' queue, each for a request of its own, and doesn't move the clock.
pub fn queue_at_sessions(edit world: World, first_tries: Int, retries: Int) {
  for i in 0..first_tries + retries {
    id = world.ledger.start()
    var tree = Request(id, :add_to_cart, world.now())
    cart = tree.add_call(root, :cart, world.now())
    var index = tree.add_call(cart, :sessions, world.now())
    if i >= first_tries {
      tree.end(index, Ending { verdict: :timed_out, at: world.now(), origin: :timeout(:sessions) })
      index = tree.add_call(cart, :sessions, world.now())
    }

    world.requests[id] = tree
    world.send(CallId { request: id, index })
  }
}

// Gives a service a 10% budget that has only this many retries left.
pub fn leave_retries(edit world: World, service: Service, left: Int) {
  world.apply(:policy(:only(service), :budget(10)))
  for _ in left..10 { expect world.stations[Int(service)].budget.pay_for_retry() }
}

// Opens a breaker that's switched on, with no rest, so that the next call is a trial.
pub fn trip_breaker(edit world: World, service: Service) {
  edit breaker = world.stations[Int(service)].breaker
  while not breaker.is_open {
    pass = breaker.admit(0) else panic("it's closed")
    breaker.record(pass, false, 0, 0)
  }
}

// Marks a request's calls as abandoned, without waiting for its customer to give up.
pub fn abandon_request(edit world: World, id: Int) { world.requests[id].abandon(root, world.now()) }

pub fn holdup_at(edit world: World, service: Service) -> Origin { world.holdup(service) }

test "three layers that each try three times call a broken database 27 times" {
  var world = World(1)
  _ = run(edit world, [:traffic(5), :errors(:product_db, 100)], 5)
  _ = run(edit world, [:traffic(0)], 30)
  first_tries = world.history.past.sum(second => second.counts(:product_db).first_tries)
  expect first_tries > 0
  expect world.history.past.sum(second => second.counts(:product_db).calls()) == 27 * first_tries
}

test "backoff doubles the pause before each retry" (seed: Int) {
  var rng = random.new(seed)
  expect pause_ms(Policy {}, 3, edit rng) == 50
  expect 100 <= pause_ms(Policy { backs_off: true }, 1, edit rng) <= 300
  expect 400 <= pause_ms(Policy { backs_off: true }, 3, edit rng) <= 1200
}

test "a call that's turned away is retried after 50 ms, or with backoff after longer each time" {
  var world = shop_with_failing_sessions(:rejected)
  for _ in 0..8 { _ = add_to_cart(edit world) }
  backs_off = each(false, true)
  world.apply(:policy(:only(:sessions), :rest(10)))
  world.apply(:policy(:only(:sessions), :retries(4)))
  world.apply(:policy(:only(:sessions), :backoff(backs_off)))
  _ = send_in(edit world, :add_to_cart)
  world.advance(5000)

  tries = world.requests[world.ledger.started].calls[2..]
  expect verdicts(tries) == [:rejected, :rejected, :blocked, :blocked, :blocked]
  for i, shortest in [100, 200, 400, 800] {
    pause = tries[i + 1].sent_at - tries[i].sent_at
    expect if backs_off { shortest <= pause <= 3 * shortest } else { pause == 50 }
  }
}
