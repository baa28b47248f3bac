import ../helpers { call_at, quiet_shop, run }

test "ordinary work in a backlog is blamed only on what the service depends on" {
  var world = quiet_shop([])
  _ = send_in(edit world, :add_to_cart)
  while world.station(:cart).serving.is_empty() { world.advance(1) }
  blamed = Service.all[each(0..12)]
  world.requests[1].queue_behind(1, :service(blamed))
  expect world.holdup(:cart) == :service(if blamed == :sessions { :sessions } else { :cart })
}

test "a retry's ordinary work is blamed on the callee that provoked it, in an answer kept for 50 ms" {
  var world = quiet_shop([:errors(:sessions, 100), :policy(:only(:cart), :retries(1))])
  _ = send_in(edit world, :add_to_cart)
  while world.requests[1].calls.size < 4 { world.advance(1) }
  expect world.holdup(:cart) == :service(:sessions)
  world.advance(50)
  expect world.holdup(:cart) == :service(:cart)
}

test "a long wait in a queue is blamed on what held up the workers for most of it" {
  set_time_limit(120s)
  faults: List<Change> = [
    :slowdown(:gateway, 20),
    :slowdown(:sessions, 20),
    :slowdown(:product_db, 13),
    :slowdown(:orders_db, 20),
  ]
  var world = World(1), looks = List<Origin?>(), checked = 0
  setup: List<Change> = [
    :traffic(100),
    :policy(:everywhere, :dropping(each(false, true))),
    faults[each(0..4)],
  ]
  _ = run(edit world, setup, 0)

  // The test takes its own look at the gateway's workers, every 10 ms.
  for step in 0..1500 {
    if step == 400 {
      world.apply(each(faults[2], Change.slowdown(:suggestions, 20)))
    }

    looks.push(world.main_delay(:gateway))
    world.advance(10)
    call = call_at(world, world.station(:gateway).queue.first()?.id else continue)
    during = looks[call.sent_at / 10..]
    if during.size >= 50 and during.count(look => look == looks[step]) * 4 > during.size * 3 {
      checked += 1
      expect call.queued_behind == looks[step]
    }
  }

  expect checked > 0
}
