import ../helpers { add_to_cart, run, shop_with_failing_sessions, verdicts }

test "three layers that each try three times call a broken database 27 times" {
  var world = World(1)
  _ = run(edit world, [:traffic(5), :errors(:product_db, 100)], 5)
  _ = run(edit world, [:traffic(0)], 30)
  first_tries = world.history.past.sum(second => second.counts(:product_db).first_tries)
  expect first_tries > 0
  expect world.history.past.sum(second => second.counts(:product_db).calls()) == 27 * first_tries
}

test "backoff doubles the pause before each retry" (seed: Int) {
  var rng = random.new(seed)
  expect pause_ms(Policy {}, 3, edit rng) == 50
  expect 100 <= pause_ms(Policy { backs_off: true }, 1, edit rng) <= 300
  expect 400 <= pause_ms(Policy { backs_off: true }, 3, edit rng) <= 1200
}

test "a call that's turned away is retried after 50 ms, or with backoff after longer each time" {
  var world = shop_with_failing_sessions(:rejected)
  for _ in 0..8 { _ = add_to_cart(edit world) }
  backs_off = each(false, true)
  world.apply(:policy(:only(:sessions), :rest(10)))
  world.apply(:policy(:only(:sessions), :retries(4)))
  world.apply(:policy(:only(:sessions), :backoff(backs_off)))
  _ = send_in(edit world, :add_to_cart)
  world.advance(5000)

  tries = world.requests[world.ledger.started].calls[2..]
  expect verdicts(tries) == [:rejected, :rejected, :blocked, :blocked, :blocked]
  for i, shortest in [100, 200, 400, 800] {
    pause = tries[i + 1].sent_at - tries[i].sent_at
    expect if backs_off { shortest <= pause <= 3 * shortest } else { pause == 50 }
  }
}
