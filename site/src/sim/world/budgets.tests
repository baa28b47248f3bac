// Retry budgets in a running shop. ../budget.tests has the tests of one alone.
import random
import ../budget { Share }
import ../helpers {
  add_to_cart, expect_only_cause, free_play_without_retries, quiet_shop, repaired_storm, run,
  served_percent, shop_with_failing_sessions, tightly_tuned_shop, trees_in_next, verdicts, watch,
}
import ../history { Counts }
import ../progress
import ../settings { Change }
import ../shop { Service }
import ../world { World, leave_retries }

// One of a service's measurements, added up over the last minute.
fn in_last_minute(world: World, service: Service, measure: fn(Counts) -> Int) -> Int {
  world.history.past.sum(second => measure(second.counts(service)))
}

fn load_multiple(world: World, service: Service) -> F64 {
  F64(in_last_minute(world, service, counts => counts.calls()))
    / F64(in_last_minute(world, service, counts => counts.first_tries))
}

fn saved(world: World, service: Service) -> Int { world.station(service).budget.saved }

test "a budget at the database alone doesn't end a storm, and one at every service does" {
  var world = repaired_storm()
  world.advance(10_000)
  alone = watch(edit world, [:policy(:only(:product_db), :budget(10))], 60)
  expect_only_cause(alone, :storm(:product_db))
  expect 8.5 <= load_multiple(world, :product_db) <= 9.5

  everywhere = watch(edit world, [:policy(:everywhere, :budget(10))], 60)
  expect everywhere.all(window => served_percent([window]) >= 95)

  slowed = watch(edit world, [:slowdown(:product_db, 5)], 60)
  expect_only_cause(slowed, :service(:product_db))
  expect 17 <= served_percent(slowed) <= 23 and 1.25 <= load_multiple(world, :product_db) <= 1.35
}

// Only the calls to the Product DB have retries, on a budget of 20%, and they all fail.
const broken_on_a_budget: List<Change> = [
  :policy(:only(:product_db), :retries(4)),
  :policy(:only(:product_db), :budget(20)),
  :errors(:product_db, 100),
]

test "a broken database with a 20% budget gets a fifth more calls, and the other retries are refused" {
  var world = free_play_without_retries()
  expect_only_cause(watch(edit world, broken_on_a_budget, 60), :service(:product_db))
  expect 31 <= in_last_minute(world, :product_db, counts => counts.first_tries) / 60 <= 32
  expect in_last_minute(world, :product_db, counts => counts.retries) / 60 == 6
  expect 31 <= in_last_minute(world, :product_db, counts => counts.refused) / 60 <= 32
  expect load_multiple(world, :product_db).to_fixed(2) == "1.20"
}

test "behind an open breaker, only the trials add to the budget" {
  var world = free_play_without_retries()
  world.apply(:policy(:only(:product_db), :breaker(true)))
  world.apply(:policy(:only(:product_db), :rest(10)))
  _ = run(edit world, broken_on_a_budget, 10)
  var watched = copy world
  expect_only_cause(watch(edit watched, [], 50), :service(:product_db))

  since = world.now()
  calls = trees_in_next(edit world, 60).flat_map(tree => tree.calls)
  expect 1 <= calls.count(call => call.attempt > 1 and call.sent_at > since) <= 5
}

test "a budget spares broken suggestions most of their retries, and costs no customer" {
  (share, expected) = each((some(Share(10)), "1.1"), (none, "3.0"))
  var world = progress.opening_world(:free_play)
  windows =
    watch(edit world, [:policy(:everywhere, :budget(share)), :errors(:suggestions, 100)], 60)
  expect served_percent(windows) == 100
  expect load_multiple(world, :suggestions).to_fixed(1) == expected
}

test "the calls that are made for a retry neither add to a budget nor cost it anything" {
  var world = quiet_shop([:errors(:sessions, 100), :policy(:only(:cart), :retries(3))])
  for service in [Service.cart, :sessions] { leave_retries(edit world, service, 5) }
  expect add_to_cart(edit world).count(call => call.service == :sessions) == 4
  expect saved(world, :cart) == 210 and saved(world, :sessions) == 510
}

test "a first try adds to the budget at a full queue but not at a breaker, and a retry pays at both" {
  var world = shop_with_failing_sessions(:rejected)
  for _ in 0..8 { _ = add_to_cart(edit world) }
  world.apply(:policy(:only(:sessions), :retries(1)))
  leave_retries(edit world, :sessions, 5)
  expect verdicts(add_to_cart(edit world))[2..] == [:rejected, :rejected]
  expect saved(world, :sessions) == 410
  expect verdicts(add_to_cart(edit world))[2..] == [:blocked, :blocked]
  expect saved(world, :sessions) == 310
}

test "a retry that's dropped during its pause isn't refunded" {
  var world = quiet_shop([
    :errors(:sessions, 100),
    :policy(:only(:sessions), :retries(4)),
    :policy(:only(:cart), :timeout(50)),
    :policy(:only(:cart), :dropping(true)),
  ])
  leave_retries(edit world, :sessions, 5)
  expect add_to_cart(edit world).size == 3 and saved(world, :sessions) == 410
}

test "after a refusal the caller fails at once, with the same blame, and no breaker hears of it" {
  var world = shop_with_failing_sessions(:failed)
  world.apply(:policy(:only(:sessions), :retries(4)))
  leave_retries(edit world, :sessions, 0)
  for _ in 0..9 {
    calls = add_to_cart(edit world)
    expect calls.map(call => call.is_retry_refused) == [false, false, true]
    expect calls[1].ending == calls[2].ending and calls[1].ending?.origin == :service(:sessions)
  }

  world.advance(500)
  expect not world.station(:sessions).breaker.is_open
  expect in_last_minute(world, :sessions, counts => counts.calls()) == 9
  expect in_last_minute(world, :sessions, counts => counts.failed) == 9
}

test "the trees never show more retries, in any stretch, than ten and a share of the first tries" {
  set_time_limit(120s)
  seed = each(0..24)
  var rng = random.new(seed)
  var world = tightly_tuned_shop(seed, edit rng)
  share = Share(10 + seed % 10 * 10)
  _ = run(
    edit world,
    [:policy(:everywhere, :budget(share)), :errors(Service.all[seed % 12], 70)],
    0,
  )

  // How far each millisecond's retries are over their share, in hundredths.
  var excess = Service.all.map(_ => List.filled(15_000 + 1, 0))
  for tree in trees_in_next(edit world, 15) {
    for caller in tree.calls {
      for i, child in caller.children {
        call = tree.calls[child]
        if call.attempt > 1 {
          paid_at = tree.calls[caller.children[i - 1]].ending?.at else panic("it had failed")
          excess[Int(call.service)][paid_at] += 100
        } else if call.provoked_by is none and call.ending?.verdict != :blocked {
          excess[Int(call.service)][call.sent_at] -= share
        }
      }
    }
  }

  for moments in excess {
    var worst_stretch = 0
    for over in moments {
      worst_stretch = max(worst_stretch, 0) + over
      expect worst_stretch <= 1000
    }
  }
}
