// Recorded sessions, which catch a change that moves a call or its blame by accident. README.md
// says when to record them afresh.
import random
import ../budget { Share }
import ../diagnosis { Origin }
import ../helpers { before_forgetting_ms, random_change, tightly_tuned_shop }
import ../request { Call }
import ../shop { Service }
import ../world { World }

// A plain session starts from the usual shop. A busy one starts from a tightly tuned shop, changes
// a budget each second too, and records each call's blame.
table Recording | seconds: Int {
  plain         | 40
  busy          | 30
}

fn origin_number(origin: Origin) -> Int {
  kind = match origin {
    :service(_) => 0
    :slowness(_) => 1
    :timeout(_) => 2
    :storm(_) => 3
  }

  kind * 12 + Int(origin.place())
}

fn facts_of(call: Call, recording: Recording) -> List<Int?> {
  var facts: List<Int?> = [
    Int(call.service),
    call.sent_at,
    call.work?.started_at,
    call.ending?.at,
    call.ending.map(ending => Int(ending.verdict)),
  ]
  if recording == :busy {
    facts.push(call.ending?.origin.map(origin => origin_number(origin)))
    facts.push(call.queued_behind.map(origin => origin_number(origin)))
  }

  facts + [call.finished_at]
}

// Sums up every call of a session, in each of its seconds, as one number.
fn fingerprint(recording: Recording, seed: Int) -> Int {
  var rng = random.new(seed), sum = 0
  var world = if recording == :busy { tightly_tuned_shop(seed, edit rng) } else { World(seed) }
  for _ in 0..recording.seconds {
    world.apply(random_change(Service.all[seed % 12], edit rng))
    if recording == :busy {
      share: Share? = if rng.chance(0.5) { Share(10 * rng.between(1, 10)) } else { none }
      world.apply(:policy(:only(Service.all[rng.below(12)]), :budget(share)))
    }

    // The numbers were recorded at this stop, and run_second looks a millisecond later.
    world.advance(before_forgetting_ms)
    for _, tree in world.requests {
      for call in tree.calls {
        for fact in facts_of(call, recording) { sum = (sum * 31 + (fact else -1) + 1) % 1_000_003 }
      }
    }

    world.advance(1)
  }

  sum
}

test "in twelve plain sessions, every call has the times and the verdict that were recorded" {
  set_time_limit(120s)
  recorded = [
    456674, 602798, 465345, 860707, 913660, 543285, 834943, 651783, 788412, 477866, 90899, 595015,
  ]
  seed = each(0..recorded.size)
  expect fingerprint(:plain, seed) == recorded[seed]
}

test "in twelve busy sessions with budgets, every call has the blame that was recorded too" {
  set_time_limit(120s)
  recorded = [
    195395, 258774, 868504, 500272, 980932, 736542, 22898, 790267, 572686, 492549, 289830, 91982,
  ]
  seed = each(0..recorded.size)
  expect fingerprint(:busy, seed) == recorded[seed]
}
