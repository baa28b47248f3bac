import random
import ../sim/diagnosis { Tally, Wait, slowness_of }
import ../sim/helpers { random_change, record_trees, recount, tightly_tuned_shop }
import ../sim/history { Counts }
import ../sim/request { Call, Request, Verdict }
import ../sim/settings { RestSeconds }

fn database_evidence(counts: Counts, cause: Origin = :service(:product_db)) -> List<Text> {
  var window = Period { seconds: 3 }
  window.counts(:product_db) = counts
  evidence(cause, window)
}

test "the evidence gives each measurement that's out of line" {
  counts = Counts {
    first_tries: 90,
    retries: 810,
    blocked: 15,
    jobs: 60,
    errors: 15,
    work_ms: 12_000,
  }

  expect database_evidence(counts) == [
    "Its own work takes 200 ms a call, up from 40 ms.",
    "It gets 300 calls a second, and can handle 20.",
    "25% of its own work ends in an error.",
    "90% of its calls come from retries.",
    "Its breaker stops 5 calls a second.",
  ]
}

test "a database that's only overloaded isn't called slow" {
  counts = Counts { first_tries: 330, jobs: 300, work_ms: 12_000 }
  expect database_evidence(counts) == ["It gets 110 calls a second, and can handle 100."]
}

test "a storm's evidence gives the calls, the first tries and what the service can handle" {
  counts = Counts { first_tries: 45, retries: 1155, jobs: 291, work_ms: 11_931 }
  expect database_evidence(counts, :storm(:product_db)) == [
    "It gets 400 calls a second, and can handle 97.",
    "Of the calls that it gets, 15 are first tries.",
  ]
}

test "a storm that's named only for stopped calls says so" {
  expect database_evidence(Counts { blocked: 90 }, :storm(:product_db)) == [
    "It gets 0 calls a second, and can handle 100.",
    "Of the calls that it gets, 0 are first tries.",
    "Its breaker stops 30 calls a second.",
  ]
}

test "every kind of cause says how many retries its service's budget refuses, if there are any" {
  cause = each(Origin.service(:product_db), Origin.timeout(:product_db), Origin.storm(:product_db))
  (refused, rate) = each((96, "32 retries"), (3, "1 retry"), (1, "under 1 retry"))
  expect database_evidence(Counts { refused }, cause)
    == database_evidence(Counts {}, cause) + ["Its budget refuses {rate} a second."]
}

fn evidence_from(failures: List<Failure>, cause: Origin, counts: Counts = Counts {}) -> List<Text> {
  var window = Period { seconds: 3, failures }
  window.counts(cause.place()) = counts
  evidence(cause, window)
}

fn failing(count: Size, service: Service, verdict: Verdict, origin: Origin) -> List<Failure> {
  List.filled(count, Failure { service, origin, verdict })
}

fn timed_out(service: Service, origin: Origin, ms: Int, losses: [(Origin, Int)]) -> Failure {
  var lost = Tally()
  for (owner, lost_ms) in losses { lost.add(owner, lost_ms) }
  Failure { service, origin, verdict: :timed_out, wait: Frozen.of(Wait { ms, lost }) }
}

const database = Origin.service(:product_db)

test "the calls that breakers above a cause stop are counted only if they're blamed on it" {
  failures = failing(60, :search, :blocked, database)
    + failing(30, :catalog, :blocked, slowness_of(:product_db))
    + failing(12, :search, :failed, database)
    + failing(9, :storefront, :blocked, :service(:storefront))
  expect evidence_from(failures, database)
    == ["After its earlier failures, breakers above it stop 30 calls a second."]
  expect evidence_from(failures + failing(1, :product_db, :blocked, database), database, Counts {
    blocked: 1,
  })
    == [
      "Its breaker stops under 1 call a second. After its earlier failures, breakers above it stop 30.",
    ]
}

test "with nothing else out of line, the evidence is the time that was lost and the full queues" {
  failures: List<Failure> = [
    timed_out(:catalog, database, 100, [(database, 30), (:service(:catalog), 10)]),
    timed_out(:search, database, 300, [(database, 150)]),
    timed_out(:cart, :service(:cart), 500, [(:service(:cart), 500)]),
  ]
  refused = failing(4, :gateway, :rejected, database) + failing(2, :gateway, :gave_way, database)
  expect evidence_from(failures + refused, database) == [
    "Callers give up after losing 45% of the time to Product DB.",
    "Queues that it holds up turn away 2 calls a second.",
  ]
}

test "a timeout's evidence speaks of ordinary work only if that took most of the time" {
  (cause, slow) = (Origin.timeout(:checkout), slowness_of(:payments))
  lost_ms = each(29, 30)
  waits = [
    timed_out(:checkout, cause, 100, [(slow, 30), (database, 40)]),
    timed_out(:checkout, cause, 100, [(slow, lost_ms)]),
  ]
  expected: List<Text> = if lost_ms == 29 {
    ["Callers give up although most of the time goes on ordinary work. The timeout is too short."]
  } else {
    [
      "The timeout is too short even for a healthy call.",
      "Callers give up after losing 30% of the time to Payments.",
    ]
  }

  expect evidence_from(waits, cause) == expected
}

test "a timeout that's named only for stopped calls says nothing of where the time goes" {
  cause = Origin.timeout(:checkout)
  expect evidence_from(failing(9, :checkout, :blocked, cause), cause, Counts { blocked: 9 })
    == ["Its breaker stops 3 calls a second."]
}

test "a timeout's evidence gives an average call's time at the pace of the work that was done" {
  cause = Origin.timeout(:product_db)
  expect database_evidence(Counts { jobs: 1, work_ms: 40, usual_ms: 20 }, cause)
    == ["Its own work takes about 80 ms, up from 40 ms."]
  expect database_evidence(Counts { jobs: 1, work_ms: 60, usual_ms: 60 }, cause) == []
}

test "a storm's lone call isn't rounded away, and a caller's capacity is only a ceiling" {
  expect evidence_from([], :storm(:payments), Counts { first_tries: 1 }) == [
    "It gets under 1 call a second, and can handle at most 266.",
    "Of the calls that it gets, under 1 is a first try.",
  ]
}

// What the trees of calls show of one cause, in the three seconds that its evidence covers.
data Seen { cause: Origin, counts: Counts, blamed: List<Blamed> }

// A failed call that was blamed on the cause. A call that failed below it in its last millisecond
// may have done so before or after it, so that one's work counts as both ordinary and lost.
data Blamed { service: Service, verdict: Verdict, ms: Int, ordinary_ms: Int, lost_ms: Int }

// The work that a call had had done by some time, less any slowdown and any calls that had failed.
fn ordinary_ms(call: Call, tree: Request, until: Int, failed_by: Int) -> Int {
  work = call.work else return 0
  own = ((until - work.started_at).clamp(0, work.ms) * work.usual_ms).ceil_div(work.ms)
  children = call.children.map(index => tree.calls[index])
  own + children.sum(child => if has_failed(child, failed_by) {
    0
  } else {
    ordinary_ms(child, tree, until, failed_by)
  })
}

fn has_failed(call: Call, by_time: Int) -> Bool {
  call.ending is some(ending) and ending.origin is not none and ending.at <= by_time
}

fn look_at(cause: Origin, trees: [Request], now: Int) -> Seen {
  var blamed = List<Blamed>()
  for tree in trees {
    for call in tree.calls {
      ending = call.ending else continue
      if ending.at <= now - 3000 or ending.origin?.culprit() != cause { continue }
      ms = ending.at - call.sent_at
      blamed.push(Blamed {
        service: call.service,
        verdict: ending.verdict,
        ms,
        ordinary_ms: ordinary_ms(call, tree, ending.at, ending.at - 1),
        lost_ms: ms - ordinary_ms(call, tree, ending.at, ending.at),
      })
    }
  }

  calls = trees.flat_map(tree => tree.calls.filter(call => call.service == cause.place()))
  Seen { cause, counts: recount(calls, cause.place(), now - 3000, now), blamed }
}

// Splits a sentence into its words, with # for each figure, and those figures. "Under 1" is -1.
fn read_sentence(sentence: Str) -> (Text, List<Int>) {
  var shape = List<Text>(), figures = List<Int>()
  plain = sentence.replace("under 1", "-1").replace("1 call ", "1 calls ").replace(",", "")
  for word in plain.words() {
    if word.replace("%", "").to_float() is some(figure) {
      shape.push("#")
      figures.push(figure.round().to_int() else panic("it's a number"))
    } else {
      shape.push(word)
    }
  }

  (shape.join(" "), figures)
}

// Whether a figure is the rate for this many in three seconds.
fn is_rate(figure: Int, count: Int) -> Bool {
  if count == 1 { figure == -1 } else { (figure * 3 - count).abs() <= 1 }
}

fn is_share(figure: Int, part: Int, whole: Int) -> Bool {
  part > 0 and (figure * whole - part * 100).abs() < whole
}

// The trees don't keep whose fault a wait was at the time, so this only sets a limit.
fn could_have_lost(percent: Int, calls: [Blamed]) -> Bool {
  percent > 0 and (percent - 1) * calls.sum(call => call.ms) < 100 * calls.sum(call => call.lost_ms)
}

fn is_capacity(figure: Int, seen: Seen) -> Bool {
  service = seen.cause.place()
  ms = if seen.counts.jobs == 0 { service.work_ms } else { seen.counts.work_ms / seen.counts.jobs }
  figure == service.workers * 1000 / ms
}

// A sentence that isn't listed here counts as false.
fn is_true(sentence: Str, seen: Seen) -> Bool {
  (shape, figures) = read_sentence(sentence)
  (service, counts, failed) = (seen.cause.place(), seen.counts, seen.blamed)
  given_up = failed.filter(call => call.verdict == :timed_out and call.service == service)
  healthy_ms = shop.usual_total_ms(service, :buy)
  if shape.strip_prefix("Callers give up after losing # of the time to ") is some(culprit) {
    if culprit == words.origin(seen.cause) {
      return could_have_lost(figures[0], failed.filter(call => call.verdict == :timed_out))
    }

    return could_have_lost(figures[0], given_up)
      and Service.all.any(
        other => culprit.contains(other.label) and shop.route(service, other) is not none
      )
  }

  match shape[..] {
    "Its own work takes # ms a call up from # ms" | "Its own work takes # s a call up from # ms" =>
      sentence.contains(" {words.duration(counts.work_ms / counts.jobs)} ")
        and counts.work_ms / counts.jobs > figures[1]
        and figures[1] == service.work_ms
    "Its own work takes about # ms up from # ms" => (
      figures[0] * counts.usual_ms - service.work_ms * counts.work_ms
    ).abs() < counts.usual_ms and figures[0] > figures[1] == service.work_ms
    "Its own work takes about # s up from # ms" =>
      service.work_ms * counts.work_ms > 999 * counts.usual_ms and figures[1] == service.work_ms
    "It gets # calls a second and can handle #" => is_rate(figures[0], counts.calls())
      and is_capacity(figures[1], seen)
      and shop.callees(service).is_empty()
    "It gets # calls a second and can handle at most #" =>
      is_rate(figures[0], counts.calls()) and is_capacity(figures[1], seen)
    "Of the calls that it gets # are first tries" | "Of the calls that it gets # is a first try" =>
      is_rate(figures[0], counts.first_tries)
    "# of its own work ends in an error" => is_share(figures[0], counts.errors, counts.jobs)
    "# of its calls come from retries" => is_share(figures[0], counts.retries, counts.calls())
    "Its breaker stops # calls a second" => is_rate(figures[0], counts.blocked)
    "Its budget refuses # retries a second" | "Its budget refuses # retry a second" =>
      is_rate(figures[0], counts.refused)
    "After its earlier failures breakers above it stop # calls a second"
      | "After its earlier failures breakers above it stop #" => is_rate(
        figures[0],
        failed.count(call => call.verdict == :blocked and call.service != service),
      )
    "Queues that it holds up turn away # calls a second" =>
      is_rate(figures[0], failed.count(call => call.verdict is :rejected | :gave_way))
    "The timeout is too short even for a healthy call" => given_up.any(call => call.ms < healthy_ms)
    "Callers give up although most of the time goes on ordinary work" =>
      given_up.sum(call => call.ordinary_ms) * 2 > given_up.sum(call => call.ms)
    "The timeout is too short" =>
      given_up.any(call => call.ms < healthy_ms or call.ordinary_ms * 3 >= call.ms * 2)
    else => false
  }
}

fn audit_evidence(facts: [Text], seen: Seen) {
  expect not facts.is_empty()
  said = facts.join(" ") + " "
  sentences = said.split_text(". ").list().filter(sentence => not sentence.is_empty())
  expect sentences.filter(sentence => not is_true(sentence, seen)) == []

  // Calls that breakers stopped are never passed over.
  for call in seen.blamed.filter(call => call.verdict == :blocked) {
    expect said.contains(
      if call.service == seen.cause.place() { "Its breaker" } else { "above it" }
    )
  }

  // Nor does a timeout hide its service's slowed work.
  if seen.cause is :timeout(_) {
    expect said.contains("Its own work takes") == (seen.counts.work_ms > seen.counts.usual_ms)
  }
}

test "each sentence of the evidence is true of the calls in its three seconds, whatever is changed" {
  set_time_limit(120s)

  // With the last seed, a call and the one below it time out in the same millisecond.
  seed = each(each(0..36), 128)
  var rng = random.new(seed), trees = Map<Int, Request>()
  var world = tightly_tuned_shop(seed, edit rng)
  world.apply(:policy(:everywhere, :rest(RestSeconds(rng.between(1, 10)))))
  world.apply(:policy(:only(Service.all[rng.below(12)]), :budget(10)))
  world.apply(:checkouts_first(rng.chance(0.3)))
  if seed % 3 == 0 { world.apply(:policy(:everywhere, :breaker(true))) }
  for second in 0..40 {
    if second % 2 == 0 {
      world.apply(random_change(Service.all[seed / 3 % 12], edit rng))
    }

    record_trees(edit world, 1, edit trees)
    if second < 2 { continue }
    (now, window) = (world.now(), world.history.window())
    recent = trees.values()
      .filter(tree => tree.calls.any(call => (call.finished_at else now) > now - 3000))
    for cause in diagnosis.causes(window.failures) {
      audit_evidence(evidence(cause, window), look_at(cause, recent, now))
    }
  }
}
