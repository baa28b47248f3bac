const rest_ms = 2000

fn pass_at(edit breaker: Breaker, now: Int) -> Pass {
  breaker.admit(now) else panic("the breaker stopped the call")
}

fn make_calls(edit breaker: Breaker, count: Int, is_success: Bool, now: Int = 0) {
  for _ in 0..count {
    pass = pass_at(edit breaker, now)
    breaker.record(pass, is_success, now, rest_ms)
  }
}

fn enabled() -> Breaker {
  var breaker = Breaker()
  breaker.set_enabled(true)
  breaker
}

fn opened() -> Breaker {
  var breaker = enabled()
  make_calls(edit breaker, 10, false)
  breaker
}

test "it opens at ten failures among the last twenty calls" {
  for successes in [10, 11] {
    var breaker = enabled()
    make_calls(edit breaker, 9, false)
    make_calls(edit breaker, successes, true)
    expect not breaker.is_open
    make_calls(edit breaker, 1, false)
    expect breaker.is_open == (successes == 10)
  }
}

test "it passes nothing while it rests, and then just three trials" {
  var breaker = opened()
  expect breaker.admit(1999) is none
  for _ in 0..3 { expect pass_at(edit breaker, 2000).is_trial }
  expect breaker.admit(60_000) is none
}

test "three good trials close it" {
  var breaker = opened()
  make_calls(edit breaker, 2, true, now: 2000)
  expect breaker.is_open
  make_calls(edit breaker, 1, true, now: 2000)
  expect not breaker.is_open and not pass_at(edit breaker, 2000).is_trial
}

test "one bad trial starts another rest, and the others' late answers don't count" {
  var breaker = opened()
  late = pass_at(edit breaker, 2000)
  make_calls(edit breaker, 1, false, now: 2100)
  expect breaker.admit(4099) is none
  make_calls(edit breaker, 2, true, now: 4100)
  breaker.record(late, true, 4100, rest_ms)
  expect breaker.is_open
}

test "switching it off closes it, and then it never opens" {
  var breaker = opened()
  breaker.set_enabled(false)
  make_calls(edit breaker, 50, false)
  expect not breaker.is_open
}
