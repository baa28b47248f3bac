import ../sim/request { Ending, Work }

fn outline(call: Call, now: Int) -> List<Text> {
  spans(call, now).map(span => "{span.activity.name} {span.from}-{span.to}")
}

test "a call's bar follows it from the queue until it finishes" {
  var call = Call { service: :cart, sent_at: 100 }
  expect outline(call, 120) == ["queued 100-120"]
  call.work = Work { started_at: 130, ms: 20, usual_ms: 10 }
  expect outline(call, 140) == ["queued 100-130", "working 130-140"]
  call.abandoned_at = 200
  call.finished_at = 260
  expect outline(call, 999)[1..]
    == ["working 130-150", "waiting 150-200", "waiting_in_vain 200-260"]
  call.abandoned_at = 90
  expect outline(call, 999)[1..] == ["working_in_vain 130-150", "waiting_in_vain 150-260"]
}

test "the story says what the customer saw" {
  var request = Request(1, :buy, 1000)
  request.end(root, Ending { verdict: :succeeded, at: 1170 })
  expect story(request) == "The customer was served in 170 ms."
  request.end(root, Ending { verdict: :timed_out, at: 4000, origin: :service(:payments) })
  expect story(request) == "The customer gave up after 3 s. What lost the most time: Payments."
  expect timeline(request, 5000).percent(4000) == 75.0
  request.end(root, Ending { verdict: :gave_way, at: 1040, origin: :storm(:product_db) })
  expect story(request)
    == "The customer waited 40 ms in the Gateway's queue, and then lost their place to a checkout. What held it up: Retry storm at Product DB."
}

test "a call that gives way after its timeout has a row to say so, before any refusal" {
  var request = Request(1, :search, 0)
  search = request.add_call(root, :search, 10)
  verdict = each(Verdict.timed_out, Verdict.gave_way)
  request.end(search, Ending { verdict, at: 510, origin: :service(:product_db) })
  request.give_way(search, 510)
  request.refuse_retry(search)
  note: List<Text> = if verdict == :timed_out { ["Gave way to a checkout"] } else { [] }
  expect items(request, root)[0].children.map(item => item.label)
    == ["Search"] + note + ["No retry: budget spent"]
}

test "a row's kind and its call can be read back from its id" (kind: RowKind, index: Size) {
  id = RowId { kind, index }
  expect RowId.read(id.text()) == id
}
