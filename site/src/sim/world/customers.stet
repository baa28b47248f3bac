// Customers' requests: how they come in, and how they end.
part of world

fn World.let_customer_in(edit self) {
  @until_next_customer -= @settings.traffic
  if @until_next_customer > 0 { return }
  @until_next_customer += @rng.between(500, 1500)
  journey = pick_journey(edit @rng)
  @start_request(journey)
}

fn World.start_request(edit self, journey: Journey) {
  id = @ledger.start()
  @requests[id] = Request(id, journey, @now())
  @send(CallId { request: id, index: root })
}

fn pick_journey(edit rng: Rng) -> Journey {
  shares = Journey.all.map(journey => F64(journey.percent))
  Journey.all[rng.weighted(shares) else panic("the shares add up to 100")]
}

// This and `move_clock` are the two ways for a request to end. Each records that before anything
// else can happen.
fn World.answer_customer(edit self, id: Int, is_success: Bool) {
  if not @ledger.answer(id, is_success) { return }
  outcome: Outcome = if is_success { :success } else { :failure }
  record_outcome(outcome, edit @requests[id], edit @archive, edit @history.current)
}

// Moves on by a millisecond, and returns the requests whose customers have just given up.
fn World.move_clock(edit self) -> List<Int> {
  expired = @ledger.tick()
  for done, id in expired {
    invariant every number, tree in @requests {
      tree.id == number and match tree.outcome {
        some(outcome) => @ledger.has_ended_as(number, outcome)
        none => @ledger.waiting.has(number) or expired[done..].has(number)
      }
    }

    invariant every outcome: Outcome {
      @history.counted(outcome)
        == (old @history).counted(outcome) + (if outcome == :timeout { done } else { 0 })
    }

    record_outcome(:timeout, edit @requests[id], edit @archive, edit @history.current)
  }

  expired
}

// Brings a request, the list and the charts into line with the ledger. It isn't a method, since a
// World's claims don't hold until it's done.
fn record_outcome(outcome: Outcome, edit tree: Request, edit list: Archive, edit second: Period) {
  tree.outcome = outcome
  list.add(tree.id, outcome)
  second.ended_as(outcome) += 1
  if tree.is_checkout() {
    second.checkouts_ended += 1
    if outcome == :success { second.checkouts_served += 1 }
  }
}

// The latest requests that have ended. Each stays in `requests` at least until the next call.
pub fn World.list_ended(edit self) -> List<Summary> {
  claim every row in result { @ledger.has_ended_as(row.id, row.outcome) }

  ids = @archive.list()
  ids.map(id => @requests[id].summary() else panic("only an ended request is archived"))
}
