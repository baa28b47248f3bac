import ../sim/history { Counts }

fn database_evidence(counts: Counts, origin: Origin = :service(:product_db)) -> List<Text> {
  var window = Period { seconds: 3 }
  window.counts(:product_db) = counts
  evidence(origin, window)
}

test "the evidence gives each measurement that's out of line" {
  counts = Counts {
    first_tries: 90,
    retries: 810,
    blocked: 15,
    jobs: 60,
    errors: 15,
    work_ms: 12_000,
  }

  expect database_evidence(counts) == [
    "Its own work takes 200 ms a call, up from 40 ms.",
    "It gets 300 calls a second, and can handle 20.",
    "25% of its own work ends in an error.",
    "90% of its calls come from retries.",
    "Its breaker stops 5 calls a second.",
  ]
}

test "a database that's only overloaded isn't called slow" {
  counts = Counts { first_tries: 330, jobs: 300, work_ms: 12_000 }
  expect database_evidence(counts) == ["It gets 110 calls a second, and can handle 100."]
}

test "a storm's evidence gives the calls, the first tries and what the service can handle" {
  counts = Counts { first_tries: 45, retries: 1155, jobs: 291, work_ms: 11_931 }
  expect database_evidence(counts, :storm(:product_db)) == [
    "It gets 400 calls a second, and can handle 97.",
    "Of the calls that it gets, 15 are first tries.",
  ]
}

test "a storm that's named only for stopped calls says so" {
  expect database_evidence(Counts { blocked: 90 }, :storm(:product_db)) == [
    "It gets 0 calls a second, and can handle 100.",
    "Of the calls that it gets, 0 are first tries.",
    "Its breaker stops 30 calls a second.",
  ]
}

test "every kind of cause says how many retries its service's budget refuses, if there are any" {
  origin = each(Origin.service(:product_db), Origin.timeout(:product_db), Origin.storm(:product_db))
  (refused, rate) = each((96, "32 retries"), (3, "1 retry"), (1, "under 1 retry"))
  expect database_evidence(Counts { refused }, origin)
    == database_evidence(Counts {}, origin) + ["Its budget refuses {rate} a second."]
}
