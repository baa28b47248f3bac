import ./request { Call, Work }

pub fn slowness_of(service: Service) -> Origin {
  work = Work { started_at: 0, ms: 2, usual_ms: 1 }
  :slowness(Slowness(Call { service, sent_at: 0, work }))
}

fn failing(service: Service, origin: Origin, count: Size) -> List<Failure> {
  List.filled(count, Failure { service, origin })
}

const database = Origin.service(:product_db)

test "the service with the most failures isn't the cause if they began below it" {
  failures = failing(:gateway, database, 500) + failing(:product_db, database, 3)
  expect causes(failures) == [database]
  expect standing(:gateway, failures) == :symptom
  expect standing(:product_db, failures) == :cause
  expect standing(:cart, failures) == :healthy
}

test "a service can be a cause while something that it calls is another" {
  failures = failing(:catalog, :service(:catalog), 4)
    + failing(:catalog, database, 5)
    + failing(:product_db, database, 5)
  expect causes(failures) == [database, :service(:catalog)]
  expect main_origin(:catalog, failures) == database
}

test "a slow service is named although only its callers time out" {
  expect causes(failing(:catalog, database, 3)) == [database]
}

test "three failures from a service's slowness name it, though its failed calls began below it" {
  passed_on = failing(:catalog, database, 4)
  slow = slowness_of(:catalog)
  expect causes(passed_on + failing(:search, slow, 2)) == [database]
  expect causes(passed_on + failing(:search, slow, 3)) == [database, :service(:catalog)]
  expect causes(passed_on + failing(:search, slow, 5)) == [:service(:catalog), database]
}

test "a service's slowness and its errors count together, and it's named once" {
  failures = failing(:catalog, database, 4)
    + failing(:catalog, :service(:catalog), 2)
    + failing(:catalog, slowness_of(:catalog), 3)
  expect causes(failures) == [:service(:catalog), database]
  expect main_origin(:catalog, failures) == slowness_of(:catalog)
}

test "a service that's only overloaded isn't named while all of its failed calls began below it" {
  failures = failing(:search, :service(:catalog), 9) + failing(:catalog, database, 3)
  expect causes(failures) == [database]
}

test "a timeout that's too short is named in place of its service" {
  failures = failing(:payments, :timeout(:payments), 3)
  expect causes(failures) == [:timeout(:payments)]
  expect standing(:payments, failures) == :symptom
}

test "two failures, or none, name nothing" {
  expect causes(failing(:product_db, database, 2)).is_empty()
  expect causes([]).is_empty() and main_origin(:gateway, []) is none
}

test "a storm needs three failures, is ranked with the other causes, and isn't held against its service" {
  storm = Origin.storm(:product_db)
  errors = failing(:cart, :service(:cart), 4)
  expect causes(failing(:product_db, storm, 2) + failing(:product_db, database, 2)).is_empty()
  expect causes(errors + failing(:product_db, storm, 3)) == [:service(:cart), storm]
  expect causes(errors + failing(:gateway, storm, 5)) == [storm, :service(:cart)]
  expect standing(:product_db, failing(:product_db, storm, 3)) == :symptom
}
