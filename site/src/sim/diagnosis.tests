fn failing(service: Service, origin: Origin, count: Size) -> List<Failure> {
  List.filled(count, Failure { service, origin })
}

const database = Origin.service(:product_db)

test "the service with the most failures isn't the cause if they began below it" {
  failures = failing(:gateway, database, 500) + failing(:product_db, database, 3)
  expect causes(failures) == [database]
  expect standing(:gateway, failures) == :symptom
  expect standing(:product_db, failures) == :cause
  expect standing(:cart, failures) == :healthy
}

test "a service can be a cause while something that it calls is another" {
  failures = failing(:catalog, :service(:catalog), 4)
    + failing(:catalog, database, 5)
    + failing(:product_db, database, 5)
  expect causes(failures) == [database, :service(:catalog)]
  expect main_origin(:catalog, failures) == database
}

test "a slow service is named although only its callers time out" {
  expect causes(failing(:catalog, database, 3)) == [database]
}

test "a slow service isn't named while all of its own failed calls began below it" {
  failures = failing(:search, :service(:catalog), 9) + failing(:catalog, database, 3)
  expect causes(failures) == [database]
}

test "a timeout that's too short is named in place of its service" {
  failures = failing(:payments, :timeout(:payments), 3)
  expect causes(failures) == [:timeout(:payments)]
  expect standing(:payments, failures) == :symptom
}

test "two failures, or none, name nothing" {
  expect causes(failing(:product_db, database, 2)).is_empty()
  expect causes([]).is_empty() and main_origin(:gateway, []) is none
}
