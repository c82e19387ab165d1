import ./fixtures { fixture_day, fixture_network }

test "each kind of storage has its own room" {
  room = Room { dry: 1, chilled: 2, frozen: 3 }
  expect Storage.all.map(storage => Int(room.for_storage(storage))) == [1, 2, 3]
}

test "the reports have to match the network's kitchens" {
  var day = fixture_day()
  day.validate(fixture_network())

  day.reports["stranger"] = Report { meals: 1 }
  expect day.validate(fixture_network()) fails :unexpected_report("stranger")

  day.reports.swap_remove("school")
  expect day.validate(fixture_network()) fails :missing_report("school")
}

test "a load of a misspelled food is refused" {
  var day = fixture_day()
  day.loads["stew"].contains = ["beans", "pork"]
  expect day.validate(fixture_network()) fails :unlisted_food("pork")
}

test "the meals have to fit in an Int" {
  var day = fixture_day()
  day.reports["school"].meals = Int.max_value()
  expect day.validate(fixture_network()) fails :too_many_meals
}

test "a crate has to weigh at least 1 kg, and divide its load" {
  var day = fixture_day()
  day.loads["rice"].crate_kg = each(1, 25, 100)
  day.validate(fixture_network())

  day.loads["rice"].crate_kg = each(30, 200, 0, -1, -25, Int.min_value())
  expect day.validate(fixture_network()) fails :uneven_crates("rice")
}
