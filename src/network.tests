fn network_of(take foods: List<Food>, take kitchen: Kitchen) -> Network {
  Network { foods, kitchens: Map.of_pairs([("temple", kitchen), ("hall", Kitchen { points: 1 })]) }
}

test "a kitchen excludes a load if it excludes anything in it" {
  temple = Kitchen { points: 0, excludes: ["egg", "meat"] }
  expect temple.excludes_any(["rice", "meat/pork"])
  expect not temple.excludes_any(["rice", "eggplant"])
}

test "a misspelled exclusion is refused" {
  network_of(["meat"], Kitchen { points: 5, excludes: ["meat"] }).validate()
  expect network_of(["meat"], Kitchen { points: 5, excludes: ["Meat"] })
    .validate() fails :unlisted_food("Meat")
}

test "a food in a misspelled group is refused" {
  expect network_of(["meat", "meats/pork"], Kitchen { points: 5 }).validate() fails :unlisted_food(
    "meats"
  )
}

test "a food with no group can't be named like one in another group" {
  expect network_of(["meat", "meat/chicken", "chicken"], Kitchen { points: 5 })
    .validate() fails :missing_group("chicken", "meat/chicken")

  // It makes no difference that the short name is a group itself, or comes first.
  expect network_of(["Ham", "Ham/bone", "meat", "meat/pork", "meat/pork/ham"], Kitchen {
    points: 5,
  }).validate() fails :missing_group("Ham", "meat/pork/ham")

  // A stray slash doesn't give a food a group.
  expect network_of([" ", " /pork", "meat", "meat/pork"], Kitchen { points: 5 })
    .validate() fails :missing_group(" /pork", "meat/pork")

  network_of(["rice", "rice/brown", "rice/brown/Rice"], Kitchen { points: 5 }).validate()
}

test "the total has to fit in an Int" {
  network_of([], Kitchen { points: Int.max_value() - 1 }).validate()
  expect network_of([], Kitchen { points: Int.max_value() }).validate() fails :too_many_points
}
