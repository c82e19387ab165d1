test "a food overlaps itself, its groups and its members" {
  expect overlaps("meat", "meat")
  expect overlaps("meat", "meat/pork/ham")
  expect overlaps("meat/pork/ham", "meat")
}

test "a food doesn't overlap its neighbors, or a name that only starts the same way" {
  expect not overlaps("meat/pork", "meat/beef")
  expect not overlaps("egg", "eggplant")
  expect not overlaps("eggplant", "egg")
}

expect group_of("meat/pork/ham") == "meat/pork"
expect group_of("meat") is none
