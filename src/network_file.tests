import ./network { Kitchen, Name }

test "a target counts however its name is written, and a kitchen of that name doesn't" {
  untargeted = `{"foods": [], "kitchens": {"fund_target": {"points": 0}}, "fund": 5}`
  expect parse(untargeted) fails MissingTarget {}

  name = each(`"fund_target"`, `"fund\u005ftarget"`)
  expect parse(untargeted.replace(`"fund": 5`, "\"fund\": 5, {name}: 0")).fund == 5
}

test "any network reads back from its file" (network: Network) {
  expect parse(format(network)) == network
}

test "leaving out the target doesn't leave out a kitchen of that name" {
  kitchens = Map.of_pairs([(Name("fund_target"), Kitchen { points: 0 })])
  network = Network { foods: [], kitchens }
  expect format(network).count("fund_target") == 1 and parse(format(network)) == network
}
