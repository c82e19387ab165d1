import ./fixtures {
  balances, crated_day, crates, fixture_day, fixture_network, solo, two_spellings,
}
import ./network { Kitchen }
import ./settlement { Statement }

fn fixture_auction() -> Auction { Auction.open(fixture_network(), fixture_day()) }

test "spent points come back by meals served, to losers and winners alike" {
  var auction = fixture_auction()
  auction.submit("a", [solo("temple", "rice", 50)])
  auction.submit("b", [solo("school", "milk", 21)])
  settled = auction.settle()

  expect settled.statements == [
    Statement { kitchen: "temple", opening: 100, spent: 50, bonus: 0, returned: 21, closing: 71 },
    Statement { kitchen: "shelter", opening: 100, spent: 0, bonus: 0, returned: 43, closing: 143 },
    Statement { kitchen: "school", opening: 30, spent: 21, bonus: 0, returned: 7, closing: 16 },
  ]

  expect balances(settled.next) == [71, 143, 16]
  expect settled.next.kitchens["temple"].excludes == ["meat"]
  expect settled.unclaimed_loads == ["beans", "stew"]
}

test "a day with no bids changes nothing" {
  expect fixture_auction().settle().next == fixture_network()
}

test "a network with no kitchens leaves every load unclaimed" {
  network = Network { ..fixture_network(), kitchens: Map<Name, Kitchen>(), fund: 5 }
  settled = Auction.open(network, Day { ..fixture_day(), reports: Map() }).settle()
  expect settled.unclaimed_loads.size == 4 and settled.next == network
}

test "points spent on a day with no meals come back on the next day that has some" {
  var holiday = fixture_day()
  for name in holiday.reports.keys() { holiday.reports[name].meals = 0 }
  var auction = Auction.open(fixture_network(), holiday)
  auction.submit("a", [solo("temple", "rice", 50)])
  network = auction.settle().next
  expect balances(network) == [50, 100, 30] and network.fund == 50

  later = Auction.open(network, fixture_day()).settle().next
  expect balances(later) == [65, 130, 35] and later.fund == 0
}

test "a request can't be entered twice, but a refused one can be tried again" {
  var auction = fixture_auction()
  expect auction.submit("a", [solo("temple", "cake", 5)]) fails :unknown_load("cake")
  auction.submit("a", [solo("temple", "rice", 5)])
  expect auction.submit("a", [solo("temple", "beans", 5)]) fails :repeated_request
  expect auction.settle().pickups.map(pickup => pickup.load) == ["rice"]
}

test "an auction doesn't open on a bad network or a bad day" {
  expect Auction.open(
    Network { ..fixture_network(), fund: Int.max_value() },
    fixture_day(),
  ) fails network.NetworkError.too_many_points
  expect Auction.open(fixture_network(), Day {
    ..fixture_day(),
    reports: Map(),
  }) fails day.DayError.missing_report("temple")
}

test "an auction doesn't open on a load that isn't a whole number of crates" {
  var uneven = fixture_day()
  uneven.loads["rice"].crate_kg = each(30, 0)
  expect Auction.open(fixture_network(), uneven) fails DayError.uneven_crates("rice")
}

test "an auction doesn't open with pork listed beside meat/pork" {
  var network = fixture_network()
  (at, name) = each((network.foods.size, "pork"), (0, "Pork"))
  network.foods.insert(at, name)
  expect Auction.open(network, fixture_day()) fails NetworkError.missing_group(name, "meat/pork")
}

test "an auction doesn't open with a food listed under two spellings" {
  (first, second) = each(two_spellings)
  var network = fixture_network()
  network.foods += [first, second]
  expect Auction.open(network, fixture_day()) fails NetworkError.two_spellings(first, second)
}

test "an auction doesn't open with İşkembe listed beside meat/işkembe" {
  var network = fixture_network()
  network.foods += ["İşkembe", "meat/işkembe"]
  expect Auction.open(network, fixture_day()) fails NetworkError.missing_group(
    "İşkembe",
    "meat/işkembe",
  )
}

fn wins(settled: Settlement) -> List<Text> {
  settled.pickups.map(pickup => "{pickup.kitchen} {pickup.load}")
}

test "an either-or request wins only its highest choice, though both would fit" {
  var auction = fixture_auction()
  auction.submit("staple", [solo("temple", "rice", 10), solo("temple", "beans", 11)])
  auction.submit("b", [solo("shelter", "rice", 1)])
  settled = auction.settle()
  expect wins(settled) == ["temple beans", "shelter rice"]
  expect settled.lost_bids.map(lost => lost.obstacle) == [:other_choice_won]
}

test "of two equal choices, the first is preferred" {
  var auction = fixture_auction()
  auction.submit("staple", [solo("temple", "beans", 10), solo("temple", "rice", 10)])
  expect wins(auction.settle()) == ["temple beans"]
}

test "an either-or request falls back on its next choice" {
  var auction = fixture_auction()
  auction.submit("any", [
    solo("temple", "stew", 30),
    solo("temple", "rice", 20),
    solo("temple", "beans", 10),
  ])
  auction.submit("b", [solo("shelter", "rice", 21)])
  expect wins(auction.settle()) == ["shelter rice", "temple beans"]
}

test "once a choice wins a crate, the others lose, even for the same load" {
  var auction = Auction.open(fixture_network(), crated_day())
  auction.submit("any", [
    crates("temple", "rice", 1, at: 3),
    crates("temple", "rice", 5, at: 2),
    solo("temple", "beans", 10),
  ])
  settled = auction.settle()
  expect settled.pickups.map(pickup => pickup.kg) == [10]
  expect settled.lost_bids.map(lost => lost.obstacle) == [:other_choice_won, :other_choice_won]
}

test "a request with a bad choice, or with none, is refused whole" {
  var auction = fixture_auction()
  expect auction.submit("a", []) fails :no_bids
  expect auction.submit("a", [
    solo("temple", "rice", 5),
    solo("temple", "cake", 5),
  ]) fails :unknown_load("cake")
  expect auction.settle().pickups.is_empty()
}

test "the fund pays a bonus on a quiet day, and is refilled before points are returned" {
  var quiet =
    Auction.open(Network { ..fixture_network(), fund: 25, fund_target: 25 }, fixture_day())
  quiet.submit("a", [solo("temple", "beans", -20)])
  network = quiet.settle().next
  expect balances(network) == [120, 100, 30] and network.fund == 5

  var busy = Auction.open(network, fixture_day())
  busy.submit("a", [solo("shelter", "rice", 30)])
  later = busy.settle().next
  expect balances(later) == [123, 76, 31] and later.fund == 25
}
