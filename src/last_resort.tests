import ./auction { Auction }
import ./bids { Bid }
import ./day { Day, DayError, Room }
import ./fixtures { crated_day, crates, fixture_network, joint, solo }
import ./settlement { Leftover, Settlement }

const ample = Room { dry: 1000, chilled: 1000, frozen: 1000 }

fn day_with(kitchen: Name, room: Room) -> Day {
  var day = Day { ..crated_day(), last_resort: kitchen }
  day.reports[kitchen].room = room
  day
}

fn settle(day: Day, bids: [Bid] = []) -> Settlement {
  var auction = Auction.open(fixture_network(), day)
  for at, bid in bids { auction.submit("r{at}", [bid]) }
  auction.settle()
}

fn handed_over(settled: Settlement) -> List<Text> {
  settled.handovers.map(handover => "{handover.load} {handover.kg}")
}

test "the last resort gets unclaimed loads and leftover crates, in the day's order" {
  bids = [crates("temple", "rice", 3, at: 1), solo("temple", "beans", -2)]
  settled = settle(day_with("shelter", ample), bids)
  expect settled.handovers == [
    Handover { load: "rice", kitchen: "shelter", kg: 70, crates: 7 },
    Handover { load: "milk", kitchen: "shelter", kg: 50 },
    Handover { load: "stew", kitchen: "shelter", kg: 80, crates: 4 },
  ]

  expect settled.pickups.map(pickup => pickup.kitchen) == ["temple", "temple"]
  expect settled.unclaimed_loads == [] and settled.leftovers == []
}

test "it earns no bonus, even for a load that it asked one for" {
  settled = settle(day_with("shelter", ample), [solo("shelter", "beans", -20)])
  expect handed_over(settled).has("beans 100")
  expect settled.lost_bids.map(lost => lost.obstacle) == [:bonus_unfunded]
  expect settled.next == fixture_network()
}

test "food that it has excluded stays behind" {
  day = day_with("temple", ample)
  expect handed_over(settle(day)) == ["rice 100", "beans 100", "milk 50"]
  expect settle(day).unclaimed_loads == ["stew"]
  expect settle(day, [crates("school", "stew", 1, at: 1)]).leftovers
    == [Leftover { load: "stew", kg: 60, crates: 3 }]
}

fn taken_with_room(dry: Capacity, chilled: Capacity, frozen: Capacity) -> Text {
  handed_over(settle(day_with("shelter", Room { dry, chilled, frozen }))).join(", ")
}

// The rice has crates of 10 kg, the beans and the stew of 20 kg, and the milk has none.
test taken_with_room {
  200, 50, 80 => "rice 100, beans 100, milk 50, stew 80"
  199, 49, 79 => "rice 100, beans 80, stew 60"
  119, 0, 20  => "rice 100, stew 20"
  99, 0, 19   => "rice 90"
  9, 0, 0     => ""
}

test "the rest of a load that only partly fits is left over" {
  settled = settle(day_with("shelter", Room { dry: 45 }))
  expect settled.leftovers == [Leftover { load: "rice", kg: 60, crates: 6 }]
  expect settled.unclaimed_loads == ["beans", "milk", "stew"]
}

test "a load that doesn't fit leaves the room to a later one" {
  var day = day_with("shelter", Room { dry: 99 })
  day.loads["rice"].crate_kg = none
  expect handed_over(settle(day)) == ["beans 80"]
}

test "what its own bids won takes up room first, even if it's a later load" {
  settled = settle(day_with("shelter", Room { dry: 150 }), [solo("shelter", "beans", 0)])
  expect handed_over(settled) == ["rice 50"]
}

// The shelter is the last resort, and the rice has 10 crates.
fn is_handed_rice(bids: [Bid]) -> Bool {
  settle(day_with("shelter", ample), bids).handovers.any(handover => handover.load == "rice")
}

test "it gets none of a load once its own win has made a later bid lose" {
  one_crate = crates("shelter", "rice", 1, at: 2)
  expect not is_handed_rice([one_crate, solo("temple", "rice", 19)])
  expect not is_handed_rice([one_crate, crates("temple", "rice", 10, at: 1, min: 10)])
  expect not is_handed_rice([one_crate, joint("rice", [("temple", 50, 1), ("school", 50, 1)])])

  // The reason that's given is what counts, even if the bid would have lost anyway.
  expect not is_handed_rice([one_crate, solo("school", "rice", 19)])
}

test "in a tie, only a bid that was sent after its own has a later turn" {
  one_crate = crates("shelter", "rice", 1, at: 2)
  first = crates("school", "rice", 1, at: 3)
  expect not is_handed_rice([first, one_crate, solo("temple", "rice", 20)])
  expect is_handed_rice([first, solo("temple", "rice", 20), one_crate])
}

test "a lost bid doesn't count if the last resort is in it, or it lost for another reason" {
  one_crate = crates("shelter", "rice", 1, at: 2)
  expect is_handed_rice([one_crate, joint("rice", [("temple", 50, 1), ("shelter", 50, 1)])])
  expect is_handed_rice([one_crate, crates("school", "rice", 9, at: 1, min: 9)])
  expect is_handed_rice([
    one_crate,
    crates("school", "beans", 1, at: 1),
    solo("temple", "beans", 1),
  ])
}

test "the most crates that an Int holds aren't counted one at a time" {
  var day = day_with("shelter", Room { dry: Int.max_value() - 1 })
  day.loads["rice"].kg = Int.max_value()
  day.loads["rice"].crate_kg = 1
  expect settle(day).leftovers == [Leftover { load: "rice", kg: 1, crates: 1 }]
}

test "no auction opens with a last resort that isn't in the network" {
  name = each("depot", "Shelter")
  expect Auction.open(fixture_network(), Day {
    ..crated_day(),
    last_resort: name,
  }) fails DayError.unknown_last_resort(name)
}
