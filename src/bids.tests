import ./fixtures { crated_day, crates, fixture_day, fixture_network, joint, solo }

fn seal(bid: Bid) -> SealedBid { bid.seal("a", fixture_network(), fixture_day()) }
fn seal_crated(bid: Bid) -> SealedBid { bid.seal("a", fixture_network(), crated_day()) }

test "a bid is for the whole load" {
  expect seal(solo("school", "milk", 7)).pickups
    == [Pickup { request: "a", load: "milk", kitchen: "school", kg: 50, points: 7 }]
}

test "a bid has to name a load and a kitchen that exist" {
  expect seal(solo("school", "cake", 7)) fails :unknown_load("cake")
  expect seal(solo("cafe", "milk", 7)) fails :unknown_kitchen("cafe")
}

test "a joint bid's shares have to add up to the load" {
  expect seal(joint("rice", [("temple", 60, 1), ("school", 40, 2)])).price() == 3

  kg = each(39, 41, Int.max_value())
  expect seal(joint("rice", [("temple", 60, 1), ("school", kg, 2)])) fails :not_whole_load("rice")
  expect seal(joint("rice", [("temple", 60, 1)])) fails :not_whole_load("rice")
  expect seal(joint("rice", [])) fails :not_whole_load("rice")
}

test "a kitchen can't be its own partner" {
  expect seal(joint("rice", [("school", 50, 30), ("school", 50, 30)])) fails :repeated_kitchen(
    "school"
  )
}

test "only small kitchens can bid jointly, but any can bid alone" {
  network = Network { ..fixture_network(), small_kitchen_meals: 300 }
  _ = joint("rice", [("school", 50, 1), ("temple", 50, 1)]).seal("a", network, fixture_day())
  _ = solo("shelter", "rice", 1).seal("a", network, fixture_day())
  expect joint("rice", [("school", 50, 1), ("shelter", 50, 1)])
    .seal("a", network, fixture_day()) fails :not_small("shelter")
}

test "a bid can ask for no more of a bonus than its load offers" {
  expect seal(solo("temple", "beans", -20)).price() == -20
  expect seal(solo("temple", "beans", each(-21, Int.min_value()))) fails :bonus_not_offered("beans")
  expect seal(solo("temple", "rice", -1)) fails :bonus_not_offered("rice")
  expect seal(joint("beans", [("school", 50, -10), ("temple", 50, -11)])) fails :bonus_not_offered(
    "beans"
  )
}

test "partners can't pay each other through a bid" {
  expect seal(joint("beans", [("school", 50, 0), ("temple", 50, -10)])).price() == -10
  expect seal(joint("beans", [("school", 50, 10), ("temple", 50, -10)])) fails :pays_and_asks(
    "beans"
  )
}

test "a joint bid can't break a crate" {
  _ = seal_crated(joint("rice", [("temple", 60, 1), ("school", 40, 2)]))
  _ = seal_crated(joint("milk", [("temple", 49, 1), ("school", 1, 2)]))

  broken = joint("rice", [("shelter", 50, 1), ("temple", 25, 1), ("school", 25, 1)])
  expect seal_crated(broken) fails :broken_crate("rice")
}

test "a part bid ranks by what the whole load would cost, even past 64 bits" {
  expect seal_crated(crates("school", "rice", each(1, 10), at: 12)).rank == 120
  expect seal_crated(crates("school", "rice", 1, at: Int.max_value())).rank
    == i128(Int.max_value()) * 10
}

test "a part bid needs a known kitchen, a load with crates, and no shares" {
  expect seal_crated(crates("school", "cake", 1, at: 1)) fails :unknown_load("cake")
  expect seal_crated(crates("cafe", "rice", 1, at: 1)) fails :unknown_kitchen("cafe")
  expect seal_crated(crates("school", "milk", 1, at: 1)) fails :no_crates("milk")

  both = Bid { ..crates("school", "rice", 1, at: 1), shares: solo("school", "rice", 1).shares }
  expect seal_crated(both) fails :part_with_shares
}

test "a part bid asks for at least its minimum, and at most the load" {
  _ = seal_crated(crates("school", "rice", 10, at: 1, min: 10))

  (count, least) = each((11, 1), (0, 1), (0, 0), (2, 3), (2, 0), (-1, -1), (Int.max_value(), 1))
  bid = crates("school", "rice", count, at: 1, min: least)
  expect seal_crated(bid) fails :crates_out_of_range("rice", 10)
}

test "a part bid's bonus is limited as if it were for every crate" {
  expect seal_crated(crates("temple", "beans", 5, at: -4)).rank == -20

  greedy = crates("temple", "beans", 1, at: each(-5, Int.min_value()))
  expect seal_crated(greedy) fails :bonus_not_offered("beans")
}

test "a kitchen needn't be small to bid for part of a load" {
  network = Network { ..fixture_network(), small_kitchen_meals: 0 }
  _ = crates("shelter", "rice", 1, at: 1).seal("a", network, crated_day())
}

test "any bid reads back from its JSON" (bid: Bid) {
  expect json.decode_strict<Bid>(json.encode(bid)) == bid
}

test "a bid's JSON has only the fields of its kind" {
  expect json.encode(solo("school", "rice", 7))
    == `{"load":"rice","shares":[{"kitchen":"school","points":7}]}`
  expect json.encode(crates("school", "rice", 4, at: 7))
    == `{"load":"rice","kitchen":"school","crates":4,"min_crates":1,"points_per_crate":7}`
}
