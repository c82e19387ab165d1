import ./bids { Bid }
import ./fixtures { crated_day, crates, fixture_day, fixture_network, joint, solo }

// Makes each bid a request of its own, named by its position.
fn allocate_on(day: Day, bids: [Bid]) -> Ledger {
  sealed = List.filled_by(bids.size, at => bids[at].seal("{at}", fixture_network(), day))
  allocate(fixture_network(), day, sealed)
}

fn allocate_plain(bids: [Bid]) -> Ledger { allocate_on(fixture_day(), bids) }
fn allocate_crated(bids: [Bid]) -> Ledger { allocate_on(crated_day(), bids) }

fn Ledger.wins(self) -> List<Text> {
  @pickups.map(pickup => "{pickup.kitchen} {pickup.load} {pickup.points}")
}

fn Ledger.obstacles(self) -> List<Obstacle> { @lost_bids.map(lost => lost.obstacle) }

test "the highest bid wins, and only the winner pays" {
  ledger = allocate_plain([solo("temple", "rice", 20), solo("shelter", "rice", 21)])
  expect ledger.wins() == ["shelter rice 21"]
  expect ledger.lost_bids == [LostBid { request: "0", load: "rice", obstacle: :load_taken }]
  expect ledger.pool == 21 and ledger.accounts["temple"].spent == 0
}

test "the earlier of two equal bids wins" {
  ledger = allocate_plain([solo("temple", "rice", 20), solo("shelter", "rice", 20)])
  expect ledger.wins() == ["temple rice 20"]
}

test "a kitchen can spend all that it holds, and its higher bid has the first call on it" {
  ledger = allocate_plain([solo("temple", "milk", 40), solo("temple", "rice", 60)])
  expect ledger.wins() == ["temple rice 60", "temple milk 40"]

  short = allocate_plain([
    solo("temple", "milk", 41),
    solo("temple", "rice", 60),
    solo("school", "milk", 1),
  ])

  expect short.wins() == ["temple rice 60", "school milk 1"]
  expect short.obstacles() == [:short_of_points("temple")]
}

test "a load that a kitchen has excluded goes to the next bidder" {
  ledger = allocate_plain([solo("temple", "stew", 90), solo("shelter", "stew", 0)])
  expect ledger.wins() == ["shelter stew 0"]
  expect ledger.obstacles() == [:excluded_food("temple")]
}

test "a kitchen's wins add up against its room" {
  expect allocate_plain([solo("temple", "rice", 2), solo("temple", "beans", 1)]).wins().size == 2

  ledger = allocate_plain([solo("shelter", "rice", 2), solo("shelter", "beans", 1)])
  expect ledger.wins() == ["shelter rice 2"]
  expect ledger.obstacles() == [:short_of_room("shelter")]
}

test "room of another kind doesn't help" {
  expect allocate_plain([solo("shelter", "milk", 5)]).obstacles() == [:short_of_room("shelter")]
}

test "kitchens win together what neither could win alone, and each pays its own share" {
  ledger = allocate_plain([
    solo("shelter", "rice", 100),
    joint("rice", [("school", 60, 30), ("temple", 40, 71)]),
  ])

  expect ledger.wins() == ["school rice 30", "temple rice 71"]
  expect ledger.accounts["school"].room_left.dry == 0
  expect ledger.accounts["temple"].room_left.dry == 160
}

test "a lower bid doesn't take the room that a kitchen's higher one needs" {
  ledger = allocate_plain([solo("shelter", "beans", 1), solo("shelter", "rice", 2)])
  expect ledger.wins() == ["shelter rice 2"]
}

test "a joint bid ranks by its whole price, and not by a kitchen's share" {
  ledger = allocate_plain([
    solo("shelter", "beans", 50),
    joint("rice", [("shelter", 60, 1), ("temple", 40, 50)]),
  ])

  expect ledger.wins() == ["shelter rice 1", "temple rice 50"]
  expect ledger.obstacles() == [:short_of_room("shelter")]
}

test "a joint bid loses whole if one partner can't take its share" {
  ledger = allocate_plain([
    joint("rice", [("temple", 39, 5), ("school", 61, 5)]),
    joint("rice", [("temple", 50, 5), ("school", 50, Int.max_value())]),
    joint("stew", [("school", 40, 1), ("temple", 40, 1)]),
  ])

  expect ledger.wins().is_empty() and ledger.pool == 0
  expect ledger.obstacles()
    == [:short_of_points("school"), :short_of_room("school"), :excluded_food("temple")]
}

test "the smallest bonus wins, and is paid from the day's spending" {
  ledger = allocate_plain([
    solo("temple", "beans", -9),
    solo("shelter", "beans", -8),
    solo("school", "milk", 8),
  ])

  expect ledger.wins() == ["school milk 8", "shelter beans -8"]
  expect ledger.pool == 0 and ledger.accounts["shelter"].bonus == 8
}

test "no bonus is paid for a load that someone will take for nothing" {
  ledger = allocate_plain([
    solo("temple", "beans", -1),
    solo("shelter", "beans", 0),
    solo("school", "milk", 8),
  ])
  expect ledger.wins() == ["school milk 8", "shelter beans 0"]
}

test "a bonus isn't paid with points that don't exist" {
  ledger = allocate_plain([solo("shelter", "beans", -9), solo("school", "milk", 8)])
  expect ledger.obstacles() == [:bonus_unfunded]
}

test "a bonus can't be spent on the day that it's earned" {
  ledger = allocate_plain([
    solo("temple", "beans", -5),
    solo("temple", "milk", 101),
    solo("shelter", "rice", 9),
  ])
  expect ledger.wins() == ["shelter rice 9", "temple beans -5"]
}

test "part bids share a load, and each pays for its own crates" {
  ledger = allocate_crated([crates("temple", "rice", 9, at: 2), crates("school", "rice", 4, at: 3)])
  expect ledger.pickups == [
    Pickup { request: "1", load: "rice", kitchen: "school", kg: 40, points: 12, crates: 4 },
    Pickup { request: "0", load: "rice", kitchen: "temple", kg: 60, points: 12, crates: 6 },
  ]
}

test "a whole or a joint bid loses once any crate has gone" {
  whole = each(solo("temple", "rice", 19), joint("rice", [("temple", 90, 9), ("school", 10, 10)]))
  ledger = allocate_crated([whole, crates("shelter", "rice", 1, at: 2)])
  expect ledger.wins() == ["shelter rice 2"] and ledger.obstacles() == [:load_taken]
}

// Room stops the school's seventh crate, and points stop its sixth.
test "a part bid loses for the first reason that stops its minimum" {
  (least, obstacle) = each(
    (6, Obstacle.short_of_points("school")),
    (7, Obstacle.short_of_room("school")),
    (9, Obstacle.load_taken),
  )
  ledger = allocate_crated([
    crates("temple", "rice", 2, at: 7),
    crates("school", "rice", 10, at: 6, min: least),
  ])

  expect ledger.obstacles() == [obstacle]
}

test "a part bid's bonus is paid only for the crates that the pool covers" {
  ledger = allocate_crated([solo("school", "milk", 11), crates("temple", "beans", 5, at: -4)])
  expect ledger.wins() == ["school milk 11", "temple beans -8"] and ledger.pool == 3
}

test "a price that's too large to multiply in 64 bits just loses" {
  ledger = allocate_crated([crates("temple", "rice", 10, at: Int.max_value(), min: 10)])
  expect ledger.obstacles() == [:short_of_points("temple")]
}

// The school has room for 6 crates, and 30 points. The temple leaves it `left` of them.
test "a part bid is cut short by the first reason that stops one more crate" {
  (left, price, won, obstacle) = each(
    (6, 5, 6, Obstacle.load_taken),
    (7, 5, 6, Obstacle.short_of_room("school")),
    (6, 6, 5, Obstacle.short_of_points("school")),
  )
  ledger = allocate_crated([
    crates("temple", "rice", 10 - left, at: 7),
    crates("school", "rice", 10, at: price),
  ])

  expect ledger.cut_short == [ShortBid { request: "1", load: "rice", obstacle, asked: 10, won }]
}
