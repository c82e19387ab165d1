#!/bin/sh
# Adds the library to a new project, as README.md says to, and uses it from there.
set -eu

src="$(dirname "$0")/../src"
stet new . tool empty
stet add "$src" food/auction

sed 's|^import \./auction|import food/auction|' "$src/readme.tests" > src/readme.tests
stet test src/readme.tests

# A caller can name everything that goes in or comes out, including each kind of failure.
cat > src/caller.stet <<'END'
import food/auction {
  Auction, Bid, Capacity, Contents, Date, Day, DayError, Food, Handover, Kilograms, Kitchen,
  Leftover, Load, LostBid, Meals, Name, Network, NetworkError, Obstacle, Part, Pickup, Points,
  Refusal, Report, Room, Settlement, Share, ShortBid, Statement, Storage,
}

pub fn kitchen(points: Points, excluded: Food) -> Kitchen { Kitchen { points, excludes: [excluded] } }
pub fn report(meals: Meals, dry: Capacity) -> Report { Report { meals, room: Room { dry } } }
pub fn load(contains: Contents, storage: Storage) -> Load { Load { contains, storage, kg: 1 } }
pub fn share(name: Name, kg: Kilograms) -> Share { Share { kitchen: name, points: 1, kg } }
pub fn dated(day: Day) -> Day { Day { ..day, date: Date.of(2027, 1, 11) } }
pub fn obstacle(lost: LostBid) -> Obstacle { lost.obstacle }
pub fn pickups(settled: Settlement) -> List<Pickup> { settled.pickups }
pub fn part_of(bid: Bid) -> Part? { bid.part }
pub fn cut_short(settled: Settlement) -> List<ShortBid> { settled.cut_short }
pub fn handovers(settled: Settlement) -> List<Handover> { settled.handovers }
pub fn leftovers(settled: Settlement) -> List<Leftover> { settled.leftovers }
pub fn statements(settled: Settlement) -> List<Statement> { settled.statements }

pub fn settle(network: Network, day: Day, bids: [Bid]) -> Settlement
    fails NetworkError | DayError | Refusal {
  var opened = Auction.open(network, day)
  opened.submit("dinner", bids)
  opened.settle()
}
END
stet check src/caller.stet
