// README.md shows this test, so change the two together.
import ./auction { Auction, Bid, Day, Kitchen, Load, Network, Report, Room }

test "the README's example" {
  network = Network {
    foods: ["rice", "lentils", "meat"],
    kitchens: Map.of_pairs([
      ("temple", Kitchen { points: 100, excludes: ["meat"] }),
      ("shelter", Kitchen { points: 100 }),
    ]),
  }

  day = Day {
    reports: Map.of_pairs([
      ("temple", Report { meals: 100, room: Room { dry: 500 } }),
      ("shelter", Report { meals: 300, room: Room { dry: 500 } }),
    ]),
    loads: Map.of_pairs([
      ("rice", Load { contains: ["rice"], storage: :dry, kg: 200 }),
      ("lentils", Load { contains: ["lentils"], storage: :dry, kg: 150 }),
    ]),
  }

  var auction = Auction.open(network, day)
  auction.submit("staple", [Bid.solo("temple", "rice", 40), Bid.solo("temple", "lentils", 30)])
  auction.submit("dinner", [Bid.solo("shelter", "rice", 50)])
  settled = auction.settle()

  expect settled.pickups.map(pickup => pickup.load) == ["rice", "lentils"]
  expect settled.next.kitchens["temple"].points == 100 - 30 + 20
}
