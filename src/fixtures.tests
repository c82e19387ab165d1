// A network and a day that are built in code, and the helpers that tests share. These aren't the
// files in sample/, which the tests of the command use and call the sample network and day.
import ./bids { Bid, Share }
import ./day { Day, Load, Report, Room }
import ./network { Kitchen, Name, Network }

pub fn solo(kitchen: Name, load: Name, points: Int) -> Bid { Bid.solo(kitchen, load, points) }

pub fn crates(kitchen: Name, load: Name, count: Int, at: Int, min: Int = 1) -> Bid {
  Bid.by_crate(kitchen, load, count, at, min)
}

// Each share is a kitchen, its kilograms and its points.
pub fn joint(load: Name, shares: [(Str, Int, Int)]) -> Bid {
  Bid { load, shares: shares.map(((kitchen, kg, points)) => Share { kitchen, points, kg }) }
}

pub fn balances(network: Network) -> List<Int> {
  network.kitchens.map((_, kitchen) => kitchen.points)
}

pub fn fixture_network() -> Network {
  Network {
    foods: ["rice", "beans", "dairy", "meat", "meat/pork"],
    kitchens: Map.of_pairs([
      ("temple", Kitchen { points: 100, excludes: ["meat"] }),
      ("shelter", Kitchen { points: 100 }),
      ("school", Kitchen { points: 30 }),
    ]),
  }
}

// Each pair is one food, as two people might type it.
pub const two_spellings: List<(Text, Text)> = [
  ("içki", "İçki"),
  ("balık", "BALIK"),
  ("ciğer", "CİĞER"),
  ("χοιρινό", "ΧΟΙΡΙΝΟ"),
  ("κρέας", "ΚΡΕΑΣ"),
  ("red meat", "red\u{A0}meat"),
  ("red meat", "red  meat"),
  ("pork", "pork\u{200B}"),
  ("pork", "po\u{AD}rk"),
]

pub fn fixture_day() -> Day {
  Day {
    reports: Map.of_pairs([
      ("temple", Report { meals: 300, room: Room { dry: 200, chilled: 50, frozen: 100 } }),
      ("shelter", Report { meals: 600, room: Room { dry: 150, frozen: 100 } }),
      ("school", Report { meals: 100, room: Room { dry: 60, chilled: 50, frozen: 60 } }),
    ]),
    loads: Map.of_pairs([
      ("rice", Load { contains: ["rice"], storage: :dry, kg: 100 }),
      ("beans", Load { contains: ["beans"], storage: :dry, kg: 100, max_bonus: 20 }),
      ("milk", Load { contains: ["dairy"], storage: :chilled, kg: 50 }),
      ("stew", Load { contains: ["beans", "meat/pork"], storage: :frozen, kg: 80 }),
    ]),
  }
}

// The same day, with 10 crates of rice, 5 of beans and 4 of stew. The milk has none.
pub fn crated_day() -> Day {
  var day = fixture_day()
  for (load, crate_kg) in [("rice", 10), ("beans", 20), ("stew", 20)] {
    day.loads[load].crate_kg = crate_kg
  }

  day
}
