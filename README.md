# Donated Food Point Auction

Shares donated food among community kitchens. Each day, kitchens bid points on loads in a sealed
auction. The library decides who picks up what, and returns the spent points according to how many
meals each kitchen served. A small command runs one day from two JSON files.

- Bids are decided from the highest down, and a winner pays what it bid. A bid is passed over if a
  kitchen in it has excluded the food, or has too little room or too few points left.
- A **joint bid** splits a load and its price among small kitchens, who win or lose together.
- An **either-or request** lists several bids, of which at most one wins.
- A bid of negative points asks for a **bonus** for hauling a load, up to the load's `max_bonus`.

## The command

    stet build
    tmp/main sample/network.json sample/day.json --next tmp/tuesday.json

This prints the pickups, the unclaimed loads, why each other bid lost, and every kitchen's points, as
in [sample/printout.txt](sample/printout.txt). `--next` saves the network with its new balances, to
use as the first file the next day. It never replaces a file.

**The network** ([sample](sample/network.json)) lasts from day to day.

| Field | Meaning |
|-|-|
| `foods` | Every food that may be named. A name begins with its group, so that excluding `meat` rules out `meat/chicken` too |
| `kitchens` | Each kitchen's `points`, and any foods that it `excludes` |
| `fund`, `fund_target` | Optional. Points kept for bonuses, and the level that spending refills them to |
| `small_kitchen_meals` | Optional. The most meals that a kitchen can report and still bid jointly |

**The day** ([sample](sample/day.json)) has the rest.

| Field | Meaning |
|-|-|
| `reports` | Each kitchen's `meals` since the last auction, and its free `room` in kg: `dry`, `chilled` and `frozen` |
| `loads` | What each load `contains`, the `storage` that it needs, its `kg`, and any `max_bonus` |
| `requests` | A list of bids under each request's name. A bid has a `load` and `shares`, each with a `kitchen`, its `points` and, in a joint bid, its `kg` |

It exits with 0 if the day was settled, even if some requests were refused, 1 for a mistake in a
file, 2 for a wrong option or a file that can't be read, and 3 if it couldn't save or print.

## The library

Start at [src/auction.stet](src/auction.stet). The library does no input or output. From a module in
src/:

```stet
import ./auction { Auction }
import ./bids { Bid }
import ./day { Day, Load, Report, Room }
import ./network { Kitchen, Network }

test "the README's example" {
  network = Network {
    foods: ["rice", "lentils", "meat"],
    kitchens: Map.of_pairs([
      ("temple", Kitchen { points: 100, excludes: ["meat"] }),
      ("shelter", Kitchen { points: 100 }),
    ]),
  }

  day = Day {
    reports: Map.of_pairs([
      ("temple", Report { meals: 100, room: Room { dry: 500 } }),
      ("shelter", Report { meals: 300, room: Room { dry: 500 } }),
    ]),
    loads: Map.of_pairs([
      ("rice", Load { contains: ["rice"], storage: :dry, kg: 200 }),
      ("lentils", Load { contains: ["lentils"], storage: :dry, kg: 150 }),
    ]),
  }

  var auction = Auction.open(network, day)
  auction.submit("staple", [Bid.solo("temple", "rice", 40), Bid.solo("temple", "lentils", 30)])
  auction.submit("dinner", [Bid.solo("shelter", "rice", 50)])
  settled = auction.settle()

  expect settled.pickups.map(pickup => pickup.load) == ["rice", "lentils"]
  expect settled.next.kitchens["temple"].points == 100 - 30 + 20
}
```

## What's proved

These hold for every auction that the library settles. They're the claims on `Auction.settle`, in the
terms of [src/rules.stet](src/rules.stet).

- The total number of points, in the kitchens and the fund together, never changes.
- No kitchen spends more than it held at the start of the day.
- A kitchen never receives a load that's labeled with a food it has excluded, or more kilograms of any
  kind of storage than it reported room for.
- An either-or request wins at most one of its loads.
- Each load is either collected once, to the kilogram, or listed as unclaimed.
- A kitchen gets only what it bid for, at the price that it bid, and only along with its partners.
- An accepted bid loses only if its load or its request was won at the same price or more, or if it
  can't be honored alongside the day's pickups.
- If any meals were served, all the points above the fund's target are returned, and each kitchen's
  part is less than one point from its exact share by meals.
- A kitchen's balance changes only by what it spent, its bonuses and its return. Its exclusions carry
  over to the next day.
- No sum overflows, and no lookup misses.

## What's only tested

- Which networks, days and requests are refused, including the limits on bonuses and joint bids.
- How ties are broken, which of its own bids a kitchen gives up when it can't have them all, and who
  gets a point left over from rounding. Generated days are compared with an independent model.
- The reason that's given for a lost bid.
- The command: reading the files, the printout, and saving, including crashes and two runs at once.

A day of 100,000 kitchens, 400,000 loads and 2 million requests took 7 seconds and 2.5 GB.
