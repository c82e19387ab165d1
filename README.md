# Donated Food Point Auction

Shares donated food among community kitchens. Each day, kitchens bid points on loads in a sealed
auction. The library decides who picks up what, and returns the spent points according to how many
meals each kitchen served. A small command runs one day from two JSON files.

- Bids are decided from the highest down, and a winner pays what it bid. A bid is passed over if a
  kitchen in it has excluded the food, or has too little room or too few points left.
- A **joint bid** splits a load and its price among small kitchens, who win or lose together.
- An **either-or request** lists several bids, of which at most one wins.
- A bid of negative points asks for a **bonus** for hauling a load, up to the load's `max_bonus`.

## The command

    stet build
    tmp/main sample/network.json sample/day.json --next tmp/tuesday.json

This prints the pickups, the unclaimed loads, why each other bid lost, and every kitchen's points, as
in [sample/printout.txt](sample/printout.txt). `--next` saves the network with its new balances, to
use as the first file the next day. It never replaces a file.

**The network** ([sample](sample/network.json)) lasts from day to day.

| Field | Meaning |
|-|-|
| `foods` | Every food that may be named, each spelled one way. A name begins with its group, so that excluding `meat` rules out `meat/chicken` too. For that reason, a plain `chicken` can't be listed beside `meat/chicken`, though `soup/chicken` can |
| `kitchens` | Each kitchen's `points`, and any foods that it `excludes` |
| `fund`, `fund_target` | Optional. Points kept for bonuses, and the level that spending refills them to. Anything above the target is handed to the kitchens, so a file with a `fund` above 0 has to give its `fund_target`, even if that's 0 |
| `small_kitchen_meals` | Optional. The most meals that a kitchen can report and still bid jointly |
| `last_settled` | The date of the latest dated day, which settling one records |

**The day** ([sample](sample/day.json)) has the rest.

| Field | Meaning |
|-|-|
| `date` | Optional. A real calendar date, written as `2027-01-11` |
| `reports` | Each kitchen's `meals` since the last auction, and its free `room` in kg: `dry`, `chilled` and `frozen` |
| `loads` | What each load `contains`, the `storage` that it needs, its `kg`, and any `max_bonus` |
| `requests` | A list of bids under each request's name. A bid has a `load` and `shares`, each with a `kitchen`, its `points` and, in a joint bid, its `kg` |

Date each day, so that it can't be charged twice. A network with `last_settled` takes only a day with
a later date, and refuses one that has none. Days may be skipped. Going back to an older network file
isn't detected.

It exits with 0 if the day was settled, even if some requests were refused, 1 for a mistake in a
file, 2 for a wrong option or a file that can't be read, and 3 if it couldn't save or print. With 1,
it prints no pickups and saves nothing. It saves first, so if only the printing failed, run it on the
same two files without `--next`.

## The library

Start at [src/auction.stet](src/auction.stet). The library does no input or output. To use it in
another Stet project, run this there, where DIR is this folder:

    stet add DIR/src food/auction

```stet
import food/auction { Auction, Bid, Day, Kitchen, Load, Network, Report, Room }

test "the README's example" {
  network = Network {
    foods: ["rice", "lentils", "meat"],
    kitchens: Map.of_pairs([
      ("temple", Kitchen { points: 100, excludes: ["meat"] }),
      ("shelter", Kitchen { points: 100 }),
    ]),
  }

  day = Day {
    reports: Map.of_pairs([
      ("temple", Report { meals: 100, room: Room { dry: 500 } }),
      ("shelter", Report { meals: 300, room: Room { dry: 500 } }),
    ]),
    loads: Map.of_pairs([
      ("rice", Load { contains: ["rice"], storage: :dry, kg: 200 }),
      ("lentils", Load { contains: ["lentils"], storage: :dry, kg: 150 }),
    ]),
  }

  var auction = Auction.open(network, day)
  auction.submit("staple", [Bid.solo("temple", "rice", 40), Bid.solo("temple", "lentils", 30)])
  auction.submit("dinner", [Bid.solo("shelter", "rice", 50)])
  settled = auction.settle()

  expect settled.pickups.map(pickup => pickup.load) == ["rice", "lentils"]
  expect settled.next.kitchens["temple"].points == 100 - 30 + 20
}
```

A `Network` that's built in code has a `fund_target` of 0 unless it's given one, whatever its `fund`.

## What's proved

These hold for every auction. They're the claims in [src/auction.stet](src/auction.stet), in the terms
of [src/rules.stet](src/rules.stet).

**Opening and bidding**

- An auction opens, with no bids, exactly when all of these hold:
  - The reports are from the network's kitchens, and all of them.
  - Every food that's named is listed along with its group, and spelled one way.
  - No food without a group has the name of the last part of a listed food outside its own group.
  - If the network has `last_settled`, the day has a later date.
  - The points and the meals each total no more than an Int holds.
- Settling a dated day records its date in the next network. No network that follows from it opens
  an auction for that date, an earlier one or an undated day.
- A request is accepted exactly when its name is new, it has a bid, and all of its bids are valid. A
  valid bid is for a load on offer, from kitchens in the network, with one share each. Its shares add
  up to the load's weight, don't mix paying with asking, and ask for at most the load's `max_bonus`.
  If there are several, they're all from small kitchens.
- An accepted request is entered as it was written, after the earlier ones. A refused one changes
  nothing.

**Who gets what**

- No kitchen spends more than it held at the start of the day.
- A kitchen never receives a load that's labeled with a food it has excluded, or more kilograms of any
  kind of storage than it reported room for.
- An either-or request wins at most one of its loads.
- Each load is either collected once, to the kilogram, or listed once as unclaimed.
- A kitchen gets only what it bid for, at the price that it bid, and only along with its partners.
- The bonuses paid for a load add up to at most its `max_bonus`, and only small kitchens share a load.
- Bids take their turns from the highest down, and equal ones in the order that they were submitted.
  Each either wins or is listed once as lost, with a reason that was true at its turn.
- A bid never loses because of a lower one, even the same kitchen's. It loses only if its load or its
  request was won at the same price or more, or if it can't be honored alongside the bids that won at
  the same price or more.

**Points**

- The total number of points, in the kitchens and the fund together, never changes.
- If any meals were served, all the points above the fund's target are returned, and each kitchen's
  part is less than one point from its exact share by meals. The points left over from rounding go to
  the kitchens that it cost most, and in a tie to the one that's listed first.
- A kitchen's balance changes only by what it spent, its bonuses and its return. Its exclusions carry
  over to the next day.

Opening, submitting and settling never panic, so no sum overflows and no lookup misses.

### Where the proofs stop

- They cover the values that go into and come out of an `Auction`. Nothing is proved about what the
  command reads, prints or saves.
- They take labels and reports as true, since the program can't know what a food really is. Excluding
  `meat` doesn't stop a load of pork that's labeled `rice` or `soup/pork`, nor one labeled `pork` in a
  network that doesn't list it as `meat/pork`.
- They take each request as agreed to by the kitchens in it. It's up to the caller to check that.
- It's up to the caller to start the next day from `next` as it was returned, and to use that only
  once. They take a date as true, so the same loads and bids under a later date are a new day.
- They assume that Stet's own library works as documented, and that memory doesn't run out.

## What's checked at run time

The limits on single values: no negative balance, meals, room or `max_bonus`, no weight under 1 kg,
no empty name, no load without a food, and no date that isn't on the calendar. The command refuses a
request that breaks one, and stops if anything else in a file does. A program that builds such a value
itself panics there, before it reaches the auction.

## What's only tested

- Which names count as two spellings of one food, such as `meat`, `Meat` and `meat/`, and how a
  name is split into parts to compare `Chicken` with `meat/chicken`.
- The reason that's given for refusing a network, a day or a request.
- Which reason a lost bid is given when several are true, and the words for each reason.
- That a program can't read the sealed bids or settle a copy. [test/sealed.sh](test/sealed.sh) checks
  that the compiler refuses both.
- That another project can add the library and use all of its types.
- That a network file with a fund and no `fund_target` is refused.
- The command: reading the files, the printout, and saving, including crashes and two runs at once.

Generated runs of days are also compared with an [independent model](src/model.tests), on refusals,
pickups, lost bids and balances. One test checks that they reach every kind of refusal and loss.

A day of 100,000 kitchens, 400,000 loads and 2 million requests took 7 seconds and 2.5 GB.
