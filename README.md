# Donated Food Point Auction

This program shares donated food among community kitchens. A food network gives each kitchen points,
and each day the kitchens bid them on loads of food in a sealed auction. The program decides who picks
up what, and returns the spent points according to how many meals each kitchen served. It's a
[library](#the-library), with a small command that settles one day from two JSON files.

- Bids are decided from the highest down, and a winner pays what it bid. A bid is passed over if a
  kitchen in it has excluded the food, or has too little room or too few points left.
- A **joint bid** splits a load and its price among small kitchens, who win or lose together.
- A **part bid** is one kitchen's bid for some of a load's crates. It wins as many as it can, and
  pays for those alone.
- An **either-or request** lists several bids, of which at most one wins.
- A bid of negative points asks for a **bonus** for hauling a load, up to the load's `max_bonus`.
- A day may name a kitchen of **last resort**, which takes what nobody won, if it can.

It's [proved](#whats-proved) that the total of points never changes, that no kitchen spends more than it
holds, and that none gets more than it has room for, or a load that's labeled with a food it has
excluded. Reading, printing and saving are [only tested](#whats-only-tested).

## Settling a day

In this folder, run `stet build`, which writes the command to `tmp/main`. Then give the command a
network of kitchens and a day's bids, and name a new file for the next day's network:

```sh
tmp/main sample/network.json sample/day.json --next tmp/tuesday.json
```

It prints who picks up what, which food nobody took, why each other bid lost, and every kitchen's points:

```text
Pickup   Kitchen   Kg  Paid  Bonus
rice     shelter  400   180      0
chicken  school   120    90      0
chicken  seniors   80    60      0
lentils  temple   300   120      0
pickles  shelter  250     0     25

Unclaimed load
yogurt

Lost bid       Load    Why
temple-staple  rice    a higher or earlier bid won
temple-yogurt  yogurt  temple has too little room left

Kitchen  Opening  Spent  Bonus  Returned  Closing
temple       400    120      0       170      450
shelter      500    180     25       179      524
school       120     90      0        42       72
seniors      130     60      0        34      104

The fund holds 50 points.
```

The temple asked for rice or lentils, and won the lentils once the shelter had outbid it for the rice.
The school and the seniors shared the chicken, and the shelter earned a bonus for hauling the pickles.

To settle the next day, give the saved file in place of the network. This shows only the end of the
printout, where each kitchen opens with the points that it closed with above:

```sh
tmp/main tmp/tuesday.json sample/crates.json --next tmp/wednesday.json | tail -n 7
```

```text
Kitchen  Opening  Spent  Bonus  Returned  Closing
temple       450    140      0       118      428
shelter      524    180     25       124      493
school        72      0      0        29      101
seniors      104      0      0        24      128

The fund holds 50 points.
```

`--next` never replaces a file, so remove those two before you run the example again. Without `--next`,
the command only prints.

## The two files

**The network** ([sample](sample/network.json)) holds what lasts from day to day.

| Field | Meaning |
|-|-|
| `foods` | This lists every food that may be named, each [spelled one way](#spellings). A name begins with its group, so excluding `meat` rules out `meat/chicken` too. |
| `kitchens` | This gives each kitchen's `points`, and any foods that it `excludes`. |
| `fund`, `fund_target` | The optional [fund](#the-fund) holds points for bonuses, and spending refills it to its target. |
| `small_kitchen_meals` | If it's given, a kitchen that reports more meals than this can't bid jointly. |
| `last_settled` | The command records here the date of the latest [dated day](#dates). |

**The day** ([sample](sample/day.json)) holds the rest.

| Field | Meaning |
|-|-|
| `reports` | Every kitchen, even a closed one, reports its `meals` since the last auction, and its free `room` in kg: `dry`, `chilled` and `frozen`. |
| `loads` | Each load gives the foods that it `contains`, the `storage` that it needs, its `kg`, and any `max_bonus` or `crate_kg`. |
| `requests` | Each request has a name and a list of bids. A bid has a `load` and `shares`, each with a `kitchen`, its `points` and, in a joint bid, its `kg`. A part bid is [written differently](#crates-and-part-bids). Requests are submitted in the order that they're written. |
| `date` | This is an optional calendar date, written as `2027-01-11`. Give one, so that the day can't be charged twice. |
| `last_resort` | This optionally names the kitchen that [takes what nobody won](#a-kitchen-of-last-resort). |

As long as the file is still JSON, a mistake in a request gets only that request refused, and the
printout says why. Any other mistake in either file stops the day.

## What's proved

These hold for every auction. They're the claims in [src/auction.stet](src/auction.stet), in the terms
of [src/rules/](src/rules), which has a file for each subject. "Higher" and "lower" mean a bid's
rank, which is what the whole load would cost at its price.

**Opening and bidding**

- An auction opens, with no bids, exactly when all of these hold:
  - The reports are from the network's kitchens, and all of them.
  - Any last resort is one of those kitchens.
  - Every food that's named is listed, and so is its group.
  - No food is listed under two spellings. Spotting them is only tested, and
    [misses some](#spellings).
  - No food is listed both on its own and in another group, as `chicken` and `meat/chicken` would be.
  - If the network has `last_settled`, the day has a later date.
  - Each `crate_kg` is at least 1, and divides its load's weight.
  - The points and the meals each add up to less than 2^63.
- Settling a dated day records its date in the next network. No network that follows from it opens
  an auction for that date, an earlier one or an undated day.
- A request is accepted exactly when its name is new, it has a bid, and all of its bids are valid. A
  valid bid is for a load on offer, from kitchens in the network.
  - A whole or joint bid has one share for each of its kitchens. The shares add up to the load's
    weight, break no crate, don't mix paying with asking, and ask for at most the load's `max_bonus`.
    If there are several, they're all from small kitchens.
  - A part bid has no shares, is for a load with crates, and has 1 ≤ `min_crates` ≤ `crates` ≤ the
    load's crates. Its bonus a crate, times all the load's crates, is at most `max_bonus`.
- An accepted request is entered as it was written, after the earlier ones. A refused one changes
  nothing.

**Who gets what**

- No kitchen spends more than it held at the start of the day.
- A kitchen never receives a load that's labeled with a food it has excluded, even as the last resort.
- A kitchen never receives more dry, chilled or frozen food than it reported room for. That counts
  what it wins and what it gets as the last resort together.
- At most one bid of an either-or request wins. The last resort may still be handed its other choices,
  if nobody won them.
- Every kilogram is either collected once, by a winner or the last resort, or listed once as unclaimed
  or left over. A load is unclaimed only if nobody took any of it. No crate is broken.
- Except as the last resort, a kitchen gets only what it bid for, at the price that it bid, and only
  along with its partners. A part bid wins nothing, or between its minimum and the crates that it
  asked for.
- The bonuses paid for a load add up to at most its `max_bonus`, and only small kitchens win a joint
  bid.
- Bids take their turns from the highest down, and equal ones in the order that they were submitted.
  Each either wins or is listed once as lost, with a reason that was true at its turn. A part bid is
  listed as cut short exactly when it wins some of its crates but not all, with a reason that stopped
  one more.
- A bid never loses, or gets fewer crates, because of a lower one, even the same kitchen's. Only
  three things can stop it: an exclusion, a win by another choice that ranks at least as high, or too
  little food, room or points once the winners that rank at least as high have had theirs.
- Only the day's last resort gets food with no bid, so nobody does on a day that names none. It takes
  the loads in the day's order, and as much of each as it can. It leaves food behind only if it has
  excluded it, has no room left for one crate of it (or for all of a load without crates), or is
  stopped by the next rule.
- It's handed none of a load if its own bid won some, and a later bid for that load, which it isn't in,
  lost because "a higher or earlier bid won". So if it outbids other kitchens for part of a load that
  they wanted whole, and their request wins nothing, it doesn't get the rest for nothing.
- No bid loses or is cut short because of what the last resort is handed. But its own bids count like
  anyone's, so by winning one crate it can still make a whole bid lose.

**Points**

- The total number of points, in the kitchens and the fund together, never changes.
- The day's spending goes into the fund, and its bonuses come out. If any meals were served, all that
  the fund then holds above its target is returned to the kitchens. Each one's part is less than one
  point from its exact share by meals. The points left over from rounding go to the kitchens that
  rounding cost most, and in a tie to the one that's listed first.
- A kitchen's balance changes only by what it spent, its bonuses and its return, so what it gets as
  the last resort costs and earns nothing. Its exclusions carry over to the next day.

Opening, submitting and settling never panic, so no sum overflows and no lookup misses.

### Where the proofs stop

- They cover the values that go into and come out of an `Auction`. Nothing is proved about what the
  command reads, prints or saves.
- They take labels and reports as true, since the program can't know what a food really is. Excluding
  `meat` doesn't stop a load of pork that's labeled `rice` or `soup/pork`, nor one labeled `pork` in a
  network that doesn't list it as `meat/pork`.
- They take each request as agreed to by the kitchens in it, and a last resort as having agreed to be
  named. It's up to the caller to check that.
- It's up to the caller to start the next day from `next` as it was returned, and to use that only
  once. They take a date as true, so the same loads and bids under a later date are a new day.
- They assume that Stet's own library works as documented, and that memory doesn't run out.
- An exclusion covers one spelling, so it relies on a second spelling being spotted and refused. That's
  only tested, and [has limits](#spellings).

## What's checked at run time

The limits on single values are checked as the values are made. There can be no negative balance, meals,
room or `max_bonus`, no `kg` under 1, no empty name, no load without a food, and no date that isn't on
the calendar. The command refuses a request that breaks one, and stops if anything else in a file does.
A program that builds such a value itself panics there, before it reaches the auction.

## What's only tested

No proof covers these, so they're checked on examples and generated inputs.

- The command reads its files, prints its tables with their marks and widths, and saves whole or not at
  all, even if it crashes or two runs save at once.
- It refuses a network file with a fund and no `fund_target`, and saves no target of 0 for an empty fund.
- Names such as `meat`, `Meat` and `meat/` count as two spellings of one food, and a name is split into
  parts to compare `Chicken` with `meat/chicken`.
- A network, a day or a request that's refused is given the right reason.
- A bid that's lost or cut short is given the right reason when several are true, in the right words.
- A day has the very same results of bids and balances with a last resort as without one. The rules
  above are proved of both days, but the two are only compared in tests.
- Leftovers are listed in the day's order, and a bid reads back from its JSON.
- A program can't read the sealed bids, except by the debug print `trace`, or settle a copy.
  [test/sealed.sh](test/sealed.sh) checks that the compiler refuses both.
- Another project can add the library and use all of its types.

Generated runs of days are also compared with an [independent model](src/model/slow_model.tests), on refusals,
pickups, what the last resort gets, leftovers, bids that were lost or cut short, and balances. One test
checks that they reach every kind of refusal and loss, and another has the last resort bid for single
crates against other kitchens.

## The fine points

### Crates and part bids

A load can be split if it gives `crate_kg`, the weight of one crate, which must be at least 1 and
divide its `kg`. [sample/crates.json](sample/crates.json) is such a day, and
[sample/crates.txt](sample/crates.txt) is its printout. Any kitchen, small or not, can then bid for
some of the crates:

    {"load": "rice", "kitchen": "temple", "crates": 4, "min_crates": 2, "points_per_crate": 12}

The temple gets as many as it can, up to 4, given the crates that are left and its room and points.
If it can't have 2, it gets none. `min_crates` is 1 if it's left out. A negative `points_per_crate`
asks for a bonus, and that bonus times all the load's crates can't be more than `max_bonus`.

**Rank.** All bids take their turns in one order. A part bid ranks by what the whole load would cost
at its price, however few crates it asks for. The rice has 16 crates, so this bid ranks as
12 × 16 = 192, and goes before a bid of 176 for all of the rice, though it pays at most 48. Of two
bids that rank the same, the one submitted first goes first.

**Falling back.** A whole or joint bid is all or nothing, so it loses once any crate has gone. To take
what's left in that case, put a part bid that ranks no higher after it, in the same request:

    "shelter-rice": [
      {"load": "rice", "shares": [{"kitchen": "shelter", "points": 176}]},
      {"load": "rice", "kitchen": "shelter", "crates": 16, "points_per_crate": 10}
    ]

The whole bid ranks as 176 and the part bid as 160. If the temple takes its 4 crates, the shelter wins
the other 12 for 120. If the whole bid wins, the part bid loses, since only one bid of a request can
win anything. A part bid that ranked higher would be tried first.

### A kitchen of last resort

To have one kitchen take what nobody won, name it in the day's file, beside `reports`:

    "last_resort": "shelter"

Once every bid has had its turn, even those for a bonus, it gets the unclaimed loads and the leftover
crates, load by load in the day's order. It needs no bid, pays nothing and earns no bonus. It may still
bid like any other kitchen. What it gets has a table of its own, after the pickups. This is
[sample/crates.json](sample/crates.json) with that line, and with `"chilled": 50` in the shelter's room:

    Last resort  Kitchen  Kg  Crates
    yogurt       shelter  50       5

**Food can still stay behind.** Like any kitchen, it never gets food that it has excluded or can't
store, so it should report all the room that it has. What its own bids won takes up room first. It gets
as many whole crates of a load as still fit, and a load without crates only if all of it fits. The rest
is listed as unclaimed or left over.

**It can't have a load for the price of a crate.** It's handed none of a load if its own bid won some
of it, and a bid for that load with a later turn then lost because "a higher or earlier bid won". A lost
bid that it's itself in doesn't count. The crates are listed as left over, and use none of its room.
The code calls such a load *withheld*.

That rule has a limit. Once the last resort has won a crate of a load, another kitchen's losing bid of 0
for all of it leaves the rest behind, and costs that kitchen nothing.

The name lasts for that day alone, and isn't saved. One that isn't in the network is a mistake in the
file, and null is the same as none.

### Spellings

A network that lists one food under two spellings stops the day, since a kitchen that excluded one
could be sent the other. Two names are one food if they differ only in:

- capitals, or which of `i`, `ı`, `İ` and `I` is used;
- accents on Greek letters, or how any other accent was typed (`pâte` and `pâté` are two foods);
- invisible characters, which Unicode calls default ignorable;
- the kind and number of spaces between two words (`red meat` and `redmeat` are two foods);
- spaces around a name or its slashes, or stray slashes.

A plain `chicken` can't be listed beside `meat/chicken` either, since it would get past an exclusion of
`meat`. A `soup/chicken` can.

Other look-alikes, such as straight and curly apostrophes, aren't spotted, nor is `meat/ham` beside
`meat/pork/ham`. If a network lists both, a kitchen that excludes one can receive the other.

### Dates

A network with `last_settled` takes only a day with a later date, and refuses one that has none. Days
may be skipped. Going back to an older network file isn't detected.

### The fund

Anything in the fund above its target is handed to the kitchens. So a file with a `fund` above 0 has to
give its `fund_target`, even if that's 0, and a written target of 0 is taken as meant.

If the fund and its target are both 0, `--next` leaves `fund_target` out, so a fund that's added by hand
needs one too. A saved file that does say 0, as when points were waiting in the fund, hands out whatever
is added unless the target is raised.

### Names in the printout

A table's cell that has a right-to-left letter is printed between two invisible U+200E marks, so that
a viewer keeps the row's numbers under their headings. Saved names don't get the marks. Names have no
length limit, but a cell that's more than 80 columns wide doesn't set its column's width. It's printed
whole, and pushes the rest of its own row to the right.

### Exit codes

The command exits with 0 if the day was settled, even if some requests were refused, 1 for a mistake in
a file, 2 for a wrong option or a file that can't be read, and 3 if it couldn't save or print. With 1,
it prints no pickups and saves nothing. It saves first, so if only the printing failed, run it on the
same two files without `--next`.

### Speed

A day of 100,000 kitchens, 400,000 loads and 2 million requests took about 10 seconds and 2.7 GB.
Neither crates nor a last resort made a difference that could be measured.

Thousands of exclusions for each kitchen are slow. With 20,000 foods, and 500 kitchens that each excluded
5,000 of them, a day with no requests took about two minutes. Exclude a group instead of each of its foods.

## The library

Start at [src/auction.stet](src/auction.stet). The library does no input or output. To use it in
another Stet project, run this there, where DIR is this folder:

    stet add DIR/src food/auction

```stet
import food/auction { Auction, Bid, Day, Kitchen, Load, Network, Report, Room }

test "the README's example" {
  network = Network {
    foods: ["rice", "lentils", "meat"],
    kitchens: Map.of_pairs([
      ("temple", Kitchen { points: 100, excludes: ["meat"] }),
      ("shelter", Kitchen { points: 100 }),
    ]),
  }

  day = Day {
    reports: Map.of_pairs([
      ("temple", Report { meals: 100, room: Room { dry: 500 } }),
      ("shelter", Report { meals: 300, room: Room { dry: 500 } }),
    ]),
    loads: Map.of_pairs([
      ("rice", Load { contains: ["rice"], storage: :dry, kg: 200 }),
      ("lentils", Load { contains: ["lentils"], storage: :dry, kg: 150 }),
    ]),
  }

  var auction = Auction.open(network, day)
  auction.submit("staple", [Bid.solo("temple", "rice", 40), Bid.solo("temple", "lentils", 30)])
  auction.submit("dinner", [Bid.solo("shelter", "rice", 50)])
  settled = auction.settle()

  expect settled.pickups.map(pickup => pickup.load) == ["rice", "lentils"]
  expect settled.next.kitchens["temple"].points == 100 - 30 + 20
}
```

`Bid.by_crate("temple", "rice", 4, 12, min_crates: 2)` is the part bid above. A settlement has each
pickup's `crates`, the `leftovers` of partly taken loads, and the part bids that were `cut_short`.

`Day { ..day, last_resort: "shelter" }` names a last resort. The settlement's `handovers` give the
`load`, `kitchen`, `kg` and `crates` of what it gets, which isn't among the `pickups`.

A `Network` that's built in code has a `fund_target` of 0 unless it's given one, whatever its `fund`.

If you read a network's or a day's JSON yourself, use `json.decode_strict`. A plain `json.decode` skips a
misspelled field, so a kitchen with `exclude` in place of `excludes` would exclude nothing.

## Working on the code

Run `stet test --scripts` for the tests, and `stet prove` for the proofs. [NOTES.md](NOTES.md) lists the
rules that must always hold, and some smaller ones that aren't given here.

| Where | What's there |
|-|-|
| [src/auction.stet](src/auction.stet) | The library starts here, and its claims say what's proved. |
| [src/rules/](src/rules), [src/proofs/](src/proofs) | These define the claims' terms, and prove the lemmas about the ledger. |
| [src/main.stet](src/main.stet) | This is the command. `network_file`, `day_file` and `printout` handle what it reads and writes. |
| [src/command/](src/command) | These test the command, a subject to a file. Each module's own tests are beside it. |
| [src/model/](src/model) | This has the slow model, and the generated days that it's compared on. |
| [test/](test) | These scripts try the built command, and the library as a package. |
