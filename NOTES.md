# Notes

## Open questions
None.

## Rules that must always hold
1. The total number of points never changes.
2. No kitchen spends more than it holds.
3. A kitchen never receives food that it has excluded, even as the last resort, under any spelling
   that README.md counts as the same.
4. A kitchen never receives food that it can't store, even as the last resort. What it wins and what
   it's handed share one room.
5. At most one bid of an either-or request wins anything, even if several are for one load.
6. Every kilogram is collected once, or listed as unclaimed or left over, and no crate is broken.
   Except as the last resort, a kitchen only gets what it bid for, on the terms of its bid. So a part
   bid wins nothing, or between its minimum and what it asked for, at its own price.
7. Spent points come back in proportion to meals served, to within one point.
8. A valid request is always accepted, and each of its bids either wins or is listed once as lost,
   with a true reason. A part bid that wins fewer crates than it asked for is listed as cut short.
9. A bid never loses, or gets fewer crates, because of one that ranks lower, even the same kitchen's.
10. No load earns more of a bonus than it offers, and only small kitchens join a joint bid.
11. Once a dated day is settled, no network that follows from it settles that date or an earlier one.
12. After every bid's turn, the day's last resort gets what nobody won, load by load in the day's
    order, as far as rules 3, 4, 6 and 14 allow. No other kitchen gets food that way.
13. Naming a last resort changes no bid's result and no balance.
14. The last resort is handed none of a load if its own bid won some, and a later bid for that load,
    which it isn't in, lost because "a higher or earlier bid won".

## Other rules
- Rank alone decides which bid goes next, whatever order an either-or request lists its bids in, and
  even if another pairing would have placed more loads. A kitchen may bid more in all than it can pay
  for or store. A joint bid ranks by its whole price, so a kitchen's 1-point share can take the room
  that its own 50-point bid needed.
- A bonus is paid only if the day's spending and the fund cover it, and never in part. If they don't,
  a whole or joint bid loses, and a part bid wins only the crates whose bonus is covered.
- A lost bid's reason is the first of these that applies at its turn: another choice won, too little
  of the load was left, a kitchen couldn't take its share, or the bonus wasn't covered. Kitchens are
  tried in the bid's order, each for exclusions, then room, then points. A part bid that loses is
  given the first reason that stops its `min_crates`, and one that's cut short, the first that stops
  one more crate.
- An either-or request may hold bids from different kitchens. A kitchen's separate requests may each
  win part of one load, each as its own pickup.
- An accepted request can't be changed or withdrawn.
- A kitchen is small by that day's report, so a big one that was closed and reports 0 meals counts as
  small. With no `small_kitchen_meals`, every kitchen does.
- If no meals were served at all, the spent points wait in the fund for a day when some are.
- A last resort may be handed a load that its own bid lost, even one that it asked a bonus for. The
  bid is still listed as lost, and no `min_crates` applies.
- Rule 14 goes by the reason that the lost bid is given. It applies even if that bid would have lost
  anyway, or if a later choice of its request won. A bid that's only cut short doesn't count.
- Unclaimed loads and leftover crates aren't carried over. The network lists them again, perhaps with
  a bonus.
- Excluding `meat/pork` also rules out a load that's labeled only `meat`, since it may be pork.
- In comparing spellings, a Greek accent is any mark on the letter, including a diaeresis or a
  breathing, so `τσάι` is `ΤΣΑΪ`. But an iota subscript counts as the iota that it becomes in
  capitals, so `ᾳ` is `ΑΙ` and not `α`. A tab or a line break counts as a space, and a zero-width
  space as nothing.
- A food with no group is compared with the last part of other foods under any spelling, even if it's
  a group itself. So `Chicken` can't be listed beside `meat/chicken`, nor `meat` beside `soup/meat`.
- A date isn't compared with the clock. After a day that's dated too late by mistake, the days up to
  that date are refused until `last_settled` is corrected by hand.
- A `date` or a `fund_target` of null is a mistake in the file, but a `last_settled` or a `crate_kg` of
  null is the same as none. A part bid is refused if any of its fields is null, or if it has `shares`
  at all, even an empty list.
- The day's file has to be in UTF-8 throughout, and under 1 GiB.
- A cell's width is in a terminal's columns, so 41 Chinese characters are over the 80 that can set a
  column's width. A reason that names a kitchen is one cell, for its width and for its U+200E marks.
