# Notes

## Open questions
SPEC.md is silent on these, so each has the answer that the program gives today.

- **Who pays for a bonus?** Points can't be created, so a bonus comes out of the day's spending and
  a bonus fund that the network may keep. The fund counts toward the total, and is refilled before
  any points are returned. Without a fund, no bonus can be paid on a day when nobody spends.
- **Highest bid first, or most food placed?** Highest bid first, so that every lost bid has a plain
  reason. A load can stay behind that another pairing of either-or requests would have placed.
- **Which kitchens are small?** The network may set a number of meals a day above which a kitchen
  can't join a joint bid. If it sets none, any kitchen can.

## Rules that must always hold
1. The total number of points never changes.
2. No kitchen spends more than it holds.
3. A kitchen never receives food that it has excluded.
4. A kitchen never receives food that it can't store.
5. An either-or request wins at most one of its loads.
6. No load is promised twice, and a kitchen only gets what it bid for, on the terms of its bid.
7. Spent points come back in proportion to meals served, to within one point.
