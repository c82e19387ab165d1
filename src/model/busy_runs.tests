// Draws plans in which much happens.
import random { Rng }
import ../day { Storage }
import ./plans {
  BidPlan, DayPlan, Indexes, KitchenPlan, LoadPlan, Mistake, PartPlan, ReportPlan, RunPlan,
}

// Generated numbers lean toward 0, which leaves kitchens with little room to win anything. These
// runs are drawn evenly, and have 16 bids a day.
pub fn busy_run(edit rng: Rng) -> RunPlan {
  RunPlan {
    kitchens: [
      busy_kitchen(edit rng),
      busy_kitchen(edit rng),
      busy_kitchen(edit rng),
      busy_kitchen(edit rng),
    ],
    fund: rng.below(7),
    fund_target: rng.below(7),
    small_kitchen_meals: if rng.chance(0.5) { rng.below(7) } else { none },
    days: [busy_day(edit rng), busy_day(edit rng), busy_day(edit rng)],
    undated_days: rng.below(4),
  }
}

fn busy_kitchen(edit rng: Rng) -> KitchenPlan {
  KitchenPlan { points: rng.below(7), excludes: some_indexes(edit rng) }
}

fn busy_report(edit rng: Rng) -> ReportPlan {
  ReportPlan { meals: rng.below(7), dry: rng.below(7), chilled: rng.below(7), frozen: rng.below(7) }
}

fn busy_load(edit rng: Rng) -> LoadPlan {
  LoadPlan {
    food: rng.below(4),
    other_foods: some_indexes(edit rng),
    storage: Storage.all[rng.below(3)],
    kg: 2 + rng.below(3),
    max_bonus: if rng.chance(0.5) { rng.below(7) } else { none },
    crate_kg: if rng.chance(0.5) { 1 + rng.below(2) } else { none },
  }
}

fn busy_part(edit rng: Rng) -> PartPlan {
  PartPlan {
    crates: 1 + rng.below(4),
    min_crates: if rng.chance(0.6) { 1 } else { 2 + rng.below(3) },
  }
}

fn busy_day(edit rng: Rng) -> DayPlan {
  reports = [
    busy_report(edit rng),
    busy_report(edit rng),
    busy_report(edit rng),
    busy_report(edit rng),
  ]
  loads = [busy_load(edit rng), busy_load(edit rng), busy_load(edit rng), busy_load(edit rng)]
  bids = List.filled_by(16, _ => BidPlan {
    load: rng.below(4),
    kitchen: rng.below(4),
    points: rng.below(10) - 3,
    partner_points: List.filled_by(rng.below(3), _ => rng.below(3)),
    gives_kg: rng.chance(0.5),
    part: if rng.chance(0.6) { busy_part(edit rng) } else { none },
    is_alternative: rng.chance(0.3),
    mistake: if rng.chance(0.2) { rng.choice(Mistake.all) } else { none },
  })

  DayPlan { reports, loads, bids, last_resort: if rng.chance(0.5) { rng.below(4) } else { none } }
}

fn some_indexes(edit rng: Rng) -> Indexes {
  if rng.chance(0.6) { [] } else { List.filled_by(1 + rng.below(2), _ => rng.below(4)) }
}

// Busy days seldom have the last resort win a crate of a load that others want whole. These have a
// last resort and crates throughout, and their part bids are for one crate.
pub fn contested_run(edit rng: Rng) -> RunPlan {
  var run = RunPlan { ..busy_run(edit rng), small_kitchen_meals: none }
  for edit day in run.days {
    day.last_resort = rng.below(4)
    for edit load in day.loads { load = LoadPlan { ..load, kg: 4, crate_kg: 1 } }
    for edit bid in day.bids {
      if bid.part is not none { bid.part = PartPlan { crates: 1, min_crates: 1 } }
    }
  }

  run
}
