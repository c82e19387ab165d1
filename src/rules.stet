// The rules in NOTES.md, as the claims state them. They're worded in terms of the day's inputs and
// what's collected, and none of them looks at the ledger's running totals.
//
// Each part in rules/ has the rules on one subject, and then any terms that they use. This file has
// the counts and sums that the parts share.
part rules/opening, rules/bidding, rules/food, rules/winning, rules/fairness, rules/turns
part rules/last_resort, rules/withholding, rules/points

import time { Date }
import ./apportion { is_fair_share, is_rounded_fairly }
import ./bids { Bid, Part, Pickup, SealedBid, Share }
import ./day { Day, Load, Storage }
import ./foods
import ./last_resort { Handover }
import ./ledger { LostBid, Obstacle, ShortBid }
import ./network { Name, Network }
import ./settlement { Leftover, Settlement }

// Kitchens and crates.

pub spec fn is_small_kitchen(kitchen: Name, network: Network, day: Day) -> Bool {
  not (network.small_kitchen_meals is some(limit) and day.meals_of(kitchen) > limit)
}

pub spec fn crates_of(load: Load) -> Int {
  if load.crate_kg is some(crate_kg) and crate_kg >= 1 { load.kg / crate_kg } else { 0 }
}

// True of any weight if the load has no crates.
pub spec fn is_whole_crates(kg: Int, load: Load) -> Bool {
  if load.crate_kg is some(crate_kg) { crate_kg >= 1 and kg % crate_kg == 0 } else { true }
}

// True if exactly this many crates make up the weight, or there's no count and the load has none.
pub spec fn counts_crates(crates: Int?, kg: Int, load: Load) -> Bool {
  crate_kg = load.crate_kg else return crates is none
  crates is some(count) and count * crate_kg == kg
}

// Weights.

pub spec fn kg_of(pickups: [Pickup]) -> Int { pickups.sum(pickup => pickup.kg) }

pub spec fn kg_collected(load: Str, pickups: [Pickup]) -> Int {
  pickups.sum(pickup => if pickup.load == load { pickup.kg } else { 0 })
}

pub spec fn kg_handed_over(load: Str, handovers: [Handover]) -> Int {
  handovers.sum(handover => if handover.load == load { handover.kg } else { 0 })
}

pub spec fn kg_taken(load: Str, pickups: [Pickup], handovers: [Handover]) -> Int {
  kg_collected(load, pickups) + kg_handed_over(load, handovers)
}

pub spec fn kg_stored_by(kitchen: Str, storage: Storage, pickups: [Pickup], day: Day) -> Int {
  pickups.sum(pickup => {
    needs_it = day.loads.get(pickup.load) is some(load) and load.storage == storage
    if pickup.kitchen == kitchen and needs_it { pickup.kg } else { 0 }
  })
}

pub spec fn kg_handed_to(kitchen: Str, storage: Storage, handovers: [Handover], day: Day) -> Int {
  handovers.sum(handover => {
    needs_it = day.loads.get(handover.load) is some(load) and load.storage == storage
    if handover.kitchen == kitchen and needs_it { handover.kg } else { 0 }
  })
}

// Points.

pub spec fn points_of(pickups: [Pickup]) -> Int { pickups.sum(pickup => pickup.points) }

pub spec fn spent_by(kitchen: Str, pickups: [Pickup]) -> Int {
  pickups.sum(pickup => if pickup.kitchen == kitchen { max(pickup.points, 0) } else { 0 })
}

pub spec fn bonus_of(kitchen: Str, pickups: [Pickup]) -> Int {
  pickups.sum(pickup => if pickup.kitchen == kitchen { max(-pickup.points, 0) } else { 0 })
}

// The bonuses are added up on their own, so that no payment can hide one.
pub spec fn bonus_for(load: Str, pickups: [Pickup]) -> Int {
  pickups.sum(pickup => if pickup.load == load { max(-pickup.points, 0) } else { 0 })
}

// Requests.

pub spec fn won_by(request: Str, pickups: [Pickup]) -> [Pickup] {
  pickups.filter(pickup => pickup.request == request)
}
