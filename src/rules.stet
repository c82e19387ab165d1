// The rules in NOTES.md, as the claims state them. They're worded in terms of the day's inputs and
// its pickups, and none of them looks at the ledger's running totals.
import time { Date }
import ./apportion { is_fair_share, is_rounded_fairly }
import ./bids { Bid, Pickup, SealedBid }
import ./day { Day, Load, Storage }
import ./foods
import ./ledger { LostBid, Obstacle }
import ./network { Name, Network }
import ./settlement { Settlement }

// True if every exclusion is of a listed food, and so is every listed food's group.
pub spec fn lists_its_foods(network: Network) -> Bool {
  (every _, kitchen in network.kitchens {
    every food in kitchen.excludes { network.lists(food) }
  })
    and every food in network.foods {
      if foods.group_of(food) is some(group) { network.lists(group) }
    }
}

pub spec fn spells_each_food_one_way(network: Network) -> Bool {
  every a in network.foods {
    every b in network.foods { a == b or foods.spelling_key(a) != foods.spelling_key(b) }
  }
}

// True if no food without a group is named like the last part of a food outside its own group.
pub spec fn keeps_each_food_in_its_group(network: Network) -> Bool {
  every a in network.foods {
    every b in network.foods {
      short = foods.spelling_key(a)
      full = foods.spelling_key(b)
      if short.size == 1 and full.last() == short.first() { full.first() == short.first() }
    }
  }
}

pub spec fn offers_listed_foods(day: Day, network: Network) -> Bool {
  every _, load in day.loads {
    every food in load.contains { network.lists(food) }
  }
}

// True if the network has settled this date or a later one.
pub spec fn is_past(date: Date, network: Network) -> Bool {
  network.last_settled is some(last) and date <= last
}

// An undated day could be any day, so it's new only to a network that has settled no date.
pub spec fn is_new_day(day: Day, network: Network) -> Bool {
  if day.date is some(date) { not is_past(date, network) } else { network.last_settled is none }
}

pub spec fn is_small_kitchen(kitchen: Name, network: Network, day: Day) -> Bool {
  not (network.small_kitchen_meals is some(limit) and day.meals_of(kitchen) > limit)
}

// True of any weight if the load has no crates.
pub spec fn is_whole_crates(kg: Int, load: Load) -> Bool {
  if load.crate_kg is some(crate_kg) { crate_kg >= 1 and kg % crate_kg == 0 } else { true }
}

// True if exactly this many crates make up the weight, or there's no count and the load has none.
pub spec fn counts_crates(crates: Int?, kg: Int, load: Load) -> Bool {
  crate_kg = load.crate_kg else return crates is none
  crates is some(count) and count * crate_kg == kg
}

// True if a bid may enter the auction. It needn't be one that its kitchens can pay for or store.
pub spec fn is_valid_bid(bid: Bid, network: Network, day: Day) -> Bool {
  day.loads.get(bid.load) is some(load)
    and (every share in bid.shares { network.kitchens.has(share.kitchen) })
    and bid.shares.all_distinct(share => share.kitchen)
    and (bid.shares.size == 1
      or every share in bid.shares { is_small_kitchen(share.kitchen, network, day) })
    and bid.shares.sum(share => share.kg else load.kg) == load.kg
    and (every share in bid.shares { is_whole_crates(share.kg else load.kg, load) })
    and (bid.shares.all(share => share.points >= 0) or bid.shares.all(share => share.points <= 0))
    and bid.shares.sum(share => share.points) >= -load.max_bonus
}

pub spec fn spent_by(kitchen: Str, pickups: [Pickup]) -> Int {
  pickups.sum(pickup => if pickup.kitchen == kitchen { max(pickup.points, 0) } else { 0 })
}

pub spec fn bonus_of(kitchen: Str, pickups: [Pickup]) -> Int {
  pickups.sum(pickup => if pickup.kitchen == kitchen { max(-pickup.points, 0) } else { 0 })
}

pub spec fn kg_stored_by(kitchen: Str, storage: Storage, pickups: [Pickup], day: Day) -> Int {
  pickups.sum(pickup => {
    needs_it = day.loads.get(pickup.load) is some(load) and load.storage == storage
    if pickup.kitchen == kitchen and needs_it { pickup.kg } else { 0 }
  })
}

// This doesn't count bonuses or returns, which only arrive after the bids are paid.
pub spec fn nobody_overspends(pickups: [Pickup], network: Network) -> Bool {
  every name, kitchen in network.kitchens { spent_by(name, pickups) <= kitchen.points }
}

pub spec fn everything_can_be_stored(pickups: [Pickup], day: Day) -> Bool {
  every name, report in day.reports {
    kg_stored_by(name, :dry, pickups, day) <= report.room.dry
      and kg_stored_by(name, :chilled, pickups, day) <= report.room.chilled
      and kg_stored_by(name, :frozen, pickups, day) <= report.room.frozen
  }
}

// True if the load and the kitchen exist, and the kitchen has excluded nothing in the load.
pub spec fn is_welcome(pickup: Pickup, network: Network, day: Day) -> Bool {
  network.kitchens.get(pickup.kitchen) is some(kitchen)
    and day.loads.get(pickup.load) is some(load)
    and every food in load.contains {
      every excluded in kitchen.excludes { not foods.overlaps(food, excluded) }
    }
}

pub spec fn each_request_wins_one_load_at_most(pickups: [Pickup]) -> Bool {
  every a in pickups {
    every b in pickups { a.request != b.request or a.load == b.load }
  }
}

pub spec fn kg_collected(load: Str, pickups: [Pickup]) -> Int {
  pickups.sum(pickup => if pickup.load == load { pickup.kg } else { 0 })
}

// Each load is collected exactly once, to the kilogram, or else listed once as unclaimed.
pub spec fn every_load_is_accounted_for(pickups: [Pickup], unclaimed: [Name], day: Day) -> Bool {
  unclaimed.all_distinct(name => name)
    and (every name in unclaimed { day.loads.has(name) })
    and every name, load in day.loads {
      kg_collected(name, pickups) == if unclaimed.has(name) { 0 } else { load.kg }
    }
}

// The bonuses are added up on their own, so that no payment can hide one.
pub spec fn bonus_for(load: Str, pickups: [Pickup]) -> Int {
  pickups.sum(pickup => if pickup.load == load { max(-pickup.points, 0) } else { 0 })
}

pub spec fn no_bonus_exceeds_its_offer(pickups: [Pickup], day: Day) -> Bool {
  every name, load in day.loads { bonus_for(name, pickups) <= load.max_bonus }
}

pub spec fn only_small_kitchens_share(pickups: [Pickup], network: Network, day: Day) -> Bool {
  every a in pickups {
    every b in pickups {
      a.load != b.load or a.kitchen == b.kitchen or is_small_kitchen(a.kitchen, network, day)
    }
  }
}

pub spec fn has_won(bid: SealedBid, pickups: [Pickup]) -> Bool {
  every pickup in bid.pickups { pickups.has(pickup) }
}

// Each pickup is a share of a bid, unchanged, and that bid's other shares are there too.
pub spec fn only_bids_win(pickups: [Pickup], bids: [SealedBid]) -> Bool {
  every pickup in pickups {
    any bid in bids { bid.pickups.has(pickup) and has_won(bid, pickups) }
  }
}

pub spec fn price_of(bid: SealedBid) -> Int { bid.pickups.sum(pickup => pickup.points) }

pub spec fn paid_for(load: Str, pickups: [Pickup]) -> Int {
  pickups.sum(pickup => if pickup.load == load { pickup.points } else { 0 })
}

// True if this bid, a rival for its load or another of its choices won, at this price or more.
pub spec fn is_matched(bid: SealedBid, pickups: [Pickup]) -> Bool {
  any won in pickups {
    (won.load == bid.load or won.request == bid.request)
      and paid_for(won.load, pickups) >= price_of(bid)
  }
}

pub spec fn can_also_store(share: Pickup, pickups: [Pickup], day: Day) -> Bool {
  day.reports.get(share.kitchen) is some(report)
    and day.loads.get(share.load) is some(load)
    and kg_stored_by(share.kitchen, load.storage, pickups, day) + share.kg
      <= report.room.for_storage(load.storage)
}

pub spec fn can_also_pay(share: Pickup, pickups: [Pickup], network: Network) -> Bool {
  network.kitchens.get(share.kitchen) is some(kitchen)
    and spent_by(share.kitchen, pickups) + share.points <= kitchen.points
}

// True if a kitchen could take this share on top of the pickups that it already has.
pub spec fn can_also_take(share: Pickup, pickups: [Pickup], network: Network, day: Day) -> Bool {
  is_welcome(share, network, day)
    and can_also_store(share, pickups, day)
    and can_also_pay(share, pickups, network)
}

// True if it asks for more of a bonus than these pickups leave, together with the fund.
pub spec fn is_unfunded(bid: SealedBid, pickups: [Pickup], network: Network) -> Bool {
  price_of(bid) < 0 and network.fund + pickups.sum(pickup => pickup.points) + price_of(bid) < 0
}

pub spec fn won_for_at_least(price: Int, pickups: [Pickup]) -> [Pickup] {
  pickups.filter(won => paid_for(won.load, pickups) >= price)
}

// A bid loses only to bids that are at least as high. What a lower bid takes is no excuse, whether
// it's the load, the room or points of a kitchen in both, or the points that pay for bonuses.
pub spec fn is_treated_fairly(
  bid: SealedBid,
  pickups: [Pickup],
  network: Network,
  day: Day,
) -> Bool {
  ahead = won_for_at_least(price_of(bid), pickups)
  is_matched(bid, pickups)
    or (any share in bid.pickups { not can_also_take(share, ahead, network, day) })
    or is_unfunded(bid, ahead, network)
}

// True if this is a reason for the bid to lose, after these pickups have been awarded.
pub spec fn stands_in_the_way(
  obstacle: Obstacle,
  bid: SealedBid,
  ahead: [Pickup],
  network: Network,
  day: Day,
) -> Bool {
  match obstacle {
    :other_choice_won => ahead.any(won => won.request == bid.request)
    :load_taken => ahead.any(won => won.load == bid.load)
    :excluded_food(name) => any share in bid.pickups {
      share.kitchen == name and not is_welcome(share, network, day)
    }
    :short_of_room(name) => any share in bid.pickups {
      share.kitchen == name and not can_also_store(share, ahead, day)
    }
    :short_of_points(name) => any share in bid.pickups {
      share.kitchen == name and not can_also_pay(share, ahead, network)
    }
    :bonus_unfunded => is_unfunded(bid, ahead, network)
  }
}

pub spec fn explains(
  lost: LostBid,
  bid: SealedBid,
  ahead: [Pickup],
  network: Network,
  day: Day,
) -> Bool {
  lost.request == bid.request
    and lost.load == bid.load
    and stands_in_the_way(lost.obstacle, bid, ahead, network, day)
}

// The same bids from the highest to the lowest, with equal ones in the order that they were sent.
pub spec fn is_in_turn(turns: [SealedBid], bids: [SealedBid]) -> Bool {
  turns.sorted((a, b) => price_of(a) > price_of(b))
    and keeps_ties(turns, bids, (a, b) => price_of(a) > price_of(b))
}

// Each bid in its turn adds either its pickups, or one lost bid whose reason is true of the pickups
// before it. The two lists hold nothing else.
pub spec fn each_bid_wins_or_is_told_why(
  turns: [SealedBid],
  pickups: [Pickup],
  lost_bids: [LostBid],
  network: Network,
  day: Day,
) -> Bool {
  bid = turns.last() else return pickups.is_empty() and lost_bids.is_empty()
  earlier = turns[..turns.size - 1]
  start = pickups.size - bid.pickups.size

  wins = start >= 0
    and pickups[start..] == bid.pickups
    and each_bid_wins_or_is_told_why(earlier, pickups[..start], lost_bids, network, day)
  loses = lost_bids.last() is some(lost)
    and explains(lost, bid, pickups, network, day)
    and each_bid_wins_or_is_told_why(
      earlier,
      pickups,
      lost_bids[..lost_bids.size - 1],
      network,
      day,
    )
  wins or loses
}

// Each kitchen's new balance is explained by its own pickups and its return, and by nothing else.
pub spec fn statements_add_up(settled: Settlement, network: Network) -> Bool {
  settled.statements.map(statement => statement.kitchen) == network.kitchens.keys()
    and every statement in settled.statements {
      name = statement.kitchen
      network.kitchens.get(name)?.points == statement.opening
        and statement.spent == spent_by(name, settled.pickups)
        and statement.bonus == bonus_of(name, settled.pickups)
        and statement.closing
          == statement.opening - statement.spent + statement.bonus + statement.returned
        and settled.next.kitchens.get(name)?.points == statement.closing
    }
}

// All that the fund doesn't need is returned, unless no meals were served.
pub spec fn returns_follow_meals(settled: Settlement, network: Network, day: Day) -> Bool {
  meals = network.kitchens.keys().sum(name => day.meals_of(name))
  pool = network.fund + settled.pickups.sum(pickup => pickup.points)
  due = if meals == 0 { 0 } else { max(pool - network.fund_target, 0) }

  settled.statements.sum(statement => statement.returned) == due
    and settled.next.fund == pool - due
    and every statement in settled.statements {
      meals == 0 or is_fair_share(statement.returned, due, day.meals_of(statement.kitchen), meals)
    }
}

// Points left over from rounding go to the kitchens that it cost most, and in a tie to the first.
pub spec fn returns_are_rounded_fairly(settled: Settlement, day: Day) -> Bool {
  returned = settled.statements.map(statement => statement.returned)
  meals = settled.statements.map(statement => day.meals_of(statement.kitchen))
  meals.sum() == 0 or is_rounded_fairly(returned, returned.sum(), meals)
}

// In particular, no kitchen loses its exclusions overnight.
pub spec fn only_points_and_date_change(network: Network, day: Day, next: Network) -> Bool {
  identical(next, Network {
    ..network,
    kitchens: next.kitchens,
    fund: next.fund,
    last_settled: day.date,
  })
    and next.kitchens.keys() == network.kitchens.keys()
    and every name, kitchen in network.kitchens {
      next.kitchens.get(name)?.excludes == kitchen.excludes
    }
}
