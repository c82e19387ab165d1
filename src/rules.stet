// The rules in NOTES.md, as the claims state them. They're worded in terms of the day's inputs and
// what's collected, and none of them looks at the ledger's running totals.
import time { Date }
import ./apportion { is_fair_share, is_rounded_fairly }
import ./bids { Bid, Part, Pickup, SealedBid, Share }
import ./day { Day, Load, Storage }
import ./foods
import ./last_resort { Handover }
import ./ledger { LostBid, Obstacle, ShortBid }
import ./network { Name, Network }
import ./settlement { Leftover, Settlement }

// True if every exclusion is of a listed food, and so is every listed food's group.
pub spec fn lists_its_foods(network: Network) -> Bool {
  (every _, kitchen in network.kitchens {
    every food in kitchen.excludes { network.lists(food) }
  })
    and every food in network.foods {
      if foods.group_of(food) is some(group) { network.lists(group) }
    }
}

pub spec fn spells_each_food_one_way(network: Network) -> Bool {
  every a in network.foods {
    every b in network.foods { a == b or foods.spelling_key(a) != foods.spelling_key(b) }
  }
}

// True if no food without a group is named like the last part of a food outside its own group.
pub spec fn keeps_each_food_in_its_group(network: Network) -> Bool {
  every a in network.foods {
    every b in network.foods {
      short = foods.spelling_key(a)
      full = foods.spelling_key(b)
      if short.size == 1 and full.last() == short.first() { full.first() == short.first() }
    }
  }
}

pub spec fn offers_listed_foods(day: Day, network: Network) -> Bool {
  every _, load in day.loads {
    every food in load.contains { network.lists(food) }
  }
}

// True if the network has settled this date or a later one.
pub spec fn is_past(date: Date, network: Network) -> Bool {
  network.last_settled is some(last) and date <= last
}

// An undated day could be any day, so it's new only to a network that has settled no date.
pub spec fn is_new_day(day: Day, network: Network) -> Bool {
  if day.date is some(date) { not is_past(date, network) } else { network.last_settled is none }
}

pub spec fn is_small_kitchen(kitchen: Name, network: Network, day: Day) -> Bool {
  not (network.small_kitchen_meals is some(limit) and day.meals_of(kitchen) > limit)
}

// True of any weight if the load has no crates.
pub spec fn is_whole_crates(kg: Int, load: Load) -> Bool {
  if load.crate_kg is some(crate_kg) { crate_kg >= 1 and kg % crate_kg == 0 } else { true }
}

// True if exactly this many crates make up the weight, or there's no count and the load has none.
pub spec fn counts_crates(crates: Int?, kg: Int, load: Load) -> Bool {
  crate_kg = load.crate_kg else return crates is none
  crates is some(count) and count * crate_kg == kg
}

// True if a bid may enter the auction. It needn't be one that its kitchens can pay for or store.
pub spec fn is_valid_bid(bid: Bid, network: Network, day: Day) -> Bool {
  load = day.loads.get(bid.load) else return false
  part = bid.part else return are_valid_shares(bid.shares, load, network, day)
  bid.shares.is_empty() and is_valid_part(part, load, network)
}

pub spec fn are_valid_shares(shares: [Share], load: Load, network: Network, day: Day) -> Bool {
  (every share in shares { network.kitchens.has(share.kitchen) })
    and shares.all_distinct(share => share.kitchen)
    and (shares.size == 1
      or every share in shares { is_small_kitchen(share.kitchen, network, day) })
    and shares.sum(share => share.kg else load.kg) == load.kg
    and (every share in shares { is_whole_crates(share.kg else load.kg, load) })
    and (shares.all(share => share.points >= 0) or shares.all(share => share.points <= 0))
    and shares.sum(share => share.points) >= -load.max_bonus
}

pub spec fn crates_of(load: Load) -> Int {
  if load.crate_kg is some(crate_kg) and crate_kg >= 1 { load.kg / crate_kg } else { 0 }
}

pub spec fn is_valid_part(part: Part, load: Load, network: Network) -> Bool {
  network.kitchens.has(part.kitchen)
    and 1 <= part.min_crates <= part.crates <= crates_of(load)
    and part.points_per_crate * crates_of(load) >= -load.max_bonus
}

pub spec fn spent_by(kitchen: Str, pickups: [Pickup]) -> Int {
  pickups.sum(pickup => if pickup.kitchen == kitchen { max(pickup.points, 0) } else { 0 })
}

pub spec fn bonus_of(kitchen: Str, pickups: [Pickup]) -> Int {
  pickups.sum(pickup => if pickup.kitchen == kitchen { max(-pickup.points, 0) } else { 0 })
}

pub spec fn kg_stored_by(kitchen: Str, storage: Storage, pickups: [Pickup], day: Day) -> Int {
  pickups.sum(pickup => {
    needs_it = day.loads.get(pickup.load) is some(load) and load.storage == storage
    if pickup.kitchen == kitchen and needs_it { pickup.kg } else { 0 }
  })
}

// This doesn't count bonuses or returns, which only arrive after the bids are paid.
pub spec fn nobody_overspends(pickups: [Pickup], network: Network) -> Bool {
  every name, kitchen in network.kitchens { spent_by(name, pickups) <= kitchen.points }
}

pub spec fn kg_handed_to(kitchen: Str, storage: Storage, handovers: [Handover], day: Day) -> Int {
  handovers.sum(handover => {
    needs_it = day.loads.get(handover.load) is some(load) and load.storage == storage
    if handover.kitchen == kitchen and needs_it { handover.kg } else { 0 }
  })
}

// The room that a kitchen reported, less all that it collects.
pub spec fn spare_room(
  kitchen: Name,
  storage: Storage,
  pickups: [Pickup],
  handovers: [Handover],
  day: Day,
) -> Int {
  report = day.reports.get(kitchen) else return 0
  reported = match storage {
    :dry => report.room.dry
    :chilled => report.room.chilled
    :frozen => report.room.frozen
  }

  reported
    - kg_stored_by(kitchen, storage, pickups, day)
    - kg_handed_to(kitchen, storage, handovers, day)
}

pub spec fn everything_can_be_stored(pickups: [Pickup], handovers: [Handover], day: Day) -> Bool {
  every name, _ in day.reports {
    spare_room(name, :dry, pickups, handovers, day) >= 0
      and spare_room(name, :chilled, pickups, handovers, day) >= 0
      and spare_room(name, :frozen, pickups, handovers, day) >= 0
  }
}

// True if the load and the kitchen exist, and the kitchen has excluded nothing in the load.
pub spec fn accepts(kitchen_name: Name, load_name: Name, network: Network, day: Day) -> Bool {
  network.kitchens.get(kitchen_name) is some(kitchen)
    and day.loads.get(load_name) is some(load)
    and every food in load.contains {
      every excluded in kitchen.excludes { not foods.overlaps(food, excluded) }
    }
}

pub spec fn each_request_wins_one_load_at_most(pickups: [Pickup]) -> Bool {
  every a in pickups {
    every b in pickups { a.request != b.request or a.load == b.load }
  }
}

pub spec fn kg_collected(load: Str, pickups: [Pickup]) -> Int {
  pickups.sum(pickup => if pickup.load == load { pickup.kg } else { 0 })
}

pub spec fn no_crate_is_broken(pickups: [Pickup], day: Day) -> Bool {
  every pickup in pickups {
    day.loads.get(pickup.load) is some(load) and counts_crates(pickup.crates, pickup.kg, load)
  }
}

// Only the kitchen that the day names gets food with no bid. It gets none that it has excluded, and
// no part of a crate.
pub spec fn handovers_are_allowed(handovers: [Handover], network: Network, day: Day) -> Bool {
  every handover in handovers {
    day.last_resort == handover.kitchen
      and accepts(handover.kitchen, handover.load, network, day)
      and day.loads.get(handover.load) is some(load)
      and counts_crates(handover.crates, handover.kg, load)
  }
}

pub spec fn kg_handed_over(load: Str, handovers: [Handover]) -> Int {
  handovers.sum(handover => if handover.load == load { handover.kg } else { 0 })
}

pub spec fn kg_taken(load: Str, pickups: [Pickup], handovers: [Handover]) -> Int {
  kg_collected(load, pickups) + kg_handed_over(load, handovers)
}

// True if the last resort could have one more crate of a load, or all of one that has no crates.
pub spec fn could_hand_over_more(
  name: Name,
  pickups: [Pickup],
  handovers: [Handover],
  network: Network,
  day: Day,
) -> Bool {
  kitchen = day.last_resort else return false
  load = day.loads.get(name) else return false
  kg = load.crate_kg else load.kg
  accepts(kitchen, name, network, day)
    and kg_taken(name, pickups, handovers) + kg <= load.kg
    and kg <= spare_room(kitchen, load.storage, pickups, handovers, day)
}

pub spec fn has_last_resort(pickups: [Pickup], day: Day) -> Bool {
  any pickup in pickups { day.last_resort == pickup.kitchen }
}

pub spec fn last_resort_won_some(load: Str, pickups: [Pickup], day: Day) -> Bool {
  any pickup in pickups { pickup.load == load and day.last_resort == pickup.kitchen }
}

// Given the results up to and including a bid's turn, this is true if the bid won. Its request has
// then won, and hasn't yet lost a choice for that reason.
pub spec fn has_just_won(bid: SealedBid, pickups: [Pickup], lost_bids: [LostBid]) -> Bool {
  pickups.any(won => won.request == bid.request)
    and not lost_bids.any(
      lost => lost.request == bid.request and lost.obstacle is :other_choice_won
    )
}

// True if at some turn a bid for this load lost to "a higher or earlier bid", when the last resort
// had already won some of the load and wasn't in that bid.
pub spec fn is_withheld(
  load: Name,
  turns: [SealedBid],
  pickups: [Pickup],
  lost_bids: [LostBid],
  day: Day,
) -> Bool {
  bid = turns.last() else return false
  earlier = turns[..turns.size - 1]
  if has_just_won(bid, pickups, lost_bids) {
    ahead = pickups[..max(pickups.size - bid.pickups.size, 0)]
    return is_withheld(load, earlier, ahead, lost_bids, day)
  }

  lost = lost_bids.last() else return false
  is_kept_from_it = bid.load == load
    and lost.obstacle is :load_taken
    and last_resort_won_some(load, pickups, day)
    and not has_last_resort(bid.pickups, day)
  is_kept_from_it or is_withheld(load, earlier, pickups, lost_bids[..lost_bids.size - 1], day)
}

// The loads whose remains the last resort may be handed, in the day's order.
pub spec fn offered_loads(
  turns: [SealedBid],
  pickups: [Pickup],
  lost_bids: [LostBid],
  day: Day,
) -> [Name] {
  day.loads.keys().filter(load => not is_withheld(load, turns, pickups, lost_bids, day))
}

// However these loads were handed over, none of them that the last resort could still use goes to
// waste.
pub spec fn nothing_usable_stays_behind(
  loads: [Name],
  pickups: [Pickup],
  handovers: [Handover],
  network: Network,
  day: Day,
) -> Bool {
  every name in loads {
    not could_hand_over_more(name, pickups, handovers, network, day)
  }
}

// Each load in its turn adds one handover or none, and leaves nothing that the last resort could
// take at that point. The list holds nothing else.
pub spec fn each_load_is_offered_in_turn(
  loads: [Name],
  pickups: [Pickup],
  handovers: [Handover],
  network: Network,
  day: Day,
) -> Bool {
  load = loads.last() else return handovers.is_empty()
  earlier = loads[..loads.size - 1]
  is_taken = handovers.last() is some(handover)
    and handover.load == load
    and each_load_is_offered_in_turn(
      earlier,
      pickups,
      handovers[..handovers.size - 1],
      network,
      day,
    )
  is_passed_over = each_load_is_offered_in_turn(earlier, pickups, handovers, network, day)
  (is_taken or is_passed_over) and not could_hand_over_more(load, pickups, handovers, network, day)
}

// True if other kitchens bid for all of a load, the last resort outbid them for some of it, and
// their request won nothing.
pub spec fn is_spoiled_by_last_resort(bid: SealedBid, pickups: [Pickup], day: Day) -> Bool {
  day.loads.get(bid.load) is some(load)
    and kg_of(bid.pickups) * bid.min_lots == load.kg
    and not has_last_resort(bid.pickups, day)
    and last_resort_won_some(bid.load, won_for_at_least(bid.rank + 1, pickups, day), day)
    and every pickup in pickups { pickup.request != bid.request }
}

// The last resort can't turn others away from a load for the price of a crate, and then have the
// rest for nothing.
pub spec fn spoiling_a_bid_gains_nothing(
  bids: [SealedBid],
  pickups: [Pickup],
  handovers: [Handover],
  day: Day,
) -> Bool {
  every bid in bids {
    if is_spoiled_by_last_resort(bid, pickups, day) { kg_handed_over(bid.load, handovers) == 0 }
  }
}

// True if it's all that remains of a load that was partly taken, in whole crates.
pub spec fn is_left_over(
  leftover: Leftover,
  pickups: [Pickup],
  handovers: [Handover],
  day: Day,
) -> Bool {
  day.loads.get(leftover.load) is some(load)
    and leftover.kg < load.kg
    and leftover.kg == load.kg - kg_taken(leftover.load, pickups, handovers)
    and counts_crates(leftover.crates, leftover.kg, load)
}

// Each load is collected exactly once, to the kilogram, or else listed once, as unclaimed or with
// what's left over.
pub spec fn every_load_is_accounted_for(
  pickups: [Pickup],
  handovers: [Handover],
  unclaimed: [Name],
  leftovers: [Leftover],
  day: Day,
) -> Bool {
  unclaimed.all_distinct(name => name)
    and leftovers.all_distinct(leftover => leftover.load)
    and (every name in unclaimed { day.loads.has(name) })
    and (every leftover in leftovers { is_left_over(leftover, pickups, handovers, day) })
    and every name, load in day.loads {
      kg = kg_taken(name, pickups, handovers)
      if unclaimed.has(name) {
        kg == 0
      } else {
        kg == load.kg or leftovers.any(leftover => leftover.load == name)
      }
    }
}

// The bonuses are added up on their own, so that no payment can hide one.
pub spec fn bonus_for(load: Str, pickups: [Pickup]) -> Int {
  pickups.sum(pickup => if pickup.load == load { max(-pickup.points, 0) } else { 0 })
}

pub spec fn no_bonus_exceeds_its_offer(pickups: [Pickup], day: Day) -> Bool {
  every name, load in day.loads { bonus_for(name, pickups) <= load.max_bonus }
}

pub spec fn only_small_kitchens_win_jointly(pickups: [Pickup], network: Network, day: Day) -> Bool {
  every a in pickups {
    every b in pickups {
      a.request != b.request or a.kitchen == b.kitchen or is_small_kitchen(a.kitchen, network, day)
    }
  }
}

pub spec fn kg_of(pickups: [Pickup]) -> Int { pickups.sum(pickup => pickup.kg) }

pub spec fn points_of(pickups: [Pickup]) -> Int { pickups.sum(pickup => pickup.points) }

pub spec fn won_by(request: Str, pickups: [Pickup]) -> [Pickup] {
  pickups.filter(pickup => pickup.request == request)
}

// How many of a bid's lots these pickups hold. Only a part bid can have several, and its lot is a
// crate.
pub spec fn lots_in(won: [Pickup], bid: SealedBid) -> Int {
  if bid.max_lots == 1 { 1 } else { won.first()?.crates else 0 }
}

pub spec fn is_multiple(pickup: Pickup, one: Pickup, lots: Int) -> Bool {
  pickup.request == one.request
    and pickup.load == one.load
    and pickup.kitchen == one.kitchen
    and pickup.kg == one.kg * lots
    and pickup.points == one.points * lots
    and if one.crates is some(each_lot) {
      pickup.crates is some(crates) and crates == each_lot * lots
    } else {
      pickup.crates is none
    }
}

// True if these are all of a bid's shares, at its own price, for a number of lots that it asked
// for.
pub spec fn is_award(won: [Pickup], bid: SealedBid) -> Bool {
  lots = lots_in(won, bid)
  bid.min_lots <= lots <= bid.max_lots
    and won.size == bid.pickups.size
    and every at, pickup in won { is_multiple(pickup, bid.pickups[at], lots) }
}

// All that a request wins is the award of a single bid.
pub spec fn only_bids_win(pickups: [Pickup], bids: [SealedBid]) -> Bool {
  every pickup in pickups {
    any bid in bids { is_award(won_by(pickup.request, pickups), bid) }
  }
}

// What the whole load would cost, at the price that was paid for this much of it.
pub spec fn whole_price(won: [Pickup], day: Day) -> Int {
  opaque
  first = won.first() else return 0
  load = day.loads.get(first.load) else return 0
  if kg_of(won) > 0 { points_of(won) * load.kg / kg_of(won) } else { 0 }
}

pub spec fn won_for_at_least(rank: Int, pickups: [Pickup], day: Day) -> [Pickup] {
  pickups.filter(won => whole_price(won_by(won.request, pickups), day) >= rank)
}

// True if these pickups leave enough of the load for this many lots.
pub spec fn is_still_there(bid: SealedBid, lots: Int, pickups: [Pickup], day: Day) -> Bool {
  day.loads.get(bid.load) is some(load)
    and kg_collected(bid.load, pickups) + kg_of(bid.pickups) * lots <= load.kg
}

pub spec fn can_also_store(share: Pickup, lots: Int, pickups: [Pickup], day: Day) -> Bool {
  day.reports.get(share.kitchen) is some(report)
    and day.loads.get(share.load) is some(load)
    and kg_stored_by(share.kitchen, load.storage, pickups, day) + share.kg * lots
      <= report.room.for_storage(load.storage)
}

pub spec fn can_also_pay(share: Pickup, lots: Int, pickups: [Pickup], network: Network) -> Bool {
  network.kitchens.get(share.kitchen) is some(kitchen)
    and spent_by(share.kitchen, pickups) + share.points * lots <= kitchen.points
}

// True if a kitchen could take this many lots' share on top of the pickups that it already has.
pub spec fn can_also_take(
  share: Pickup,
  lots: Int,
  pickups: [Pickup],
  network: Network,
  day: Day,
) -> Bool {
  accepts(share.kitchen, share.load, network, day)
    and can_also_store(share, lots, pickups, day)
    and can_also_pay(share, lots, pickups, network)
}

// True if this many lots ask for more of a bonus than these pickups leave, together with the fund.
pub spec fn is_unfunded(bid: SealedBid, lots: Int, pickups: [Pickup], network: Network) -> Bool {
  price = points_of(bid.pickups)
  price < 0 and network.fund + points_of(pickups) + price * lots < 0
}

pub spec fn is_blocked(
  bid: SealedBid,
  lots: Int,
  pickups: [Pickup],
  network: Network,
  day: Day,
) -> Bool {
  not is_still_there(bid, lots, pickups, day)
    or (any share in bid.pickups { not can_also_take(share, lots, pickups, network, day) })
    or is_unfunded(bid, lots, pickups, network)
}

// A bid loses only to bids that rank at least as high. What a lower bid takes is no excuse, whether
// it's the load, the room or points of a kitchen in both, or the points that pay for bonuses.
pub spec fn is_treated_fairly(
  bid: SealedBid,
  pickups: [Pickup],
  network: Network,
  day: Day,
) -> Bool {
  ahead = won_for_at_least(bid.rank, pickups, day)
  ahead.any(won => won.request == bid.request) or is_blocked(bid, bid.min_lots, ahead, network, day)
}

// True if a bid won all that it asked for, or couldn't have one more crate alongside the winners
// that rank at least as high, which include itself.
pub spec fn has_its_due(
  bid: SealedBid,
  won: [Pickup],
  pickups: [Pickup],
  network: Network,
  day: Day,
) -> Bool {
  is_award(won, bid)
    and (lots_in(won, bid) == bid.max_lots
      or is_blocked(bid, 1, won_for_at_least(bid.rank, pickups, day), network, day))
}

pub spec fn no_lower_bid_cuts_one_short(
  pickups: [Pickup],
  bids: [SealedBid],
  network: Network,
  day: Day,
) -> Bool {
  every pickup in pickups {
    any bid in bids {
      has_its_due(bid, won_by(pickup.request, pickups), pickups, network, day)
    }
  }
}

// True if this is a reason for the bid not to win this many lots, after these pickups were awarded.
pub spec fn stands_in_the_way(
  obstacle: Obstacle,
  bid: SealedBid,
  lots: Int,
  ahead: [Pickup],
  network: Network,
  day: Day,
) -> Bool {
  match obstacle {
    :other_choice_won => ahead.any(won => won.request == bid.request)
    :load_taken => not is_still_there(bid, lots, ahead, day)
    :excluded_food(name) => any share in bid.pickups {
      share.kitchen == name and not accepts(share.kitchen, share.load, network, day)
    }
    :short_of_room(name) => any share in bid.pickups {
      share.kitchen == name and not can_also_store(share, lots, ahead, day)
    }
    :short_of_points(name) => any share in bid.pickups {
      share.kitchen == name and not can_also_pay(share, lots, ahead, network)
    }
    :bonus_unfunded => is_unfunded(bid, lots, ahead, network)
  }
}

pub spec fn explains(
  lost: LostBid,
  bid: SealedBid,
  ahead: [Pickup],
  network: Network,
  day: Day,
) -> Bool {
  lost.request == bid.request
    and lost.load == bid.load
    and stands_in_the_way(lost.obstacle, bid, bid.min_lots, ahead, network, day)
}

pub spec fn explains_shortfall(
  short: ShortBid,
  bid: SealedBid,
  lots: Int,
  ahead: [Pickup],
  network: Network,
  day: Day,
) -> Bool {
  short.request == bid.request
    and short.load == bid.load
    and short.asked == bid.max_lots
    and short.won == lots
    and stands_in_the_way(short.obstacle, bid, lots + 1, ahead, network, day)
}

// The same bids from the highest rank to the lowest, with equal ones in the order that they were
// sent.
pub spec fn is_in_turn(turns: [SealedBid], bids: [SealedBid]) -> Bool {
  turns.sorted((a, b) => a.rank > b.rank) and keeps_ties(turns, bids, (a, b) => a.rank > b.rank)
}

// Each bid in its turn adds either its award or one lost bid, and an award of fewer lots than it
// asked for adds one bid that's cut short. Each reason is true of the pickups before it. The three
// lists hold nothing else.
pub spec fn each_bid_wins_or_is_told_why(
  turns: [SealedBid],
  pickups: [Pickup],
  lost_bids: [LostBid],
  cut_short: [ShortBid],
  network: Network,
  day: Day,
) -> Bool {
  bid = turns.last()
    else return pickups.is_empty() and lost_bids.is_empty() and cut_short.is_empty()
  earlier = turns[..turns.size - 1]
  start = max(pickups.size - bid.pickups.size, 0)
  ahead = pickups[..start]
  won = pickups[start..]
  lots = lots_in(won, bid)

  wins_all = is_award(won, bid)
    and lots == bid.max_lots
    and each_bid_wins_or_is_told_why(earlier, ahead, lost_bids, cut_short, network, day)
  wins_some = is_award(won, bid)
    and lots < bid.max_lots
    and cut_short.last() is some(short)
    and explains_shortfall(short, bid, lots, ahead, network, day)
    and each_bid_wins_or_is_told_why(
      earlier,
      ahead,
      lost_bids,
      cut_short[..cut_short.size - 1],
      network,
      day,
    )
  loses = lost_bids.last() is some(lost)
    and explains(lost, bid, pickups, network, day)
    and each_bid_wins_or_is_told_why(
      earlier,
      pickups,
      lost_bids[..lost_bids.size - 1],
      cut_short,
      network,
      day,
    )
  wins_all or wins_some or loses
}

// Each kitchen's new balance is explained by its own pickups and its return, and by nothing else.
pub spec fn statements_add_up(settled: Settlement, network: Network) -> Bool {
  settled.statements.map(statement => statement.kitchen) == network.kitchens.keys()
    and every statement in settled.statements {
      name = statement.kitchen
      network.kitchens.get(name)?.points == statement.opening
        and statement.spent == spent_by(name, settled.pickups)
        and statement.bonus == bonus_of(name, settled.pickups)
        and statement.closing
          == statement.opening - statement.spent + statement.bonus + statement.returned
        and settled.next.kitchens.get(name)?.points == statement.closing
    }
}

// All that the fund doesn't need is returned, unless no meals were served.
pub spec fn returns_follow_meals(settled: Settlement, network: Network, day: Day) -> Bool {
  meals = network.kitchens.keys().sum(name => day.meals_of(name))
  pool = network.fund + settled.pickups.sum(pickup => pickup.points)
  due = if meals == 0 { 0 } else { max(pool - network.fund_target, 0) }

  settled.statements.sum(statement => statement.returned) == due
    and settled.next.fund == pool - due
    and every statement in settled.statements {
      meals == 0 or is_fair_share(statement.returned, due, day.meals_of(statement.kitchen), meals)
    }
}

// Points left over from rounding go to the kitchens that it cost most, and in a tie to the first.
pub spec fn returns_are_rounded_fairly(settled: Settlement, day: Day) -> Bool {
  returned = settled.statements.map(statement => statement.returned)
  meals = settled.statements.map(statement => day.meals_of(statement.kitchen))
  meals.sum() == 0 or is_rounded_fairly(returned, returned.sum(), meals)
}

// In particular, no kitchen loses its exclusions overnight.
pub spec fn only_points_and_date_change(network: Network, day: Day, next: Network) -> Bool {
  identical(next, Network {
    ..network,
    kitchens: next.kitchens,
    fund: next.fund,
    last_settled: day.date,
  })
    and next.kitchens.keys() == network.kitchens.keys()
    and every name, kitchen in network.kitchens {
      next.kitchens.get(name)?.excludes == kitchen.excludes
    }
}
