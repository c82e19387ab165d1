// Why a bid may lose or be cut short. These rules compare ranks, and don't rely on the turns.
part of rules

// A bid loses only to bids that rank at least as high. What a lower bid takes is no excuse, whether
// it's the load, the room or points of a kitchen in both, or the points that pay for bonuses.
pub spec fn is_treated_fairly(
  bid: SealedBid,
  pickups: [Pickup],
  network: Network,
  day: Day,
) -> Bool {
  ahead = won_for_at_least(bid.rank, pickups, day)
  ahead.any(won => won.request == bid.request) or is_blocked(bid, bid.min_lots, ahead, network, day)
}

pub spec fn no_lower_bid_cuts_one_short(
  pickups: [Pickup],
  bids: [SealedBid],
  network: Network,
  day: Day,
) -> Bool {
  every pickup in pickups {
    any bid in bids {
      has_its_due(bid, won_by(pickup.request, pickups), pickups, network, day)
    }
  }
}

// The terms that those rules use.

// True if a bid won all that it asked for, or couldn't have one more crate alongside the winners
// that rank at least as high, which include itself.
pub spec fn has_its_due(
  bid: SealedBid,
  won: [Pickup],
  pickups: [Pickup],
  network: Network,
  day: Day,
) -> Bool {
  is_award(won, bid)
    and (lots_in(won, bid) == bid.max_lots
      or is_blocked(bid, 1, won_for_at_least(bid.rank, pickups, day), network, day))
}

pub spec fn won_for_at_least(rank: Int, pickups: [Pickup], day: Day) -> [Pickup] {
  pickups.filter(won => whole_price(won_by(won.request, pickups), day) >= rank)
}

// What the whole load would cost, at the price that was paid for this much of it.
pub spec fn whole_price(won: [Pickup], day: Day) -> Int {
  opaque
  first = won.first() else return 0
  load = day.loads.get(first.load) else return 0
  if kg_of(won) > 0 { points_of(won) * load.kg / kg_of(won) } else { 0 }
}

pub spec fn is_blocked(
  bid: SealedBid,
  lots: Int,
  pickups: [Pickup],
  network: Network,
  day: Day,
) -> Bool {
  not is_still_there(bid, lots, pickups, day)
    or (any share in bid.pickups { not can_also_take(share, lots, pickups, network, day) })
    or is_unfunded(bid, lots, pickups, network)
}

// True if these pickups leave enough of the load for this many lots.
pub spec fn is_still_there(bid: SealedBid, lots: Int, pickups: [Pickup], day: Day) -> Bool {
  day.loads.get(bid.load) is some(load)
    and kg_collected(bid.load, pickups) + kg_of(bid.pickups) * lots <= load.kg
}

// True if a kitchen could take this many lots' share on top of the pickups that it already has.
pub spec fn can_also_take(
  share: Pickup,
  lots: Int,
  pickups: [Pickup],
  network: Network,
  day: Day,
) -> Bool {
  accepts(share.kitchen, share.load, network, day)
    and can_also_store(share, lots, pickups, day)
    and can_also_pay(share, lots, pickups, network)
}

pub spec fn can_also_store(share: Pickup, lots: Int, pickups: [Pickup], day: Day) -> Bool {
  day.reports.get(share.kitchen) is some(report)
    and day.loads.get(share.load) is some(load)
    and kg_stored_by(share.kitchen, load.storage, pickups, day) + share.kg * lots
      <= report.room.for_storage(load.storage)
}

pub spec fn can_also_pay(share: Pickup, lots: Int, pickups: [Pickup], network: Network) -> Bool {
  network.kitchens.get(share.kitchen) is some(kitchen)
    and spent_by(share.kitchen, pickups) + share.points * lots <= kitchen.points
}

// True if this many lots ask for more of a bonus than these pickups leave, together with the fund.
pub spec fn is_unfunded(bid: SealedBid, lots: Int, pickups: [Pickup], network: Network) -> Bool {
  price = points_of(bid.pickups)
  price < 0 and network.fund + points_of(pickups) + price * lots < 0
}
