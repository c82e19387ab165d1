// What a request may win.
part of rules

// All that a request wins is the award of a single bid.
pub spec fn only_bids_win(pickups: [Pickup], bids: [SealedBid]) -> Bool {
  every pickup in pickups {
    any bid in bids { is_award(won_by(pickup.request, pickups), bid) }
  }
}

pub spec fn each_request_wins_one_load_at_most(pickups: [Pickup]) -> Bool {
  every a in pickups {
    every b in pickups { a.request != b.request or a.load == b.load }
  }
}

pub spec fn only_small_kitchens_win_jointly(pickups: [Pickup], network: Network, day: Day) -> Bool {
  every a in pickups {
    every b in pickups {
      a.request != b.request or a.kitchen == b.kitchen or is_small_kitchen(a.kitchen, network, day)
    }
  }
}

pub spec fn no_bonus_exceeds_its_offer(pickups: [Pickup], day: Day) -> Bool {
  every name, load in day.loads { bonus_for(name, pickups) <= load.max_bonus }
}

// The terms that those rules use.

// True if these are all of a bid's shares, at its own price, for a number of lots that it asked
// for.
pub spec fn is_award(won: [Pickup], bid: SealedBid) -> Bool {
  lots = lots_in(won, bid)
  bid.min_lots <= lots <= bid.max_lots
    and won.size == bid.pickups.size
    and every at, pickup in won { is_multiple(pickup, bid.pickups[at], lots) }
}

// How many of a bid's lots these pickups hold. Only a part bid can have several, and its lot is a
// crate.
pub spec fn lots_in(won: [Pickup], bid: SealedBid) -> Int {
  if bid.max_lots == 1 { 1 } else { won.first()?.crates else 0 }
}

pub spec fn is_multiple(pickup: Pickup, one: Pickup, lots: Int) -> Bool {
  pickup.request == one.request
    and pickup.load == one.load
    and pickup.kitchen == one.kitchen
    and pickup.kg == one.kg * lots
    and pickup.points == one.points * lots
    and if one.crates is some(each_lot) {
      pickup.crates is some(crates) and crates == each_lot * lots
    } else {
      pickup.crates is none
    }
}
