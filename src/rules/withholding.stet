// Which loads are withheld from the last resort, so that it's handed none of them.
//
// `is_withheld` is the rule itself, which goes by the turns and the reasons that lost bids are
// given. A spoiled bid is the harm that the rule is there to prevent, and is stated without either.
// Every spoiled bid's load is withheld, but a load can be withheld though no bid was spoiled, as
// when the request that lost it wins another choice.
part of rules

// The loads whose remains the last resort may be handed, in the day's order.
pub spec fn loads_not_withheld(
  turns: [SealedBid],
  pickups: [Pickup],
  lost_bids: [LostBid],
  day: Day,
) -> [Name] {
  day.loads.keys().filter(load => not is_withheld(load, turns, pickups, lost_bids, day))
}

// True if at some turn a bid for this load lost to "a higher or earlier bid", when the last resort
// had already won some of the load and wasn't in that bid.
//
// It undoes the turns one at a time, from the last. That's sound because a turn only ever adds to
// the end of a list, as `each_bid_wins_or_is_told_why` claims: either one pickup for each of the
// bid's shares, or one lost bid. Taking those off leaves the lists as they were before that turn.
pub spec fn is_withheld(
  load: Name,
  turns: [SealedBid],
  pickups: [Pickup],
  lost_bids: [LostBid],
  day: Day,
) -> Bool {
  bid = turns.last() else return false
  earlier = turns[..turns.size - 1]
  if has_just_won(bid, pickups, lost_bids) {
    earlier_pickups = pickups[..max(pickups.size - bid.pickups.size, 0)]
    return is_withheld(load, earlier, earlier_pickups, lost_bids, day)
  }

  lost = lost_bids.last() else return false
  is_withheld_now = bid.load == load
    and lost.obstacle is :load_taken
    and last_resort_won_some(load, pickups, day)
    and not has_last_resort(bid.pickups, day)
  is_withheld_now or is_withheld(load, earlier, pickups, lost_bids[..lost_bids.size - 1], day)
}

// The last resort can't turn others away from a load for the price of a crate, and then have the
// rest for nothing.
pub spec fn spoiling_a_bid_gains_nothing(
  bids: [SealedBid],
  pickups: [Pickup],
  handovers: [Handover],
  day: Day,
) -> Bool {
  every bid in bids {
    if is_spoiled_by_last_resort(bid, pickups, day) { kg_handed_over(bid.load, handovers) == 0 }
  }
}

// The terms that those rules use.

// Given the results up to and including a bid's turn, this is true if the bid won. A request wins
// only once, and each of its bids after that loses because "another of its choices won". So if it
// has won, and no bid has lost for that reason yet, the win was at its latest turn.
pub spec fn has_just_won(bid: SealedBid, pickups: [Pickup], lost_bids: [LostBid]) -> Bool {
  pickups.any(won => won.request == bid.request)
    and not lost_bids.any(
      lost => lost.request == bid.request and lost.obstacle is :other_choice_won
    )
}

// True if other kitchens bid for all of a load, the last resort outbid them for some of it, and
// their request won nothing.
pub spec fn is_spoiled_by_last_resort(bid: SealedBid, pickups: [Pickup], day: Day) -> Bool {
  day.loads.get(bid.load) is some(load)
    and kg_of(bid.pickups) * bid.min_lots == load.kg
    and not has_last_resort(bid.pickups, day)
    and last_resort_won_some(bid.load, won_for_at_least(bid.rank + 1, pickups, day), day)
    and every pickup in pickups { pickup.request != bid.request }
}

pub spec fn last_resort_won_some(load: Str, pickups: [Pickup], day: Day) -> Bool {
  any pickup in pickups { pickup.load == load and day.last_resort == pickup.kitchen }
}

pub spec fn has_last_resort(pickups: [Pickup], day: Day) -> Bool {
  any pickup in pickups { day.last_resort == pickup.kitchen }
}
