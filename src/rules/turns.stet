// The order that bids are decided in, and the reason that each is given.
part of rules

// The same bids from the highest rank to the lowest, with equal ones in the order that they were
// sent.
pub spec fn is_in_turn(turns: [SealedBid], bids: [SealedBid]) -> Bool {
  turns.sorted((a, b) => a.rank > b.rank) and keeps_ties(turns, bids, (a, b) => a.rank > b.rank)
}

// Each bid in its turn adds either its award or one lost bid, and an award of fewer lots than it
// asked for adds one bid that's cut short. Each reason is true of the pickups before it. The three
// lists hold nothing else. Since a turn adds to their ends, this checks the last turn, takes off
// what it added, and goes on to the one before.
pub spec fn each_bid_wins_or_is_told_why(
  turns: [SealedBid],
  pickups: [Pickup],
  lost_bids: [LostBid],
  cut_short: [ShortBid],
  network: Network,
  day: Day,
) -> Bool {
  bid = turns.last()
    else return pickups.is_empty() and lost_bids.is_empty() and cut_short.is_empty()
  earlier = turns[..turns.size - 1]
  start = max(pickups.size - bid.pickups.size, 0)
  ahead = pickups[..start]
  won = pickups[start..]
  lots = lots_in(won, bid)

  wins_all = is_award(won, bid)
    and lots == bid.max_lots
    and each_bid_wins_or_is_told_why(earlier, ahead, lost_bids, cut_short, network, day)
  wins_some = is_award(won, bid)
    and lots < bid.max_lots
    and cut_short.last() is some(short)
    and explains_shortfall(short, bid, lots, ahead, network, day)
    and each_bid_wins_or_is_told_why(
      earlier,
      ahead,
      lost_bids,
      cut_short[..cut_short.size - 1],
      network,
      day,
    )
  loses = lost_bids.last() is some(lost)
    and explains(lost, bid, pickups, network, day)
    and each_bid_wins_or_is_told_why(
      earlier,
      pickups,
      lost_bids[..lost_bids.size - 1],
      cut_short,
      network,
      day,
    )
  wins_all or wins_some or loses
}

// The terms that those rules use.

pub spec fn explains(
  lost: LostBid,
  bid: SealedBid,
  ahead: [Pickup],
  network: Network,
  day: Day,
) -> Bool {
  lost.request == bid.request
    and lost.load == bid.load
    and stands_in_the_way(lost.obstacle, bid, bid.min_lots, ahead, network, day)
}

pub spec fn explains_shortfall(
  short: ShortBid,
  bid: SealedBid,
  lots: Int,
  ahead: [Pickup],
  network: Network,
  day: Day,
) -> Bool {
  short.request == bid.request
    and short.load == bid.load
    and short.asked == bid.max_lots
    and short.won == lots
    and stands_in_the_way(short.obstacle, bid, lots + 1, ahead, network, day)
}

// True if this is a reason for the bid not to win this many lots, after these pickups were awarded.
pub spec fn stands_in_the_way(
  obstacle: Obstacle,
  bid: SealedBid,
  lots: Int,
  ahead: [Pickup],
  network: Network,
  day: Day,
) -> Bool {
  match obstacle {
    :other_choice_won => ahead.any(won => won.request == bid.request)
    :load_taken => not is_still_there(bid, lots, ahead, day)
    :excluded_food(name) => any share in bid.pickups {
      share.kitchen == name and not accepts(share.kitchen, share.load, network, day)
    }
    :short_of_room(name) => any share in bid.pickups {
      share.kitchen == name and not can_also_store(share, lots, ahead, day)
    }
    :short_of_points(name) => any share in bid.pickups {
      share.kitchen == name and not can_also_pay(share, lots, ahead, network)
    }
    :bonus_unfunded => is_unfunded(bid, lots, ahead, network)
  }
}
