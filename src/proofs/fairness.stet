// Lemmas about what one turn changes. The bids are decided from the highest down, so an award
// never takes away the reason that an earlier bid lost, or was cut short.
part of ledger

spec fn is_new_request(bid: SealedBid, pickups: [Pickup]) -> Bool {
  every pickup in pickups { pickup.request != bid.request }
}

// True if the bid won nothing and couldn't have its minimum, or won as much as it could.
spec fn is_turn(
  bid: SealedBid,
  before: [Pickup],
  after: [Pickup],
  network: Network,
  day: Day,
) -> Bool {
  if after == before {
    return not is_new_request(bid, before)
      or rules.is_blocked(bid, bid.min_lots, before, network, day)
  }

  if not before.is_prefix_of(after) { return false }
  won = after[before.size..]
  lots = rules.lots_in(won, bid)
  is_new_request(bid, before)
    and rules.is_award(won, bid)
    and (lots == bid.max_lots or rules.is_blocked(bid, lots + 1, before, network, day))
}

// True if the bid is listed as lost, or as cut short, just if it was, and with a true reason.
spec fn is_reported(bid: SealedBid, before: Ledger, after: Ledger) -> Bool {
  if after.pickups == before.pickups {
    return after.cut_short == before.cut_short
      and after.lost_bids.last() is some(lost)
      and after.lost_bids == before.lost_bids + [lost]
      and rules.explains(lost, bid, before.pickups, before.network, before.day)
  }

  if not before.pickups.is_prefix_of(after.pickups) { return false }
  won = after.pickups[before.pickups.size..]
  lots = rules.lots_in(won, bid)
  if after.lost_bids != before.lost_bids or not rules.is_award(won, bid) { return false }
  if lots == bid.max_lots { return after.cut_short == before.cut_short }

  after.cut_short.last() is some(short)
    and after.cut_short == before.cut_short + [short]
    and rules.explains_shortfall(short, bid, lots, before.pickups, before.network, before.day)
}

spec fn Ledger.accounts_for(self, turns: [SealedBid]) -> Bool {
  rules.each_bid_wins_or_is_told_why(turns, @pickups, @lost_bids, @cut_short, @network, @day)
}

proof fn a_turn_is_accounted_for(
  earlier: [SealedBid],
  bid: SealedBid,
  before: Ledger,
  after: Ledger,
) {
  require identical(after.network, before.network), identical(after.day, before.day)
  require before.accounts_for(earlier), is_reported(bid, before, after)
  claim after.accounts_for(earlier + [bid])
}

// True if everything that's been awarded went for at least this rank.
spec fn all_went_for(rank: Int, pickups: [Pickup], day: Day) -> Bool {
  every won in pickups {
    rules.whole_price(rules.won_by(won.request, pickups), day) >= rank
  }
}

proof fn an_award_is_its_requests_only_one(won: [Pickup], winner: SealedBid, pickups: [Pickup]) {
  require is_new_request(winner, pickups), is_one_win(won, winner)
  claim rules.won_by(winner.request, pickups + won) == won
  claim every other in pickups {
    rules.won_by(other.request, pickups + won) == rules.won_by(other.request, pickups)
  }
}

proof fn an_award_is_ahead_or_behind(
  won: [Pickup],
  winner: SealedBid,
  rank: Int,
  pickups: [Pickup],
  day: Day,
) {
  require is_new_request(winner, pickups), is_one_win(won, winner)
  claim rules.won_for_at_least(rank, pickups + won, day)
    == if rules.whole_price(won, day) >= rank {
      rules.won_for_at_least(rank, pickups, day) + won
    } else {
      rules.won_for_at_least(rank, pickups, day)
    }

  an_award_is_its_requests_only_one(won, winner, pickups)
  all = pickups + won
  prove won.filter(other => rules.whole_price(rules.won_by(other.request, all), day) >= rank)
    == if rules.whole_price(won, day) >= rank { won } else { [] }
}

// More pickups only take more of the load, the room and the points. But they could fund a bonus.
proof fn a_bid_stays_blocked(
  bid: SealedBid,
  lots: Int,
  pickups: [Pickup],
  won: [Pickup],
  network: Network,
  day: Day,
) {
  require rules.is_blocked(bid, lots, pickups, network, day)
  require rules.points_of(bid.pickups) >= 0 or rules.points_of(won) <= 0
  claim rules.is_blocked(bid, lots, pickups + won, network, day)
}

proof fn a_lower_award_unblocks_nothing(
  earlier: SealedBid,
  lots: Int,
  won: [Pickup],
  winner: SealedBid,
  pickups: [Pickup],
  network: Network,
  day: Day,
) {
  require earlier.is_well_formed(network, day), winner.is_well_formed(network, day)
  require is_new_request(winner, pickups), rules.is_award(won, winner), winner.rank <= earlier.rank

  spec before = rules.won_for_at_least(earlier.rank, pickups, day)
  spec after = rules.won_for_at_least(earlier.rank, pickups + won, day)
  claim after == before or after == before + won
  claim if rules.is_blocked(earlier, lots, before, network, day) {
    rules.is_blocked(earlier, lots, after, network, day)
  }

  an_award_is_ahead_or_behind(won, winner, earlier.rank, pickups, day)
  an_award_is_priced_by_its_rank(won, winner, network, day)

  // If the earlier bid asked for a bonus, so does the lower one, which can't then help to fund it.
  prove rules.points_of(earlier.pickups) >= 0 or rules.points_of(won) <= 0
  if rules.is_blocked(earlier, lots, before, network, day) {
    a_bid_stays_blocked(earlier, lots, before, won, network, day)
  }
}

proof fn one_more_is_blocked(
  won: [Pickup],
  bid: SealedBid,
  pickups: [Pickup],
  network: Network,
  day: Day,
) {
  require bid.is_well_formed(network, day), rules.is_award(won, bid), bid.max_lots > 1
  require rules.is_blocked(bid, rules.lots_in(won, bid) + 1, pickups, network, day)
  claim rules.is_blocked(bid, 1, pickups + won, network, day)

  prove won == [won[0]] and bid.pickups == [bid.pickups[0]]
  prove rules.is_multiple(won[0], bid.pickups[0], rules.lots_in(won, bid))
}

proof fn a_turn_keeps_the_rules(
  earlier: [SealedBid],
  bid: SealedBid,
  before: [Pickup],
  after: [Pickup],
  network: Network,
  day: Day,
) {
  require bid.is_well_formed(network, day), is_turn(bid, before, after, network, day)
  require every done in earlier { done.is_well_formed(network, day) and done.rank >= bid.rank }
  require all_went_for(bid.rank, before, day), bonuses_follow_weight(before, day)
  require rules.only_small_kitchens_win_jointly(before, network, day)
  require every done in earlier { rules.is_treated_fairly(done, before, network, day) }
  require rules.no_lower_bid_cuts_one_short(before, earlier, network, day)
  claim all_went_for(bid.rank, after, day) and bonuses_follow_weight(after, day)
  claim rules.only_small_kitchens_win_jointly(after, network, day)
  claim every done in earlier + [bid] { rules.is_treated_fairly(done, after, network, day) }
  claim rules.no_lower_bid_cuts_one_short(after, earlier + [bid], network, day)

  prove rules.won_for_at_least(bid.rank, before, day) == before

  if after != before {
    won = after[before.size..]
    prove after == before + won
    an_award_adds_up(won, bid, network, day)
    an_award_is_priced_by_its_rank(won, bid, network, day)
    an_award_keeps_to_the_offers(won, bid, before, network, day)
    an_award_is_its_requests_only_one(won, bid, before)
    prove all_went_for(bid.rank, after, day)
    prove rules.won_for_at_least(bid.rank, after, day) == after
    prove rules.has_its_due(bid, won, after, network, day) by {
      if rules.lots_in(won, bid) < bid.max_lots {
        one_more_is_blocked(won, bid, before, network, day)
      }
    }

    prove every done in earlier { rules.is_treated_fairly(done, after, network, day) } by {
      a_lower_award_unblocks_nothing(done, done.min_lots, won, bid, before, network, day)
    }

    prove every done in earlier {
      if rules.is_blocked(done, 1, rules.won_for_at_least(done.rank, before, day), network, day) {
        rules.is_blocked(done, 1, rules.won_for_at_least(done.rank, after, day), network, day)
      }
    } by {
      a_lower_award_unblocks_nothing(done, 1, won, bid, before, network, day)
    }
  }
}
