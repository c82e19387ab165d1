// Lemmas about the loads that are withheld from the last resort. The ledger adds to `withheld` at
// each turn, and these show that it ends up with just the loads that rules/withholding.stet
// defines, including that of every spoiled bid.
part of ledger

// True if a turn kept `won_by_last_resort` and `withheld` up to date.
spec fn tracks_withholding(bid: SealedBid, before: Ledger, after: Ledger) -> Bool {
  has_last_resort = rules.has_last_resort(bid.pickups, before.day)
  if after.pickups != before.pickups {
    return is_new_request(bid, before.pickups)
      and after.withheld == before.withheld
      and every load: Name {
        after.won_by_last_resort.has(load)
          == (before.won_by_last_resort.has(load) or (load == bid.load and has_last_resort))
      }
  }

  lost = after.lost_bids.last() else return false
  is_new = is_new_request(bid, before.pickups)
  is_gone = not rules.is_still_there(bid, bid.min_lots, before.pickups, before.day)
  is_after_its_win = before.won_by_last_resort.has(bid.load) and not has_last_resort
  (lost.obstacle is :other_choice_won) == (not is_new)
    and (lost.obstacle is :load_taken) == (is_new and is_gone)
    and after.won_by_last_resort == before.won_by_last_resort
    and every load: Name {
      after.withheld.has(load)
        == (before.withheld.has(load)
          or (load == bid.load and is_new and is_gone and is_after_its_win))
    }
}

spec fn Ledger.withholds_by_rule(self, turns: [SealedBid]) -> Bool {
  (every lost in @lost_bids {
    if lost.obstacle is :other_choice_won { @pickups.any(won => won.request == lost.request) }
  })
    and every load: Name {
      @won_by_last_resort.has(load) == rules.last_resort_won_some(load, @pickups, @day)
        and @withheld.has(load) == rules.is_withheld(load, turns, @pickups, @lost_bids, @day)
    }
}

spec fn Ledger.withholds_spoiled(self, bids: [SealedBid]) -> Bool {
  every bid in bids {
    if rules.is_spoiled_by_last_resort(bid, @pickups, @day) { @withheld.has(bid.load) }
  }
}

proof fn a_turn_withholds_by_rule(
  earlier: [SealedBid],
  bid: SealedBid,
  before: Ledger,
  after: Ledger,
) {
  require identical(after.network, before.network), identical(after.day, before.day)
  require bid.is_well_formed(before.network, before.day)
  require is_reported(bid, before, after), tracks_withholding(bid, before, after)
  require before.withholds_by_rule(earlier)
  claim after.withholds_by_rule(earlier + [bid])

  if after.pickups != before.pickups {
    won = after.pickups[before.pickups.size..]
    prove after.pickups == before.pickups + won
    an_award_adds_up(won, bid, before.network, before.day)
    prove rules.has_last_resort(won, before.day) == rules.has_last_resort(bid.pickups, before.day)
    prove rules.has_just_won(bid, after.pickups, after.lost_bids)
  } else {
    prove not rules.has_just_won(bid, after.pickups, after.lost_bids)
  }
}

proof fn a_turn_withholds_what_it_spoils(
  earlier: [SealedBid],
  bid: SealedBid,
  before: Ledger,
  after: Ledger,
) {
  spec network = before.network
  spec day = before.day

  require identical(after.network, network), identical(after.day, day)
  require bid.is_well_formed(network, day)
  require every done in earlier { done.rank >= bid.rank }
  require is_reported(bid, before, after), tracks_withholding(bid, before, after)
  require before.withholds_by_rule(earlier), before.withholds_spoiled(earlier)

  claim after.withholds_spoiled(earlier + [bid])

  if after.pickups != before.pickups {
    won = after.pickups[before.pickups.size..]
    prove after.pickups == before.pickups + won
    an_award_adds_up(won, bid, network, day)
    an_award_is_priced_by_its_rank(won, bid, network, day)
    prove not rules.is_spoiled_by_last_resort(bid, after.pickups, day)

    // This win outranks no earlier bid, so it spoils none.
    prove every done in earlier {
      rules.won_for_at_least(done.rank + 1, after.pickups, day)
        == rules.won_for_at_least(done.rank + 1, before.pickups, day)
    } by {
      an_award_is_ahead_or_behind(won, bid, done.rank + 1, before.pickups, day)
    }
  } else if rules.is_spoiled_by_last_resort(bid, before.pickups, day) {
    prove rules.last_resort_won_some(bid.load, before.pickups, day)
    prove kg_collected(bid.load, before.pickups) >= 1
  }
}

proof fn the_same_loads_are_withheld(turns: [SealedBid], ledger: Ledger) {
  require ledger.withholds_by_rule(turns)
  claim ledger.loads_not_withheld()
    == rules.loads_not_withheld(turns, ledger.pickups, ledger.lost_bids, ledger.day)
}
