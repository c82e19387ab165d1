// Lemmas about the weight and the price of one award.
part of ledger

// True if there are pickups, and they're all for this bid's request and load.
spec fn is_one_win(won: [Pickup], bid: SealedBid) -> Bool {
  won.size >= 1
    and every pickup in won { pickup.request == bid.request and pickup.load == bid.load }
}

proof fn an_award_adds_up(won: [Pickup], bid: SealedBid, network: Network, day: Day) {
  require bid.is_well_formed(network, day), rules.is_award(won, bid)

  spec lots = rules.lots_in(won, bid)
  claim is_one_win(won, bid) and rules.no_crate_is_broken(won, day)
  claim rules.kg_of(won) == rules.kg_of(bid.pickups) * lots
  claim rules.points_of(won) == rules.points_of(bid.pickups) * lots
  claim won.all_distinct(pickup => pickup.kitchen)
  claim won.all(pickup => pickup.points >= 0) or won.all(pickup => pickup.points <= 0)

  // An award is either the bid's own pickups, or some crates for one kitchen.
  if lots == 1 {
    prove won == bid.pickups
  } else {
    prove won == [won[0]] and bid.pickups == [bid.pickups[0]]
    prove rules.is_multiple(won[0], bid.pickups[0], lots)
  }
}

proof fn an_award_is_priced_by_its_rank(won: [Pickup], bid: SealedBid, network: Network, day: Day) {
  require bid.is_well_formed(network, day), rules.is_award(won, bid)
  claim rules.kg_of(won) >= 1
  claim rules.points_of(won) * day.loads[bid.load].kg == bid.rank * rules.kg_of(won)
  claim rules.whole_price(won, day) == bid.rank

  an_award_adds_up(won, bid, network, day)
  prove rules.points_of(bid.pickups) * day.loads[bid.load].kg == bid.rank * rules.kg_of(bid.pickups)
  prove rules.points_of(won) * day.loads[bid.load].kg == bid.rank * rules.kg_of(won)
  prove rules.whole_price(won, day) == bid.rank by { unfold rules.whole_price(won, day) }
}

// True if no load has earned more of its bonus than the fraction of it that was collected.
spec fn bonuses_follow_weight(pickups: [Pickup], day: Day) -> Bool {
  every name, load in day.loads {
    rules.bonus_for(name, pickups) * load.kg <= load.max_bonus * kg_collected(name, pickups)
  }
}

proof fn an_award_keeps_to_the_offers(
  won: [Pickup],
  bid: SealedBid,
  pickups: [Pickup],
  network: Network,
  day: Day,
) {
  require bid.is_well_formed(network, day), rules.is_award(won, bid)
  require bonuses_follow_weight(pickups, day)
  claim bonuses_follow_weight(pickups + won, day)

  an_award_adds_up(won, bid, network, day)
  an_award_is_priced_by_its_rank(won, bid, network, day)
  prove rules.bonus_for(bid.load, won) == max(-rules.points_of(won), 0)
  prove kg_collected(bid.load, won) == rules.kg_of(won)
  prove every name, load in day.loads {
    rules.bonus_for(name, pickups + won) * load.kg
      <= load.max_bonus * kg_collected(name, pickups + won)
  } by {
    prove rules.bonus_for(name, won) * load.kg <= load.max_bonus * kg_collected(name, won) by {
      if name == bid.load {
        mul_monotonic(-load.max_bonus, bid.rank, rules.kg_of(won))
      } else {
        prove rules.bonus_for(name, won) == 0 and kg_collected(name, won) == 0
      }
    }

    prove rules.bonus_for(name, pickups + won)
      == rules.bonus_for(name, pickups) + rules.bonus_for(name, won)
    prove kg_collected(name, pickups + won) == kg_collected(name, pickups) + kg_collected(name, won)
  }
}
