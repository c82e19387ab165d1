// Lemmas about what one award changes. The bids are decided from the highest down, so an award
// never takes away the reason that an earlier bid lost.
part of ledger

// True if nothing has been collected from the winner's load yet, and all its pickups are from it.
spec fn is_new_load(winner: SealedBid, pickups: [Pickup]) -> Bool {
  (every pickup in pickups { pickup.load != winner.load })
    and every pickup in winner.pickups { pickup.load == winner.load }
}

// True if every load that's been awarded went for at least this price.
spec fn all_went_for(price: Int, pickups: [Pickup]) -> Bool {
  every won in pickups { rules.paid_for(won.load, pickups) >= price }
}

proof fn an_award_sets_only_its_own_price(winner: SealedBid, pickups: [Pickup]) {
  require is_new_load(winner, pickups)
  claim rules.paid_for(winner.load, pickups + winner.pickups) == rules.price_of(winner)
  claim every won in pickups {
    rules.paid_for(won.load, pickups + winner.pickups) == rules.paid_for(won.load, pickups)
  }
}

proof fn an_award_is_ahead_or_behind(winner: SealedBid, price: Int, pickups: [Pickup]) {
  require is_new_load(winner, pickups)
  claim rules.won_for_at_least(price, pickups + winner.pickups)
    == if rules.price_of(winner) >= price {
      rules.won_for_at_least(price, pickups) + winner.pickups
    } else {
      rules.won_for_at_least(price, pickups)
    }

  an_award_sets_only_its_own_price(winner, pickups)
  all = pickups + winner.pickups
  filter_same(
    pickups,
    won => rules.paid_for(won.load, all) >= price,
    won => rules.paid_for(won.load, pickups) >= price,
  )
}

proof fn a_lower_award_keeps_it_fair(
  earlier: SealedBid,
  winner: SealedBid,
  pickups: [Pickup],
  network: Network,
  day: Day,
) {
  require is_new_load(winner, pickups), rules.price_of(winner) <= rules.price_of(earlier)
  require rules.is_treated_fairly(earlier, pickups, network, day)
  claim rules.is_treated_fairly(earlier, pickups + winner.pickups, network, day)

  price = rules.price_of(earlier)
  an_award_sets_only_its_own_price(winner, pickups)
  an_award_is_ahead_or_behind(winner, price, pickups)
  prove rules.is_treated_fairly(earlier, pickups + winner.pickups, network, day) by {
    cases rules.price_of(winner) >= price
  }
}

proof fn an_award_keeps_to_the_offers(
  winner: SealedBid,
  pickups: [Pickup],
  network: Network,
  day: Day,
) {
  require winner.is_well_formed(network, day), is_new_load(winner, pickups)
  require rules.no_bonus_exceeds_its_offer(pickups, day)
  claim rules.no_bonus_exceeds_its_offer(pickups + winner.pickups, day)
}
