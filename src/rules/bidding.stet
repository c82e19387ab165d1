// Which bids may enter an auction.
part of rules

// True if a bid may enter the auction. It needn't be one that its kitchens can pay for or store.
pub spec fn is_valid_bid(bid: Bid, network: Network, day: Day) -> Bool {
  load = day.loads.get(bid.load) else return false
  part = bid.part else return are_valid_shares(bid.shares, load, network, day)
  bid.shares.is_empty() and is_valid_part(part, load, network)
}

// The terms that those rules use.

pub spec fn are_valid_shares(shares: [Share], load: Load, network: Network, day: Day) -> Bool {
  (every share in shares { network.kitchens.has(share.kitchen) })
    and shares.all_distinct(share => share.kitchen)
    and (shares.size == 1
      or every share in shares { is_small_kitchen(share.kitchen, network, day) })
    and shares.sum(share => share.kg else load.kg) == load.kg
    and (every share in shares { is_whole_crates(share.kg else load.kg, load) })
    and (shares.all(share => share.points >= 0) or shares.all(share => share.points <= 0))
    and shares.sum(share => share.points) >= -load.max_bonus
}

pub spec fn is_valid_part(part: Part, load: Load, network: Network) -> Bool {
  network.kitchens.has(part.kitchen)
    and 1 <= part.min_crates <= part.crates <= crates_of(load)
    and part.points_per_crate * crates_of(load) >= -load.max_bonus
}
