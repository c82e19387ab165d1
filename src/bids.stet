// What kitchens ask for, and the checks that a request has to pass to enter the auction.
import json { Json }
import ./day { Day, Kilograms }
import ./network { Name, Network }
import ./rules

// One kitchen's part in a bid. Negative points ask for a bonus. If `kg` is left out, it's the whole
// load.
pub data Share { kitchen: Name, points: Int, kg: Kilograms? = none }

// With several shares it's a joint bid, whose kitchens win or lose together.
pub data Bid { load: Name, shares: List<Share> }

pub Bid is Json

// What one kitchen collects, and the points that it pays. They're negative for a bonus.
pub data Pickup {
  request: Name,
  load: Name,
  kitchen: Name,
  kg: Kilograms,
  points: Int,
  crates: Int? = none,  // This is none if the load has no crates.
}

// A bid that has entered the auction, with the pickups that it leads to if it wins.
pub data SealedBid { request: Name, load: Name, pickups: List<Pickup> }

pub type Refusal =
  | repeated_request
  | no_bids
  | unknown_load(Name)
  | unknown_kitchen(Name)
  | repeated_kitchen(Name)
  | not_small(Name)
  | not_whole_load(Name)
  | broken_crate(Name)
  | pays_and_asks(Name)
  | bonus_not_offered(Name)

Refusal is Shown {
  fn text(self) -> Text {
    match self {
      :repeated_request => "a request of that name has already been accepted"
      :no_bids => "it has no bids"
      :unknown_load(load) => "{load} isn't on offer today"
      :unknown_kitchen(kitchen) => "{kitchen} isn't in the network"
      :repeated_kitchen(kitchen) => "{kitchen} has two shares in one bid"
      :not_small(kitchen) => "{kitchen} serves too many meals to join a joint bid"
      :not_whole_load(load) => "the shares of {load} don't add up to its weight"
      :broken_crate(load) => "the shares of {load} aren't whole crates"
      :pays_and_asks(load) => "one share pays for {load} while another asks for a bonus"
      :bonus_not_offered(load) => "it asks for more of a bonus than {load} offers"
    }
  }
}

pub fn Bid.solo(take kitchen: Name, take load: Name, points: Int) -> Bid {
  claim result.load == old load and result.shares == [Share { kitchen: old kitchen, points }]

  Bid { load, shares: [Share { kitchen, points }] }
}

internal fn Bid.seal(self, request: Name, network: Network, day: Day) -> SealedBid {
  proved require day.is_valid_for(network)
  claim succeeds == rules.is_valid_bid(self, network, day)
  claim if succeeds {
    result.is_well_formed(network, day) and result.is_sealed_from(self, request, day)
  }

  load = day.loads.get(@load) else fail Refusal.unknown_load(@load)

  var kitchens = Set<Name>()
  for at, share in @shares {
    invariant every done in @shares[..at] {
      kitchens.has(done.kitchen) and network.kitchens.has(done.kitchen)
    }

    invariant every seen in kitchens {
      any done in @shares[..at] { done.kitchen == seen }
    }

    invariant @shares[..at].all_distinct(done => done.kitchen)

    name = share.kitchen
    if not network.kitchens.has(name) { fail Refusal.unknown_kitchen(name) }
    if kitchens.has(name) { fail Refusal.repeated_kitchen(name) }
    if @shares.size > 1 and not network.is_small(day.reports[name].meals) {
      fail Refusal.not_small(name)
    }

    kitchens.add(name)
  }

  if @shares.sum(share => i128(share.kg else load.kg)) != load.kg {
    fail Refusal.not_whole_load(@load)
  }

  if load.crate_kg is some(crate_kg)
      and @shares.any(share => (share.kg else load.kg) % crate_kg != 0) {
    fail Refusal.broken_crate(@load)
  }

  pickups = @shares.map(share => {
    kg = share.kg else load.kg
    Pickup {
      request,
      load: @load,
      kitchen: share.kitchen,
      kg,
      points: share.points,
      crates: load.crates_in(kg),
    }
  })

  // Such a bid would pass points from one partner to another, outside the returns by meals.
  if pickups.any(pickup => pickup.points > 0) and pickups.any(pickup => pickup.points < 0) {
    fail Refusal.pays_and_asks(@load)
  }

  sealed = SealedBid { request, load: @load, pickups }
  if sealed.price() < -load.max_bonus { fail Refusal.bonus_not_offered(@load) }
  sealed
}

// Kitchens can bid more than they hold, so this may not fit in an Int.
pub fn SealedBid.price(self) -> i128 {
  claim result == @pickups.sum(pickup => pickup.points)

  @pickups.sum(pickup => i128(pickup.points))
}

// What `seal` guarantees, and the ledger relies on.
pub spec fn SealedBid.is_well_formed(self, network: Network, day: Day) -> Bool {
  day.loads.get(@load) is some(load)
    and @pickups.sum(pickup => pickup.kg) == load.kg
    and (@pickups.all(pickup => pickup.points >= 0) or @pickups.all(pickup => pickup.points <= 0))
    and @pickups.sum(pickup => max(-pickup.points, 0)) <= load.max_bonus
    and @pickups.all_distinct(pickup => pickup.kitchen)
    and (@pickups.size == 1
      or every pickup in @pickups { rules.is_small_kitchen(pickup.kitchen, network, day) })
    and every pickup in @pickups {
      pickup.request == @request
        and pickup.load == @load
        and network.kitchens.has(pickup.kitchen)
        and rules.counts_crates(pickup.crates, pickup.kg, load)
    }
}

// True if sealing kept the terms that the kitchens wrote.
pub spec fn SealedBid.is_sealed_from(self, bid: Bid, request: Str, day: Day) -> Bool {
  @request == request
    and @load == bid.load
    and day.loads.get(@load) is some(load)
    and @pickups.size == bid.shares.size
    and every at, share in bid.shares {
      pickup = @pickups[at]
      pickup.kitchen == share.kitchen
        and pickup.points == share.points
        and pickup.kg == (share.kg else load.kg)
    }
}
