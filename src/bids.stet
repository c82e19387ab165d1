// What kitchens ask for, and the checks that a request has to pass to enter the auction.
import json { Json }
import ./day { Day, Kilograms, Load }
import ./network { Name, Network }
import ./rules

// One kitchen's part in a bid. Negative points ask for a bonus. If `kg` is left out, it's the whole
// load.
pub data Share { kitchen: Name, points: Int, kg: Kilograms? = none }

// One kitchen's bid for as many as `crates` of a load's crates, but no fewer than `min_crates`. A
// negative price asks for a bonus.
pub data Part { kitchen: Name, crates: Int, min_crates: Int = 1, points_per_crate: Int }

// With several shares it's a joint bid, whose kitchens win or lose together. A part bid has none.
pub data Bid { load: Name, shares: List<Share>, part: Part? = none }

// In JSON, a part bid's terms are beside its load, in place of shares.
pub data WrittenBid {
  load: Name,
  shares: List<Share>? = none,
  kitchen: Name? = none,
  crates: Int? = none,
  min_crates: Int? = none,
  points_per_crate: Int? = none,
}

pub WrittenBid is Json { null_is_none = false }
pub Bid is Json

pub Bid is StandIn {
  fn stand_in(self) -> WrittenBid {
    part = @part else return WrittenBid { load: @load, shares: @shares }
    Part { kitchen, crates, min_crates, points_per_crate } = part
    shares = if @shares.is_empty() { none } else { some(@shares) }
    WrittenBid { load: @load, shares, kitchen, crates, min_crates, points_per_crate }
  }

  rejection = "must have either shares, or else kitchen, crates and points_per_crate"

  fn from_stand_in(take written: WrittenBid) -> Bid? {
    WrittenBid { load, shares, kitchen, crates, min_crates, points_per_crate } = take written
    if kitchen is none and crates is none and min_crates is none and points_per_crate is none {
      return Bid { load, shares: try shares }
    }

    // `seal` refuses a part bid that has shares, but it couldn't tell these from none.
    if shares is some([]) { return none }

    part = Part {
      kitchen: try kitchen,
      crates: try crates,
      min_crates: min_crates else 1,
      points_per_crate: try points_per_crate,
    }

    Bid { load, shares: shares else [], part }
  }
}

// What one kitchen collects, and the points that it pays. They're negative for a bonus.
pub data Pickup {
  request: Name,
  load: Name,
  kitchen: Name,
  kg: Kilograms,
  points: Int,
  crates: Int? = none,  // This is none if the load has no crates.
}

pub type Lots = Int where it >= 1

// No load offers more of a bonus than an Int holds, but a kitchen can bid more than that.
pub type Rank = i128 where it >= -Int.max_value()

// A bid that has entered the auction, as a request for some number of equal lots. A part bid's lot
// is one crate. Any other bid asks for a single lot, which is the whole load.
pub data SealedBid {
  request: Name,
  load: Name,
  // The pickups that one lot leads to.
  pickups: List<Pickup>,
  min_lots: Lots = 1,
  max_lots: Lots = 1,
  // What the whole load would cost at this bid's price.
  rank: Rank,
}

pub type Refusal =
  | repeated_request
  | no_bids
  | unknown_load(Name)
  | unknown_kitchen(Name)
  | repeated_kitchen(Name)
  | not_small(Name)
  | not_whole_load(Name)
  | broken_crate(Name)
  | pays_and_asks(Name)
  | bonus_not_offered(Name)
  | part_with_shares
  | no_crates(Name)
  | crates_out_of_range(load: Name, load_crates: Int)

Refusal is Shown {
  fn text(self) -> Text {
    match self {
      :repeated_request => "a request of that name has already been accepted"
      :no_bids => "it has no bids"
      :unknown_load(load) => "{load} isn't on offer today"
      :unknown_kitchen(kitchen) => "{kitchen} isn't in the network"
      :repeated_kitchen(kitchen) => "{kitchen} has two shares in one bid"
      :not_small(kitchen) => "{kitchen} serves too many meals to join a joint bid"
      :not_whole_load(load) => "the shares of {load} don't add up to its weight"
      :broken_crate(load) => "the shares of {load} aren't whole crates"
      :pays_and_asks(load) => "one share pays for {load} while another asks for a bonus"
      :bonus_not_offered(load) => "it asks for more of a bonus than {load} offers"
      :part_with_shares => "a part bid can't also have shares"
      :no_crates(load) => "{load} has no crates"
      :crates_out_of_range(load, load_crates) =>
        "a part bid for {load} needs 1 <= min_crates <= crates <= {load_crates}"
    }
  }
}

pub fn Bid.solo(take kitchen: Name, take load: Name, points: Int) -> Bid {
  claim result.load == old load and result.shares == [Share { kitchen: old kitchen, points }]
  claim result.part is none

  Bid { load, shares: [Share { kitchen, points }] }
}

pub fn Bid.by_crate(
  take kitchen: Name,
  take load: Name,
  crates: Int,
  points_per_crate: Int,
  min_crates: Int = 1,
) -> Bid {
  claim result.load == old load and result.shares.is_empty()
  claim result.part == Part { kitchen: old kitchen, crates, min_crates, points_per_crate }

  Bid { load, shares: [], part: Part { kitchen, crates, min_crates, points_per_crate } }
}

internal fn Bid.seal(self, request: Name, network: Network, day: Day) -> SealedBid {
  proved require day.is_valid_for(network)
  claim succeeds == rules.is_valid_bid(self, network, day)
  claim if succeeds {
    result.is_well_formed(network, day) and result.is_sealed_from(self, request, day)
  }

  load = day.loads.get(@load) else fail Refusal.unknown_load(@load)
  part = @part else return @seal_shares(request, load, network, day)
  @seal_part(part, request, load, network, day)
}

fn Bid.seal_part(
  self,
  part: Part,
  request: Name,
  load: Load,
  network: Network,
  day: Day,
) -> SealedBid {
  proved require day.is_valid_for(network), day.loads.get(@load) == load, @part == part
  claim succeeds == (@shares.is_empty() and rules.is_valid_part(part, load, network))
  claim if succeeds {
    result.is_well_formed(network, day) and result.is_sealed_from(self, request, day)
  }

  Part { kitchen, crates, min_crates, points_per_crate } = part
  if not network.kitchens.has(kitchen) { fail Refusal.unknown_kitchen(kitchen) }
  if not @shares.is_empty() { fail Refusal.part_with_shares }

  crate_kg = load.crate_kg else fail Refusal.no_crates(@load)
  load_crates = load.kg / crate_kg
  if not 1 <= min_crates <= crates <= load_crates {
    fail Refusal.crates_out_of_range(@load, load_crates)
  }

  rank = i128(points_per_crate) * load_crates
  if rank < -load.max_bonus { fail Refusal.bonus_not_offered(@load) }

  one_crate = Pickup {
    request,
    load: @load,
    kitchen,
    kg: crate_kg,
    points: points_per_crate,
    crates: 1,
  }

  SealedBid {
    request,
    load: @load,
    pickups: [one_crate],
    min_lots: min_crates,
    max_lots: crates,
    rank,
  }
}

fn Bid.seal_shares(self, request: Name, load: Load, network: Network, day: Day) -> SealedBid {
  proved require day.is_valid_for(network), day.loads.get(@load) == load, @part is none
  claim succeeds == rules.are_valid_shares(@shares, load, network, day)
  claim if succeeds {
    result.is_well_formed(network, day) and result.is_sealed_from(self, request, day)
  }

  var kitchens = Set<Name>()
  for at, share in @shares {
    invariant every done in @shares[..at] {
      kitchens.has(done.kitchen) and network.kitchens.has(done.kitchen)
    }

    invariant every seen in kitchens {
      any done in @shares[..at] { done.kitchen == seen }
    }

    invariant @shares[..at].all_distinct(done => done.kitchen)

    name = share.kitchen
    if not network.kitchens.has(name) { fail Refusal.unknown_kitchen(name) }
    if kitchens.has(name) { fail Refusal.repeated_kitchen(name) }
    if @shares.size > 1 and not network.is_small(day.reports[name].meals) {
      fail Refusal.not_small(name)
    }

    kitchens.add(name)
  }

  if @shares.sum(share => i128(share.kg else load.kg)) != load.kg {
    fail Refusal.not_whole_load(@load)
  }

  if load.crate_kg is some(crate_kg)
      and @shares.any(share => (share.kg else load.kg) % crate_kg != 0) {
    fail Refusal.broken_crate(@load)
  }

  pickups = @shares.map(share => {
    kg = share.kg else load.kg
    Pickup {
      request,
      load: @load,
      kitchen: share.kitchen,
      kg,
      points: share.points,
      crates: load.crates_in(kg),
    }
  })

  // Such a bid would pass points from one partner to another, outside the returns by meals.
  if pickups.any(pickup => pickup.points > 0) and pickups.any(pickup => pickup.points < 0) {
    fail Refusal.pays_and_asks(@load)
  }

  rank = pickups.sum(pickup => i128(pickup.points))
  if rank < -load.max_bonus { fail Refusal.bonus_not_offered(@load) }
  SealedBid { request, load: @load, pickups, rank }
}

// The price of one lot. Kitchens can bid more than they hold, so this may not fit in an Int.
pub fn SealedBid.price(self) -> i128 {
  claim result == rules.points_of(@pickups)

  @pickups.sum(pickup => i128(pickup.points))
}

pub fn SealedBid.lot_kg(self) -> i128 {
  claim result == rules.kg_of(@pickups)

  @pickups.sum(pickup => i128(pickup.kg))
}

pub fn SealedBid.has_last_resort(self, day: Day) -> Bool {
  @pickups.any(pickup => day.last_resort == pickup.kitchen)
}

// Returns the pickups that this bid leads to if it wins this many lots.
internal fn SealedBid.pickups_for(self, lots: Lots) -> List<Pickup> {
  proved require every one in @pickups {
    one.kg * lots <= Int.max_value()
      and Int.min_value() <= one.points * lots <= Int.max_value()
      and 0 <= (one.crates else 0) * lots <= Int.max_value()
  }

  claim result.size == @pickups.size
  claim every at, pickup in result { rules.is_multiple(pickup, @pickups[at], lots) }

  @pickups.map(one => Pickup {
    ..one,
    kg: one.kg * lots,
    points: one.points * lots,
    crates: one.crates.map(crates => crates * lots),
  })
}

// What `seal` guarantees, and the ledger relies on.
pub spec fn SealedBid.is_well_formed(self, network: Network, day: Day) -> Bool {
  day.loads.get(@load) is some(load)
    and (@is_for_all_of(load) or @is_for_crates_of(load))
    and @rank >= -load.max_bonus
    and (@pickups.all(pickup => pickup.points >= 0) or @pickups.all(pickup => pickup.points <= 0))
    and @pickups.all_distinct(pickup => pickup.kitchen)
    and (@pickups.size == 1
      or every pickup in @pickups { rules.is_small_kitchen(pickup.kitchen, network, day) })
    and every pickup in @pickups {
      pickup.request == @request
        and pickup.load == @load
        and network.kitchens.has(pickup.kitchen)
        and rules.counts_crates(pickup.crates, pickup.kg, load)
    }
}

pub spec fn SealedBid.is_for_all_of(self, load: Load) -> Bool {
  @min_lots == 1
    and @max_lots == 1
    and rules.kg_of(@pickups) == load.kg
    and @rank == rules.points_of(@pickups)
}

pub spec fn SealedBid.is_for_crates_of(self, load: Load) -> Bool {
  @pickups is [one]
    and one.crates == 1
    and one.kg * rules.crates_of(load) == load.kg
    and @min_lots <= @max_lots <= rules.crates_of(load)
    and @rank == one.points * rules.crates_of(load)
}

// True if sealing kept the terms that the kitchens wrote.
pub spec fn SealedBid.is_sealed_from(self, bid: Bid, request: Str, day: Day) -> Bool {
  @request == request
    and @load == bid.load
    and day.loads.get(@load) is some(load)
    and if bid.part is some(part) {
      @keeps_part(part, load)
    } else {
      @keeps_shares(bid.shares, load)
    }
}

pub spec fn SealedBid.keeps_part(self, part: Part, load: Load) -> Bool {
  @pickups is [one]
    and one.kitchen == part.kitchen
    and one.points == part.points_per_crate
    and one.crates == 1
    and @min_lots == part.min_crates
    and @max_lots == part.crates
    and @rank == part.points_per_crate * rules.crates_of(load)
}

pub spec fn SealedBid.keeps_shares(self, shares: [Share], load: Load) -> Bool {
  @is_for_all_of(load) and @pickups.size == shares.size and every at, share in shares {
    pickup = @pickups[at]
    pickup.kitchen == share.kitchen
      and pickup.points == share.points
      and pickup.kg == (share.kg else load.kg)
  }
}
