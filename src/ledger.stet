// Decides which bids win, and keeps count of the points and the storage that they use.
part proofs/fairness

import ./bids { Lots, Pickup, SealedBid }
import ./day { Capacity, Day, Load, Room }
import ./network { Name, Network, Points }
import ./rules { bonus_of, is_welcome, kg_collected, kg_stored_by, spent_by }

// Why a bid lost, or was cut short. Where one kitchen was the cause, it's named.
pub type Obstacle =
  | other_choice_won
  | load_taken
  | excluded_food(Name)
  | short_of_room(Name)
  | short_of_points(Name)
  | bonus_unfunded

Obstacle is Shown {
  fn text(self) -> Text {
    match self {
      :other_choice_won => "another of its choices won"
      :load_taken => "a higher or earlier bid won"
      :excluded_food(kitchen) => "{kitchen} has excluded this food"
      :short_of_room(kitchen) => "{kitchen} has too little room left"
      :short_of_points(kitchen) => "{kitchen} has too few points left"
      :bonus_unfunded => "the day's spending and the fund don't cover the bonus"
    }
  }
}

pub data LostBid { request: Name, load: Name, obstacle: Obstacle }

// A part bid that won fewer crates than it asked for, and what stopped it from having one more.
pub data ShortBid { request: Name, load: Name, obstacle: Obstacle, asked: Int, won: Int }

pub data Account { opening: Points, spent: Points = 0, bonus: Points = 0, room_left: Room }
  where spent <= opening

pub spec fn Account.balance(self) -> Int { @opening - @spent + @bonus }

pub type Ledger {
  pub readonly network: Network,
  pub readonly day: Day,
  pub readonly accounts: Map<Name, Account>,
  // The network's fund, plus what has been spent today, less the bonuses.
  pub readonly pool: Points,
  pub readonly pickups: List<Pickup> = [],
  pub readonly lost_bids: List<LostBid> = [],
  pub readonly cut_short: List<ShortBid> = [],
  pub readonly kg_left: Map<Name, Capacity>,
  met_requests: Set<Name> = Set(),
}
  claim @day.is_valid_for(@network)
  claim @accounts.keys() == @network.kitchens.keys()
  claim @pool == @network.fund + @pickups.sum(pickup => pickup.points)
  claim @pool + @accounts.values().sum(account => account.balance()) == @network.total_points()
  claim every name, kitchen in @network.kitchens {
    @accounts.get(name) is some(account)
      and account.opening == kitchen.points
      and account.spent == spent_by(name, @pickups)
      and account.bonus == bonus_of(name, @pickups)
  }
  claim every name, report in @day.reports {
    @accounts.get(name) is some(account)
      and account.room_left.dry == report.room.dry - kg_stored_by(name, :dry, @pickups, @day)
      and account.room_left.chilled
        == report.room.chilled - kg_stored_by(name, :chilled, @pickups, @day)
      and account.room_left.frozen
        == report.room.frozen - kg_stored_by(name, :frozen, @pickups, @day)
  }
  claim every name, load in @day.loads {
    @kg_left.get(name) is some(kg) and kg == load.kg - kg_collected(name, @pickups)
  }
  claim every pickup in @pickups { is_welcome(pickup, @network, @day) }

// This holds between bids, but not while a joint bid's shares are being booked.
pub spec fn Ledger.awards_each_once(self) -> Bool {
  rules.each_request_wins_one_load_at_most(@pickups)
    and (every pickup in @pickups { @met_requests.has(pickup.request) })
    and (every request in @met_requests {
      any pickup in @pickups { pickup.request == request }
    })
}

// Goes through the bids from the highest rank to the lowest, and awards each one as much as nothing
// stands in the way of. Of two equal bids, the earlier goes first. So requests for a bonus come
// last, the smallest first, when all of the day's spending is there to pay for them.
pub fn allocate(network: Network, day: Day, bids: [SealedBid]) -> Ledger {
  proved require day.is_valid_for(network), every bid in bids { bid.is_well_formed(network, day) }
  claim identical(result.network, network) and identical(result.day, day)
  claim result.awards_each_once() and rules.only_bids_win(result.pickups, bids)
  claim rules.no_bonus_exceeds_its_offer(result.pickups, day)
  claim rules.only_small_kitchens_share(result.pickups, network, day)
  claim every bid in bids { rules.is_treated_fairly(bid, result.pickups, network, day) }
  claim rules.each_bid_wins_or_is_told_why(
    in_turn(bids),
    result.pickups,
    result.lost_bids,
    network,
    day,
  )

  ranked = in_turn(bids)
  var ledger = Ledger.new(network, day)
  for at, bid in ranked {
    invariant ledger.awards_each_once() and rules.only_bids_win(ledger.pickups, bids)

    // A load goes to one bid, so its bonus is the one that `seal` checked.
    invariant rules.no_bonus_exceeds_its_offer(ledger.pickups, day)

    // For the same reason, the kitchens that share a load were partners in a bid.
    invariant rules.only_small_kitchens_share(ledger.pickups, network, day)
    invariant rules.each_bid_wins_or_is_told_why(
      ranked[..at],
      ledger.pickups,
      ledger.lost_bids,
      network,
      day,
    )
    invariant at >= ranked.size or all_went_for(rules.price_of(ranked[at]), ledger.pickups)
    invariant every done in ranked[..at] {
      rules.is_treated_fairly(done, ledger.pickups, network, day)
    }

    spec before = ledger.pickups
    ledger.decide(bid)
    prove rules.no_bonus_exceeds_its_offer(ledger.pickups, day) by {
      if ledger.pickups != before { an_award_keeps_to_the_offers(bid, before, network, day) }
    }

    prove every done in ranked[..at] {
      rules.is_treated_fairly(done, ledger.pickups, network, day)
    } by {
      if ledger.pickups != before { a_lower_award_keeps_it_fair(done, bid, before, network, day) }
    }
  }

  ledger
}

pub fn in_turn(bids: [SealedBid]) -> List<SealedBid> {
  claim never panics
  claim rules.is_in_turn(result, bids)

  bids.sorted_by(bid => -bid.rank)
}

fn Ledger.new(network: Network, day: Day) -> Ledger {
  proved require day.is_valid_for(network)
  claim identical(result.network, network) and identical(result.day, day)
  claim result.pickups.is_empty() and result.lost_bids.is_empty() and result.awards_each_once()

  accounts = Map.of(
    network.kitchens.entry_list(),
    entry => (
      entry.key,
      Account { opening: entry.value.points, room_left: day.reports[entry.key].room },
    ),
  )
  kg_left = Map.of(day.loads.entry_list(), entry => (entry.key, Capacity(entry.value.kg)))
  Ledger { network, day, accounts, pool: network.fund, kg_left }
}

fn Ledger.decide(edit self, bid: SealedBid) {
  proved require bid.is_well_formed(@network, @day),
    @awards_each_once(),
    all_went_for(rules.price_of(bid), @pickups)
  claim identical(@network, old @network) and identical(@day, old @day)
  claim if @lost_bids == old @lost_bids {
    @pickups == old @pickups + bid.pickups and is_new_load(bid, old @pickups)
  } else {
    @pickups == old @pickups
      and @lost_bids.last() is some(lost)
      and @lost_bids == old @lost_bids + [lost]
      and rules.explains(lost, bid, @pickups, @network, @day)
  }

  claim @awards_each_once() and all_went_for(rules.price_of(bid), @pickups)
  claim rules.is_treated_fairly(bid, @pickups, @network, @day)

  if @obstacle(bid, bid.min_lots) is some(obstacle) {
    @lost_bids.push(LostBid { request: bid.request, load: bid.load, obstacle })
    return
  }

  (won, limit) = @most_lots(bid)
  if limit is some(obstacle) {
    @cut_short.push(ShortBid {
      request: bid.request,
      load: bid.load,
      obstacle,
      asked: bid.max_lots,
      won,
    })
  }

  @award(bid, won)
}

// Returns the most lots that a bid can have, given that it can have its minimum. If it asked for
// more, this also returns what stops the next one. A load may have trillions of crates, so it
// searches by halves.
fn Ledger.most_lots(self, bid: SealedBid) -> (Lots, Obstacle?) {
  var low = bid.min_lots, high = bid.max_lots, limit: Obstacle? = none
  while low < high {
    middle = high - (high - low) / 2
    if @obstacle(bid, middle) is some(obstacle) {
      high = middle - 1
      limit = obstacle
    } else {
      low = middle
    }
  }

  (low, limit)
}

// Returns the first thing that stops a bid from winning this many lots.
fn Ledger.obstacle(self, bid: SealedBid, lots: Lots) -> Obstacle? {
  proved require bid.is_well_formed(@network, @day), @awards_each_once()

  if @met_requests.has(bid.request) { return :other_choice_won }
  if bid.lot_kg() * lots > @kg_left[bid.load] { return :load_taken }

  for pickup in bid.pickups {
    if @kitchen_obstacle(pickup, lots) is some(obstacle) { return obstacle }
  }

  if bid.price() * lots < -@pool { return :bonus_unfunded }
  none
}

fn Ledger.kitchen_obstacle(self, pickup: Pickup, lots: Lots) -> Obstacle? {
  proved require @network.kitchens.has(pickup.kitchen) and @day.loads.has(pickup.load)

  name = pickup.kitchen
  account = @accounts[name]
  load = @day.loads[pickup.load]
  kg = i128(pickup.kg) * lots
  points = i128(pickup.points) * lots
  if @network.kitchens[name].excludes_any(load.contains) { return :excluded_food(name) }
  if kg > account.room_left.for_storage(load.storage) { return :short_of_room(name) }
  if points > account.opening - account.spent { return :short_of_points(name) }
  none
}

spec fn Ledger.can_book(self, pickup: Pickup) -> Bool {
  is_welcome(pickup, @network, @day)
    and @accounts.get(pickup.kitchen) is some(account)
    and @day.loads.get(pickup.load) is some(load)
    and pickup.kg <= account.room_left.for_storage(load.storage)
    and pickup.points <= account.opening - account.spent
}

fn Ledger.award(edit self, bid: SealedBid, lots: Lots) {
  proved require bid.is_well_formed(@network, @day), @awards_each_once()
  claim identical(@network, old @network) and identical(@day, old @day)
  claim @lost_bids == old @lost_bids and @awards_each_once()

  for pickup in bid.pickups_for(lots) { @book(pickup) }

  @met_requests.add(bid.request)
}

fn Ledger.book(edit self, pickup: Pickup) {
  proved require @can_book(pickup), @pool + pickup.points >= 0
  claim identical(self, Ledger {
    ..old self,
    accounts: @accounts,
    pool: @pool,
    pickups: @pickups,
    kg_left: @kg_left,
  })

  claim @pickups == old @pickups + [pickup]
  claim every other: Name {
    other == pickup.kitchen or @accounts.get(other) == (old @accounts).get(other)
  }

  @kg_left[pickup.load] -= pickup.kg
  edit account = @accounts[pickup.kitchen]
  account.room_left.for_storage(@day.loads[pickup.load].storage) -= pickup.kg
  if pickup.points >= 0 { account.spent += pickup.points } else { account.bonus -= pickup.points }
  @pool += pickup.points
  @pickups.push(pickup)
}
