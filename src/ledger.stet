// Decides which bids win, and keeps count of the points and the storage that they use.
part proofs/awards, proofs/fairness, proofs/withholding

import ./bids { Lots, Pickup, SealedBid }
import ./day { Capacity, Day, Load, Room }
import ./network { Name, Network, Points }
import ./rules { accepts, bonus_of, kg_collected, kg_stored_by, spent_by }

// Why a bid lost, or was cut short. Where one kitchen was the cause, it's named.
pub type Obstacle =
  | other_choice_won
  | load_taken
  | excluded_food(Name)
  | short_of_room(Name)
  | short_of_points(Name)
  | bonus_unfunded

Obstacle is Shown {
  fn text(self) -> Text {
    match self {
      :other_choice_won => "another of its choices won"
      :load_taken => "a higher or earlier bid won"
      :excluded_food(kitchen) => "{kitchen} has excluded this food"
      :short_of_room(kitchen) => "{kitchen} has too little room left"
      :short_of_points(kitchen) => "{kitchen} has too few points left"
      :bonus_unfunded => "the day's spending and the fund don't cover the bonus"
    }
  }
}

pub data LostBid { request: Name, load: Name, obstacle: Obstacle }

// A part bid that won fewer crates than it asked for, and what stopped it from having one more.
pub data ShortBid { request: Name, load: Name, obstacle: Obstacle, asked: Int, won: Int }

pub data Account { opening: Points, spent: Points = 0, bonus: Points = 0, room_left: Room }
  where spent <= opening

pub spec fn Account.balance(self) -> Int { @opening - @spent + @bonus }

pub type Ledger {
  pub readonly network: Network,
  pub readonly day: Day,
  pub readonly accounts: Map<Name, Account>,
  // The network's fund, plus what has been spent today, less the bonuses.
  pub readonly pool: Points,
  pub readonly pickups: List<Pickup> = [],
  pub readonly lost_bids: List<LostBid> = [],
  pub readonly cut_short: List<ShortBid> = [],
  pub readonly kg_left: Map<Name, Capacity>,
  met_requests: Set<Name> = Set(),
  // The loads that the last resort's own bids have won some of.
  won_by_last_resort: Set<Name> = Set(),
  // Those for which a later bid, which it wasn't in, then lost as `:load_taken`. It's handed none
  // of these, or it could have a whole load for the price of a crate. See rules/withholding.stet.
  pub readonly withheld: Set<Name> = Set(),
}
  claim @day.is_valid_for(@network)
  claim @accounts.keys() == @network.kitchens.keys()
  claim @pool == @network.fund + @pickups.sum(pickup => pickup.points)
  claim @pool + @accounts.values().sum(account => account.balance()) == @network.total_points()
  claim every name, kitchen in @network.kitchens {
    @accounts.get(name) is some(account)
      and account.opening == kitchen.points
      and account.spent == spent_by(name, @pickups)
      and account.bonus == bonus_of(name, @pickups)
  }
  claim every name, report in @day.reports {
    @accounts.get(name) is some(account)
      and account.room_left.dry == report.room.dry - kg_stored_by(name, :dry, @pickups, @day)
      and account.room_left.chilled
        == report.room.chilled - kg_stored_by(name, :chilled, @pickups, @day)
      and account.room_left.frozen
        == report.room.frozen - kg_stored_by(name, :frozen, @pickups, @day)
  }
  claim every name, load in @day.loads {
    @kg_left.get(name) is some(kg) and kg == load.kg - kg_collected(name, @pickups)
  }
  claim every pickup in @pickups { accepts(pickup.kitchen, pickup.load, @network, @day) }
  claim rules.no_crate_is_broken(@pickups, @day)

// This holds between bids, but not while a joint bid's shares are being booked.
pub spec fn Ledger.awards_each_once(self) -> Bool {
  rules.each_request_wins_one_load_at_most(@pickups)
    and (every pickup in @pickups { @met_requests.has(pickup.request) })
    and (every request in @met_requests {
      any pickup in @pickups { pickup.request == request }
    })
    and every name, load in @day.loads {
      kg = kg_collected(name, @pickups)
      load.crate_kg is not none or kg == 0 or kg == load.kg
    }
}

// Goes through the bids from the highest rank to the lowest, and awards each one as much as nothing
// stands in the way of. Of two equal bids, the earlier goes first. So requests for a bonus come
// last, the smallest first, when all of the day's spending is there to pay for them.
pub fn allocate(network: Network, day: Day, bids: [SealedBid]) -> Ledger {
  proved require day.is_valid_for(network), every bid in bids { bid.is_well_formed(network, day) }
  claim identical(result.network, network) and identical(result.day, day)
  claim result.awards_each_once() and rules.only_bids_win(result.pickups, bids)
  claim rules.no_bonus_exceeds_its_offer(result.pickups, day)
  claim rules.only_small_kitchens_win_jointly(result.pickups, network, day)
  claim every bid in bids { rules.is_treated_fairly(bid, result.pickups, network, day) }
  claim rules.no_lower_bid_cuts_one_short(result.pickups, bids, network, day)
  claim rules.each_bid_wins_or_is_told_why(
    in_turn(bids),
    result.pickups,
    result.lost_bids,
    result.cut_short,
    network,
    day,
  )
  claim result.loads_not_withheld()
    == rules.loads_not_withheld(in_turn(bids), result.pickups, result.lost_bids, day)
  claim result.withholds_spoiled(bids)

  ranked = in_turn(bids)
  var ledger = Ledger.new(network, day)
  for at, bid in ranked {
    // Each bid so far has had one turn, and has won or been told why not.
    invariant ledger.awards_each_once() and ledger.accounts_for(ranked[..at])

    // Several bids may win part of a load, and `seal` checked each one's bonus as if for all of it.
    invariant bonuses_follow_weight(ledger.pickups, day)

    // No winner so far ranks below this bid, so nothing lower can stand in its way.
    invariant at >= ranked.size or all_went_for(ranked[at].rank, ledger.pickups, day)

    // So each earlier bid keeps the result that it had at its turn.
    invariant every done in ranked[..at] {
      rules.is_treated_fairly(done, ledger.pickups, network, day)
    }

    invariant rules.no_lower_bid_cuts_one_short(ledger.pickups, ranked[..at], network, day)

    // What's withheld from the last resort follows from the results so far.
    invariant ledger.withholds_by_rule(ranked[..at]) and ledger.withholds_spoiled(ranked[..at])

    spec before = ledger
    ledger.decide(bid)
    proof a_turn_is_accounted_for(ranked[..at], bid, before, ledger)
    proof a_turn_keeps_the_rules(ranked[..at], bid, before.pickups, ledger.pickups, network, day)
    proof a_turn_withholds_by_rule(ranked[..at], bid, before, ledger)
    proof a_turn_withholds_what_it_spoils(ranked[..at], bid, before, ledger)
  }

  proof the_same_loads_are_withheld(ranked, ledger)
  ledger
}

// The loads whose remains the last resort may be handed, in the day's order.
pub fn Ledger.loads_not_withheld(self) -> List<Name> {
  @day.loads.keys().filter(name => not @withheld.has(name))
}

pub fn in_turn(bids: [SealedBid]) -> List<SealedBid> {
  claim never panics
  claim rules.is_in_turn(result, bids)

  bids.sorted_by(bid => -bid.rank)
}

fn Ledger.new(network: Network, day: Day) -> Ledger {
  proved require day.is_valid_for(network)
  claim identical(result.network, network) and identical(result.day, day)
  claim result.pickups.is_empty() and result.lost_bids.is_empty() and result.cut_short.is_empty()
  claim result.awards_each_once() and result.withheld.is_empty()
  claim result.won_by_last_resort.is_empty()

  accounts = Map.of(
    network.kitchens.entry_list(),
    entry => (
      entry.key,
      Account { opening: entry.value.points, room_left: day.reports[entry.key].room },
    ),
  )
  kg_left = Map.of(day.loads.entry_list(), entry => (entry.key, Capacity(entry.value.kg)))
  Ledger { network, day, accounts, pool: network.fund, kg_left }
}

fn Ledger.decide(edit self, bid: SealedBid) {
  proved require bid.is_well_formed(@network, @day), @awards_each_once()
  claim identical(@network, old @network) and identical(@day, old @day) and @awards_each_once()
  claim is_turn(bid, old @pickups, @pickups, @network, @day)
  claim is_reported(bid, old self, self)
  claim tracks_withholding(bid, old self, self)

  if @obstacle(bid, bid.min_lots) is some(obstacle) {
    @lost_bids.push(LostBid { request: bid.request, load: bid.load, obstacle })
    if obstacle is :load_taken and @comes_after_last_resorts_win(bid) { @withheld.add(bid.load) }
    return
  }

  (won, limit) = @most_lots(bid)
  if limit is some(obstacle) {
    @cut_short.push(ShortBid {
      request: bid.request,
      load: bid.load,
      obstacle,
      asked: bid.max_lots,
      won,
    })
  }

  @award(bid, won)
  if bid.has_last_resort(@day) { @won_by_last_resort.add(bid.load) }
}

// True if the last resort has already won some of this bid's load, and isn't in the bid.
fn Ledger.comes_after_last_resorts_win(self, bid: SealedBid) -> Bool {
  @won_by_last_resort.has(bid.load) and not bid.has_last_resort(@day)
}

// Returns the most lots that a bid can have, given that it can have its minimum. If it asked for
// more, this also returns what stops the next one. A load may have trillions of crates, so it
// searches by halves.
fn Ledger.most_lots(self, bid: SealedBid) -> (Lots, Obstacle?) {
  proved require bid.is_well_formed(@network, @day),
    @awards_each_once(),
    @can_award(bid, bid.min_lots)
  claim bid.min_lots <= result.0 <= bid.max_lots and @can_award(bid, result.0)
  claim (result.1 is none) == (result.0 == bid.max_lots)
  claim if result.1 is some(obstacle) {
    rules.stands_in_the_way(obstacle, bid, result.0 + 1, @pickups, @network, @day)
  }

  var low = bid.min_lots, high = bid.max_lots, limit: Obstacle? = none
  while low < high {
    invariant bid.min_lots <= low <= high <= bid.max_lots and @can_award(bid, low)
    invariant if limit is some(obstacle) {
      rules.stands_in_the_way(obstacle, bid, high + 1, @pickups, @network, @day)
    }

    decreases high - low

    middle = high - (high - low) / 2
    if @obstacle(bid, middle) is some(obstacle) {
      high = middle - 1
      limit = obstacle
    } else {
      low = middle
    }
  }

  (low, limit)
}

// Returns the first thing that stops a bid from winning this many lots.
fn Ledger.obstacle(self, bid: SealedBid, lots: Lots) -> Obstacle? {
  proved require bid.is_well_formed(@network, @day), @awards_each_once(), lots <= bid.max_lots
  claim if result is some(obstacle) {
    rules.stands_in_the_way(obstacle, bid, lots, @pickups, @network, @day)
  }

  claim if result is none { @can_award(bid, lots) }
  claim (result == :other_choice_won) == @met_requests.has(bid.request)
  claim if not rules.is_still_there(bid, lots, @pickups, @day) {
    result == :other_choice_won or result == :load_taken
  }

  if @met_requests.has(bid.request) { return :other_choice_won }
  if bid.lot_kg() * lots > @kg_left[bid.load] { return :load_taken }

  for pickup in bid.pickups {
    if @kitchen_obstacle(pickup, lots) is some(obstacle) { return obstacle }
  }

  if bid.price() * lots < -@pool { return :bonus_unfunded }
  none
}

fn Ledger.kitchen_obstacle(self, pickup: Pickup, lots: Lots) -> Obstacle? {
  proved require @network.kitchens.has(pickup.kitchen) and @day.loads.has(pickup.load)
  claim (result is none) == @can_take(pickup, lots)

  name = pickup.kitchen
  account = @accounts[name]
  load = @day.loads[pickup.load]
  kg = i128(pickup.kg) * lots
  points = i128(pickup.points) * lots
  if @network.kitchens[name].excludes_any(load.contains) { return :excluded_food(name) }
  if kg > account.room_left.for_storage(load.storage) { return :short_of_room(name) }
  if points > account.opening - account.spent { return :short_of_points(name) }
  none
}

spec fn Ledger.can_take(self, pickup: Pickup, lots: Int) -> Bool {
  accepts(pickup.kitchen, pickup.load, @network, @day)
    and @accounts.get(pickup.kitchen) is some(account)
    and @day.loads.get(pickup.load) is some(load)
    and pickup.kg * lots <= account.room_left.for_storage(load.storage)
    and pickup.points * lots <= account.opening - account.spent
}

spec fn Ledger.can_award(self, bid: SealedBid, lots: Int) -> Bool {
  not @met_requests.has(bid.request)
    and rules.is_still_there(bid, lots, @pickups, @day)
    and (every pickup in bid.pickups { @can_take(pickup, lots) })
    and @pool + rules.points_of(bid.pickups) * lots >= 0
}

fn Ledger.award(edit self, bid: SealedBid, lots: Lots) {
  proved require bid.is_well_formed(@network, @day), @awards_each_once()
  proved require bid.min_lots <= lots <= bid.max_lots, @can_award(bid, lots)
  claim identical(@network, old @network) and identical(@day, old @day)
  claim @lost_bids == old @lost_bids and @cut_short == old @cut_short and @awards_each_once()
  claim @withheld == old @withheld and @won_by_last_resort == old @won_by_last_resort
  claim (old @pickups).is_prefix_of(@pickups)
  claim if (old @pickups).is_prefix_of(@pickups) {
    added = @pickups[(old @pickups).size..]
    rules.is_award(added, bid) and rules.lots_in(added, bid) == lots
  }

  won = bid.pickups_for(lots)
  prove rules.is_award(won, bid) and rules.lots_in(won, bid) == lots
  proof an_award_adds_up(won, bid, @network, @day)
  @book_all(won, bid.load)
  @met_requests.add(bid.request)
}

fn Ledger.book_all(edit self, won: [Pickup], load: Name) {
  proved require every pickup in won { pickup.load == load and @can_take(pickup, 1) }
  proved require rules.no_crate_is_broken(won, @day), won.all_distinct(pickup => pickup.kitchen)
  proved require @kg_left.get(load) is some(kg) and rules.kg_of(won) <= kg
  proved require won.all(pickup => pickup.points >= 0) or won.all(pickup => pickup.points <= 0)
  proved require @pool + rules.points_of(won) >= 0
  claim identical(self, Ledger {
    ..old self,
    accounts: @accounts,
    pool: @pool,
    pickups: @pickups,
    kg_left: @kg_left,
  })

  claim @pickups == old @pickups + won

  for at, pickup in won {
    invariant @pickups == old @pickups + won[..at]
    invariant @pool == old @pool + rules.points_of(won[..at])
    invariant @kg_left.get(load) is some(kg) and rules.kg_of(won[at..]) <= kg
    invariant every later in won[at..] { @can_take(later, 1) }

    @book(pickup)
  }
}

fn Ledger.book(edit self, pickup: Pickup) {
  proved require @can_take(pickup, 1),
    @pool + pickup.points >= 0,
    pickup.kg <= @kg_left[pickup.load]
  proved require rules.counts_crates(pickup.crates, pickup.kg, @day.loads[pickup.load])
  claim @kg_left.get(pickup.load) is some(kg) and kg == (old @kg_left)[pickup.load] - pickup.kg
  claim identical(self, Ledger {
    ..old self,
    accounts: @accounts,
    pool: @pool,
    pickups: @pickups,
    kg_left: @kg_left,
  })

  claim @pickups == old @pickups + [pickup]
  claim every other: Name {
    other == pickup.kitchen or @accounts.get(other) == (old @accounts).get(other)
  }

  @kg_left[pickup.load] -= pickup.kg
  edit account = @accounts[pickup.kitchen]
  account.room_left.for_storage(@day.loads[pickup.load].storage) -= pickup.kg
  if pickup.points >= 0 { account.spent += pickup.points } else { account.bonus -= pickup.points }
  @pool += pickup.points
  @pickups.push(pickup)
}
