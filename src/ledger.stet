// Decides which bids win, and keeps count of the points and the storage that they use.
import ./bids { Pickup, SealedBid }
import ./day { Day, Load, Room }
import ./network { Name, Network, Points }

// Why a bid lost. Where one kitchen was the cause, it's named.
pub type Obstacle =
  | other_choice_won
  | load_taken
  | excluded_food(Name)
  | short_of_room(Name)
  | short_of_points(Name)
  | bonus_unfunded

Obstacle is Shown {
  fn text(self) -> Text {
    match self {
      :other_choice_won => "another of its choices won"
      :load_taken => "a higher or earlier bid won"
      :excluded_food(kitchen) => "{kitchen} has excluded this food"
      :short_of_room(kitchen) => "{kitchen} has too little room left"
      :short_of_points(kitchen) => "{kitchen} has too few points left"
      :bonus_unfunded => "the day's spending and the fund don't cover the bonus"
    }
  }
}

pub data LostBid { request: Name, load: Name, obstacle: Obstacle }

pub data Account { opening: Points, spent: Points = 0, bonus: Points = 0, room_left: Room }

pub type Ledger {
  pub readonly network: Network,
  pub readonly day: Day,
  pub readonly accounts: Map<Name, Account>,
  // The network's fund, plus what has been spent today, less the bonuses.
  pub readonly pool: Points,
  pub readonly pickups: List<Pickup> = [],
  pub readonly lost_bids: List<LostBid> = [],
  pub readonly taken_loads: Set<Name> = Set(),
  met_requests: Set<Name> = Set(),
}

// Goes through the bids from the highest to the lowest, and awards each one that nothing stands in
// the way of. Of two equal bids, the earlier goes first. So requests for a bonus come last, the
// smallest first, when all of the day's spending is there to pay for them.
pub fn allocate(take network: Network, take day: Day, take bids: List<SealedBid>) -> Ledger {
  var ledger = Ledger.new(network, day)
  for bid in bids.sorted_by(bid => -bid.price()) {
    match ledger.obstacle(bid) {
      some(obstacle) =>
        ledger.lost_bids.push(LostBid { request: bid.request, load: bid.load, obstacle })
      none => ledger.award(bid)
    }
  }

  ledger
}

fn Ledger.new(take network: Network, take day: Day) -> Ledger {
  var accounts = Map<Name, Account>()
  for name, kitchen in network.kitchens {
    accounts[name] = Account { opening: kitchen.points, room_left: day.reports[name].room }
  }

  Ledger { pool: network.fund, network, day, accounts }
}

fn Ledger.obstacle(self, bid: SealedBid) -> Obstacle? {
  if @met_requests.has(bid.request) { return :other_choice_won }
  if @taken_loads.has(bid.load) { return :load_taken }

  for pickup in bid.pickups {
    if @kitchen_obstacle(pickup, @day.loads[bid.load]) is some(obstacle) { return obstacle }
  }

  if -bid.price() > @pool { return :bonus_unfunded }
  none
}

fn Ledger.kitchen_obstacle(self, pickup: Pickup, load: Load) -> Obstacle? {
  name = pickup.kitchen
  account = @accounts[name]
  if @network.kitchens[name].excludes_any(load.contains) { return :excluded_food(name) }
  if pickup.kg > account.room_left.for_storage(load.storage) { return :short_of_room(name) }
  if pickup.points > account.opening - account.spent { return :short_of_points(name) }
  none
}

fn Ledger.award(edit self, bid: SealedBid) {
  for pickup in bid.pickups {
    edit account = @accounts[pickup.kitchen]
    account.room_left.for_storage(@day.loads[bid.load].storage) -= pickup.kg
    if pickup.points >= 0 { account.spent += pickup.points } else { account.bonus -= pickup.points }
    @pool += pickup.points
    @pickups.push(pickup)
  }

  @taken_loads.add(bid.load)
  @met_requests.add(bid.request)
}
