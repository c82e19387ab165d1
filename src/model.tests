// Compares whole auctions with a slow model, which shares no code with the library. Where the
// library sorts the bids once and keeps running totals, the model searches for the best bid that's
// still possible, and counts everything again from the list of wins.
import ./auction { Auction }
import ./bids { Bid, Pickup, Share }
import ./day { Day, Load, Report, Room }
import ./foods { Food }
import ./network { Kitchen, Network }

// The numbers are small, so that ties and exact fits are common.
type Few = Int where 0 <= it <= 6
type Price = Int where -3 <= it <= 6
type Index = Int where 0 <= it <= 3

const all_foods: List<Food> = ["rice", "meat", "meat/pork", "meat/beef"]

// The foods that each of those rules out, when a kitchen excludes it.
const ruled_out: List<List<Food>> = [
  ["rice"],
  ["meat", "meat/pork", "meat/beef"],
  ["meat", "meat/pork"],
  ["meat", "meat/beef"],
]

data KitchenPlan { points: Few, excludes: Index? }
data ReportPlan { meals: Few, dry: Few, frozen: Few }
data LoadPlan { food: Index, is_frozen: Bool, is_large: Bool }

data BidPlan {
  load: Index,
  kitchen: Index,
  points: Price,
  partner_points: Few?,
  is_alternative: Bool,
}

data DayPlan { reports: [ReportPlan; 4], loads: [LoadPlan; 4], bids: List<BidPlan> }

fn network_of(kitchens: [KitchenPlan], fund: Few, fund_target: Few) -> Network {
  var network = Network { foods: all_foods, kitchens: Map(), fund, fund_target }
  for at, plan in kitchens {
    network.kitchens["k{at}"] = Kitchen { points: plan.points }
    if plan.excludes is some(food) { network.kitchens["k{at}"].excludes.push(all_foods[food]) }
  }

  network
}

fn day_of(plan: DayPlan) -> Day {
  var day = Day { reports: Map(), loads: Map() }
  for at, report in plan.reports {
    day.reports["k{at}"] = Report {
      meals: report.meals,
      room: Room { dry: report.dry, frozen: report.frozen },
    }
  }

  for at, load in plan.loads {
    day.loads["l{at}"] = Load {
      contains: [all_foods[load.food]],
      storage: if load.is_frozen { :frozen } else { :dry },
      kg: if load.is_large { 3 } else { 2 },
      max_bonus: 9,
    }
  }

  day
}

// A partner is the next kitchen along, and takes one kilogram.
fn bid_of(plan: BidPlan, day: Day) -> Bid {
  load = "l{plan.load}"
  kg = day.loads[load].kg
  share = Share { kitchen: "k{plan.kitchen}", points: plan.points, kg }
  points = plan.partner_points else return Bid { load, shares: [share] }
  partner = Share {
    kitchen: "k{(plan.kitchen + 1) % 4}",
    points: if plan.points < 0 { -points } else { points },
    kg: 1,
  }

  Bid { load, shares: [Share { ..share, kg: kg - 1 }, partner] }
}

fn requests_of(plan: DayPlan, day: Day) -> List<List<Bid>> {
  var requests = List<List<Bid>>()
  for bid in plan.bids {
    if requests.is_empty() or not bid.is_alternative { requests.push([]) }
    requests[requests.size - 1].push(bid_of(bid, day))
  }

  requests
}

fn is_possible(wins: [Pickup], network: Network, day: Day) -> Bool {
  for name, kitchen in network.kitchens {
    own = wins.filter(win => win.kitchen == name)
    room = day.reports[name].room
    dry = own.filter(win => day.loads[win.load].storage == :dry).sum(win => win.kg)
    frozen = own.filter(win => day.loads[win.load].storage == :frozen).sum(win => win.kg)
    if dry > room.dry or frozen > room.frozen { return false }
    if own.sum(win => max(win.points, 0)) > kitchen.points { return false }

    for food in kitchen.excludes {
      banned = ruled_out[all_foods.find(food) else panic("every food is listed")]
      if own.any(win => banned.has(day.loads[win.load].contains[0])) { return false }
    }
  }

  network.fund + wins.sum(win => win.points) >= 0
}

fn model_pickups(network: Network, day: Day, requests: [List<Bid>]) -> List<Pickup> {
  var wins = List<Pickup>()
  loop {
    var best = List<Pickup>()
    for at, choices in requests {
      for bid in choices {
        if wins.any(win => win.request == "r{at}" or win.load == bid.load) { continue }
        pickups = bid.shares.map(share => Pickup {
          request: "r{at}",
          load: bid.load,
          kitchen: share.kitchen,
          kg: share.kg else panic("bid_of gives every weight"),
          points: share.points,
        })

        is_higher = best.is_empty() or pickups.sum(p => p.points) > best.sum(p => p.points)
        if is_higher and is_possible(wins + pickups, network, day) { best = pickups }
      }
    }

    if best.is_empty() { return wins }
    wins += best
  }
}

// Returns the points one at a time, each to the kitchen that's furthest below its exact share.
fn model_next(network: Network, day: Day, wins: [Pickup]) -> Network {
  var next = copy network
  for win in wins {
    next.kitchens[win.kitchen].points -= win.points
    next.fund += win.points
  }

  meals = day.reports.values().sum(report => report.meals)
  surplus = next.fund - next.fund_target
  var owed = day.reports.map((_, report) => surplus * report.meals)
  while meals > 0 and next.fund > next.fund_target {
    at = owed.find_max_by(amount => amount) else panic("there are four kitchens")
    owed[at] -= meals
    next.kitchens["k{at}"].points += 1
    next.fund -= 1
  }

  next
}

test "a run of days agrees with the model" (
  kitchens: [KitchenPlan; 4],
  fund: Few,
  fund_target: Few,
  days: [DayPlan; 3],
) {
  var network = network_of(kitchens, fund, fund_target)
  for plan in days {
    day = day_of(plan)
    requests = requests_of(plan, day)
    var auction = Auction.open(network, day)
    for at, choices in requests { auction.submit("r{at}", choices) }
    settled = auction.settle()

    wins = model_pickups(network, day, requests)
    expect settled.pickups == wins
    expect settled.next == model_next(network, day, wins)
    expect settled.unclaimed_loads
      == day.loads.keys().filter(load => wins.all(win => win.load != load))
    expect settled.lost_bids.size + Set.of(wins.map(win => win.load)).size == plan.bids.size
    network = settled.next
  }
}
