// Compares whole auctions with a slow model, which shares no code with the library. Where the
// library sorts the bids once and keeps running totals, the model searches for the best bid that's
// still possible, and counts everything again from the list of wins.
import ./auction { Auction }
import ./bids { Bid, Pickup, Share }
import ./day { Day, Load, Report, Room, Storage }
import ./foods { Food }
import ./network { Kitchen, Network }

// The numbers are small, so that ties and exact fits are common.
type Few = Int where 0 <= it <= 6
type Price = Int where -3 <= it <= 6
type Index = Int where 0 <= it <= 3
type Indexes = List<Index> where it.size <= 2
type Weight = Int where 2 <= it <= 4
type PartnerPoints = List<Few> where it.size <= 2

const all_foods: List<Food> = ["rice", "meat", "meat/pork", "meat/beef"]

// The foods that each of those rules out, when a kitchen excludes it.
const ruled_out: List<List<Food>> = [
  ["rice"],
  ["meat", "meat/pork", "meat/beef"],
  ["meat", "meat/pork"],
  ["meat", "meat/beef"],
]

data KitchenPlan { points: Few, excludes: Indexes }
data ReportPlan { meals: Few, dry: Few, chilled: Few, frozen: Few }
data LoadPlan { food: Index, other_foods: Indexes, storage: Storage, kg: Weight }

data BidPlan {
  load: Index,
  kitchen: Index,
  points: Price,
  partner_points: PartnerPoints,
  gives_kg: Bool,
  is_alternative: Bool,
}

data DayPlan { reports: [ReportPlan; 4], loads: [LoadPlan; 4], bids: List<BidPlan> }

fn foods_at(indexes: [Index]) -> List<Food> { indexes.map(at => all_foods[at]) }

fn network_of(kitchens: [KitchenPlan], fund: Few, fund_target: Few) -> Network {
  var network = Network { foods: all_foods, kitchens: Map(), fund, fund_target }
  for at, plan in kitchens {
    network.kitchens["k{at}"] = Kitchen { points: plan.points, excludes: foods_at(plan.excludes) }
  }

  network
}

fn day_of(plan: DayPlan) -> Day {
  var day = Day { reports: Map(), loads: Map() }
  for at, report in plan.reports {
    day.reports["k{at}"] = Report {
      meals: report.meals,
      room: Room { dry: report.dry, chilled: report.chilled, frozen: report.frozen },
    }
  }

  for at, load in plan.loads {
    day.loads["l{at}"] = Load {
      contains: foods_at([load.food] + load.other_foods),
      storage: load.storage,
      kg: load.kg,
      max_bonus: 15,
    }
  }

  day
}

// The partners are the next kitchens along, and take one kilogram each.
fn bid_of(plan: BidPlan, day: Day) -> Bid {
  load = "l{plan.load}"
  kg = day.loads[load].kg
  partners = plan.partner_points.first_items(kg - 1)
  if partners.is_empty() and not plan.gives_kg {
    return Bid.solo("k{plan.kitchen}", load, plan.points)
  }

  var shares: List<Share> = [
    Share { kitchen: "k{plan.kitchen}", points: plan.points, kg: kg - partners.size },
  ]

  for at, points in partners {
    shares.push(Share {
      kitchen: "k{(plan.kitchen + at + 1) % 4}",
      points: if plan.points < 0 { -points } else { points },
      kg: 1,
    })
  }

  Bid { load, shares }
}

fn requests_of(plan: DayPlan, day: Day) -> List<List<Bid>> {
  var requests = List<List<Bid>>()
  for bid in plan.bids {
    if requests.is_empty() or not bid.is_alternative { requests.push([]) }
    requests[requests.size - 1].push(bid_of(bid, day))
  }

  requests
}

fn is_excluded(load: Load, kitchen: Kitchen) -> Bool {
  kitchen.excludes.any(excluded => {
    banned = ruled_out[all_foods.find(excluded) else panic("every food is listed")]
    load.contains.any(food => banned.has(food))
  })
}

fn fits(own: [Pickup], room: Room, day: Day) -> Bool {
  [(Storage.dry, room.dry), (Storage.chilled, room.chilled), (Storage.frozen, room.frozen)].all(
    ((storage, kg)) => own.filter(win => day.loads[win.load].storage == storage).sum(win => win.kg)
      <= kg
  )
}

fn is_possible(wins: [Pickup], network: Network, day: Day) -> Bool {
  for name, kitchen in network.kitchens {
    own = wins.filter(win => win.kitchen == name)
    if own.any(win => is_excluded(day.loads[win.load], kitchen)) { return false }
    if not fits(own, day.reports[name].room, day) { return false }
    if own.sum(win => max(win.points, 0)) > kitchen.points { return false }
  }

  network.fund + wins.sum(win => win.points) >= 0
}

fn model_pickups(network: Network, day: Day, requests: [List<Bid>]) -> List<Pickup> {
  var wins = List<Pickup>()
  loop {
    var best = List<Pickup>()
    for at, choices in requests {
      for bid in choices {
        if wins.any(win => win.request == "r{at}" or win.load == bid.load) { continue }
        pickups = bid.shares.map(share => Pickup {
          request: "r{at}",
          load: bid.load,
          kitchen: share.kitchen,
          kg: share.kg else day.loads[bid.load].kg,
          points: share.points,
        })

        is_higher = best.is_empty() or pickups.sum(p => p.points) > best.sum(p => p.points)
        if is_higher and is_possible(wins + pickups, network, day) { best = pickups }
      }
    }

    if best.is_empty() { return wins }
    wins += best
  }
}

// Returns the points one at a time, each to the kitchen that's furthest below its exact share.
fn model_next(network: Network, day: Day, wins: [Pickup]) -> Network {
  var next = copy network
  for win in wins {
    next.kitchens[win.kitchen].points -= win.points
    next.fund += win.points
  }

  meals = day.reports.values().sum(report => report.meals)
  surplus = next.fund - next.fund_target
  var owed = day.reports.map((_, report) => surplus * report.meals)
  while meals > 0 and next.fund > next.fund_target {
    at = owed.find_max_by(amount => amount) else panic("there are four kitchens")
    owed[at] -= meals
    next.kitchens["k{at}"].points += 1
    next.fund -= 1
  }

  next
}

test "a run of days agrees with the model" (
  kitchens: [KitchenPlan; 4],
  fund: Few,
  fund_target: Few,
  days: [DayPlan; 3],
) {
  var network = network_of(kitchens, fund, fund_target)
  for plan in days {
    day = day_of(plan)
    requests = requests_of(plan, day)
    var auction = Auction.open(network, day)
    for at, choices in requests { auction.submit("r{at}", choices) }
    settled = auction.settle()

    wins = model_pickups(network, day, requests)
    expect settled.pickups == wins
    expect settled.next == model_next(network, day, wins)
    expect settled.unclaimed_loads
      == day.loads.keys().filter(load => wins.all(win => win.load != load))
    expect settled.lost_bids.size + Set.of(wins.map(win => win.load)).size == plan.bids.size
    network = settled.next
  }
}
