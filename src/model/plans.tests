// Plans for runs of days, which are small enough to generate, and the network, the days and the
// requests that they stand for.
import time { Date }
import ../bids { Bid, Part, Share }
import ../day { Day, Load, Report, Room, Storage }
import ../foods { Food }
import ../network { Kitchen, Name, Network }

// The numbers are small, so that ties and exact fits are common.
pub type Few = Int where 0 <= it <= 6
pub type Price = Int where -3 <= it <= 6
pub type Index = Int where 0 <= it <= 3
pub type Indexes = List<Index> where it.size <= 2
pub type Weight = Int where 2 <= it <= 4
pub type Crates = Int where 1 <= it <= 4
pub type PartnerPoints = List<Few> where it.size <= 2

pub const all_foods: List<Food> = ["rice", "meat", "meat/pork", "meat/beef"]

pub data KitchenPlan { points: Few, excludes: Indexes }
pub data ReportPlan { meals: Few, dry: Few, chilled: Few, frozen: Few }

pub data LoadPlan {
  food: Index,
  other_foods: Indexes,
  storage: Storage,
  kg: Weight,
  max_bonus: Few?,
  crate_kg: Crates?,
}

pub data PartPlan { crates: Crates, min_crates: Crates }

pub type Mistake =
  | wrong_load
  | wrong_kitchen
  | own_partner
  | too_heavy
  | too_light
  | paid_by_partner
  | no_shares
  | no_bids
  | sent_twice
  | part_and_shares
  | odd_part

pub data BidPlan {
  load: Index,
  kitchen: Index,
  points: Price,
  partner_points: PartnerPoints,
  gives_kg: Bool,
  // If the load has crates, this makes it a part bid, at `points` a crate.
  part: PartPlan?,
  is_alternative: Bool,
  // The bid's request is first sent with this mistake in it, and then again without.
  mistake: Mistake?,
}

pub data DayPlan {
  reports: [ReportPlan; 4],
  loads: [LoadPlan; 4],
  bids: List<BidPlan>,
  last_resort: Index?,
}

pub data RunPlan {
  kitchens: [KitchenPlan; 4],
  fund: Few,
  fund_target: Few,
  small_kitchen_meals: Few?,
  days: [DayPlan; 3],
  // How many of the days come before the first that has a date.
  undated_days: Index,
}

pub data Request { name: Name, choices: List<Bid> }

fn foods_at(indexes: [Index]) -> List<Food> { indexes.map(at => all_foods[at]) }

pub fn network_of(run: RunPlan) -> Network {
  RunPlan { kitchens, fund, fund_target, small_kitchen_meals, .. } = run
  var network = Network {
    foods: all_foods,
    kitchens: Map(),
    fund,
    fund_target,
    small_kitchen_meals,
  }

  for at, plan in kitchens {
    network.kitchens["k{at}"] = Kitchen { points: plan.points, excludes: foods_at(plan.excludes) }
  }

  network
}

pub fn day_of(plan: DayPlan, date: Date?) -> Day {
  var day = Day { reports: Map(), loads: Map(), date }
  if plan.last_resort is some(at) { day.last_resort = "k{at}" }
  for at, report in plan.reports {
    day.reports["k{at}"] = Report {
      meals: report.meals,
      room: Room { dry: report.dry, chilled: report.chilled, frozen: report.frozen },
    }
  }

  for at, load in plan.loads {
    day.loads["l{at}"] = Load {
      contains: foods_at([load.food] + load.other_foods),
      storage: load.storage,
      kg: load.kg,
      max_bonus: load.max_bonus else 15,  // No generated bid asks for more than 15.
      crate_kg: load.crate_kg.map(kg => kg.gcd(load.kg)),
    }
  }

  day
}

pub fn crates_in(kg: Int, load: Load) -> Int? { load.crate_kg.map(crate_kg => kg / crate_kg) }

// The partners are the next kitchens along, and take one kilogram each.
fn bid_of(plan: BidPlan, day: Day) -> Bid {
  load = "l{plan.load}"
  kg = day.loads[load].kg
  if plan.part is some(part) and crates_in(kg, day.loads[load]) is some(load_crates) {
    crates = min(part.crates, load_crates)
    return Bid.by_crate("k{plan.kitchen}", load, crates, plan.points, min(part.min_crates, crates))
  }

  partners = plan.partner_points.first_items(kg - 1)
  if partners.is_empty() and not plan.gives_kg {
    return Bid.solo("k{plan.kitchen}", load, plan.points)
  }

  var shares: List<Share> = [
    Share { kitchen: "k{plan.kitchen}", points: plan.points, kg: kg - partners.size },
  ]

  for at, points in partners {
    shares.push(Share {
      kitchen: "k{(plan.kitchen + at + 1) % 4}",
      points: if plan.points < 0 { -points } else { points },
      kg: 1,
    })
  }

  Bid { load, shares }
}

fn with_mistake(take request: Request, at: Int, mistake: Mistake) -> Request {
  edit bid = request.choices[at]
  if bid.part is some(part) {
    bid = with_part_mistake(bid.load, part, mistake)
    return request
  }

  first = copy bid.shares[0]
  match mistake {
    :wrong_load => bid.load = "cake"
    :wrong_kitchen => bid.shares[bid.shares.size - 1].kitchen = "cafe"
    :own_partner => bid.shares = [Share { ..first, kg: 1 }, Share { ..first, kg: 1 }]
    :too_heavy => bid.shares[0].kg = (first.kg else 4) + 1
    :too_light => bid.shares = [Share { ..first, kg: 1 }]
    :paid_by_partner => {
      bid.shares[0].points = 1
      bid.shares[bid.shares.size - 1].points = -1
    }
    :no_shares => bid.shares.clear()
    :no_bids => request.choices.clear()
    :sent_twice => {}
    :part_and_shares => bid.part = Part { kitchen: first.kitchen, crates: 1, points_per_crate: 0 }
    :odd_part => bid = Bid.by_crate(first.kitchen, bid.load, 3, first.points)
  }

  request
}

fn with_part_mistake(load: Name, part: Part, mistake: Mistake) -> Bid {
  wrong = match mistake {
    :wrong_load => return Bid { load: "cake", shares: [], part }
    :wrong_kitchen => Part { ..part, kitchen: "cafe" }
    :too_heavy => Part { ..part, crates: part.crates + 1 }
    :too_light => Part { ..part, crates: part.min_crates - 1 }
    :odd_part => Part { ..part, min_crates: 0 }
    else => part
  }

  Bid { load, shares: [], part: wrong }
}

pub fn requests_of(plan: DayPlan, day: Day) -> List<Request> {
  var groups = List<List<BidPlan>>()
  for bid in plan.bids {
    if groups.is_empty() or not bid.is_alternative { groups.push([]) }
    groups[groups.size - 1].push(bid)
  }

  var requests = List<Request>()
  for number, group in groups {
    request = Request { name: "r{number}", choices: group.map(bid => bid_of(bid, day)) }
    for at, bid in group {
      if bid.mistake is some(mistake) { requests.push(with_mistake(request, at, mistake)) }
    }

    requests.push(request)
  }

  requests
}
