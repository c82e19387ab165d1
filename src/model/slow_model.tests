// The slow model, which shares no code with the library. Where the library sorts the bids once and
// keeps running totals, the model searches for the best bid that's still possible, tries every
// number of crates, and counts everything again from the list of wins.
//
// `request_faults` says whether a request should be refused, and `predict` how a day should end.
import ../bids { Bid, Part, Pickup, Refusal }
import ../day { Day, Load, Room, Storage }
import ../foods { Food }
import ../last_resort { Handover }
import ../ledger { LostBid, Obstacle, ShortBid }
import ../network { Kitchen, Name, Network }
import ../settlement { Leftover }
import ./plans { Request, all_foods, crates_in }

// The foods that each of `all_foods` rules out, when a kitchen excludes it.
const ruled_out: List<List<Food>> = [
  ["rice"],
  ["meat", "meat/pork", "meat/beef"],
  ["meat", "meat/pork"],
  ["meat", "meat/beef"],
]

// Returns every reason that there is to refuse a bid.
fn bid_faults(bid: Bid, network: Network, day: Day) -> List<Refusal> {
  load = day.loads.get(bid.load) else return [:unknown_load(bid.load)]
  if bid.part is some(part) { return part_faults(bid, part, load, network) }

  var faults = List<Refusal>()
  for share in bid.shares {
    if load.crate_kg is some(crate_kg) and (share.kg else load.kg) % crate_kg != 0 {
      faults.push(:broken_crate(bid.load))
    }

    name = share.kitchen
    if bid.shares.count(other => other.kitchen == name) > 1 { faults.push(:repeated_kitchen(name)) }
    if not network.kitchens.has(name) {
      faults.push(:unknown_kitchen(name))
    } else if network.small_kitchen_meals is some(limit) and day.reports[name].meals > limit {
      if bid.shares.size > 1 { faults.push(:not_small(name)) }
    }
  }

  paid = bid.shares.sum(share => max(share.points, 0))
  asked = bid.shares.sum(share => max(-share.points, 0))
  kg = bid.shares.sum(share => Int(share.kg else load.kg))
  if kg != load.kg { faults.push(:not_whole_load(bid.load)) }
  if paid > 0 and asked > 0 { faults.push(:pays_and_asks(bid.load)) }
  if asked > load.max_bonus { faults.push(:bonus_not_offered(bid.load)) }
  faults
}

fn part_faults(bid: Bid, part: Part, load: Load, network: Network) -> List<Refusal> {
  var faults = List<Refusal>()
  if not network.kitchens.has(part.kitchen) { faults.push(:unknown_kitchen(part.kitchen)) }
  if bid.shares.size > 0 { faults.push(:part_with_shares) }

  all = crates_in(load.kg, load) else return faults + [:no_crates(bid.load)]
  if part.min_crates < 1 or part.crates < part.min_crates or part.crates > all {
    faults.push(:crates_out_of_range(bid.load, all))
  }

  if -part.points_per_crate * all > load.max_bonus { faults.push(:bonus_not_offered(bid.load)) }
  faults
}

pub fn request_faults(
  request: Request,
  accepted: [Request],
  network: Network,
  day: Day,
) -> List<Refusal> {
  var faults = request.choices.flat_map(bid => bid_faults(bid, network, day))
  if request.choices.is_empty() { faults.push(:no_bids) }
  if accepted.any(earlier => earlier.name == request.name) { faults.push(:repeated_request) }
  faults
}

pub fn is_excluded(load: Load, kitchen: Kitchen) -> Bool {
  kitchen.excludes.any(excluded => {
    banned = ruled_out[all_foods.find(excluded) else panic("every food is listed")]
    load.contains.any(food => banned.has(food))
  })
}

fn fits(own: [Pickup], room: Room, day: Day) -> Bool {
  [(Storage.dry, room.dry), (Storage.chilled, room.chilled), (Storage.frozen, room.frozen)].all(
    ((storage, kg)) => own.filter(win => day.loads[win.load].storage == storage).sum(win => win.kg)
      <= kg
  )
}

pub fn kg_left(load: Name, wins: [Pickup], day: Day) -> Int {
  day.loads[load].kg - wins.filter(win => win.load == load).sum(win => win.kg)
}

pub fn is_possible(wins: [Pickup], network: Network, day: Day) -> Bool {
  if wins.any(win => kg_left(win.load, wins, day) < 0) { return false }

  for name, kitchen in network.kitchens {
    own = wins.filter(win => win.kitchen == name)
    if own.any(win => is_excluded(day.loads[win.load], kitchen)) { return false }
    if not fits(own, day.reports[name].room, day) { return false }
    if own.sum(win => max(win.points, 0)) > kitchen.points { return false }
  }

  network.fund + wins.sum(win => win.points) >= 0
}

// A bid in an accepted request. `position` counts the bids that were submitted before it, and
// `outcomes` has each list of pickups that it would accept, from the smallest up.
pub data Entry { position: Int, request: Name, load: Name, rank: Int, outcomes: List<List<Pickup>> }

pub data Winner { entry: Entry, pickups: List<Pickup> }
pub data Loser { entry: Entry, obstacle: Obstacle }

fn rank_of(bid: Bid, load: Load) -> Int {
  part = bid.part else return bid.shares.sum(share => share.points)
  part.points_per_crate * (crates_in(load.kg, load) else panic("it would have been refused"))
}

fn outcomes_of(bid: Bid, request: Name, load: Load) -> List<List<Pickup>> {
  part = bid.part else return [
    bid.shares.map(share => Pickup {
      request,
      load: bid.load,
      kitchen: share.kitchen,
      kg: share.kg else load.kg,
      points: share.points,
      crates: crates_in(share.kg else load.kg, load),
    }),
  ]

  var outcomes = List<List<Pickup>>()
  for crates in part.min_crates..=part.crates {
    kg = crates * (load.crate_kg else panic("it would have been refused"))
    points = crates * part.points_per_crate
    outcomes.push([Pickup { request, load: bid.load, kitchen: part.kitchen, kg, points, crates }])
  }

  outcomes
}

fn entries_of(accepted: [Request], day: Day) -> List<Entry> {
  var entries = List<Entry>()
  for request in accepted {
    for bid in request.choices {
      entries.push(Entry {
        position: entries.size,
        request: request.name,
        load: bid.load,
        rank: rank_of(bid, day.loads[bid.load]),
        outcomes: outcomes_of(bid, request.name, day.loads[bid.load]),
      })
    }
  }

  entries
}

fn pickups_of(winners: [Winner]) -> List<Pickup> { winners.flat_map(winner => winner.pickups) }

pub fn outranks(a: Entry, b: Entry) -> Bool {
  a.rank > b.rank or (a.rank == b.rank and a.position < b.position)
}

fn model_winners(entries: [Entry], network: Network, day: Day) -> List<Winner> {
  var winners = List<Winner>()
  loop {
    wins = pickups_of(winners)
    possible = entries.filter_map(entry => {
      if wins.any(win => win.request == entry.request) { return none }
      pickups = try entry.outcomes.last_where(outcome => is_possible(wins + outcome, network, day))
      some(Winner { entry, pickups })
    })

    best = possible.first_where(a => possible.all(b => not outranks(b.entry, a.entry)))
      else return winners
    winners.push(best)
  }
}

// Only the winners that outrank a bid can be blamed for an outcome that it didn't get.
fn model_obstacle(
  loser: Entry,
  outcome: [Pickup],
  winners: [Winner],
  network: Network,
  day: Day,
) -> Obstacle {
  ahead = pickups_of(winners.filter(winner => outranks(winner.entry, loser)))
  if ahead.any(win => win.request == loser.request) { return :other_choice_won }

  wins = ahead + outcome
  if kg_left(loser.load, wins, day) < 0 { return :load_taken }

  for share in outcome {
    name = share.kitchen
    own = wins.filter(win => win.kitchen == name)
    if is_excluded(day.loads[loser.load], network.kitchens[name]) { return :excluded_food(name) }
    if not fits(own, day.reports[name].room, day) { return :short_of_room(name) }
    if own.sum(win => max(win.points, 0)) > network.kitchens[name].points {
      return :short_of_points(name)
    }
  }

  if network.fund + wins.sum(win => win.points) < 0 { return :bonus_unfunded }
  panic("a bid lost for no reason")
}

fn model_losers(entries: [Entry], winners: [Winner], network: Network, day: Day) -> List<Loser> {
  var lost = entries.filter(entry => winners.all(winner => winner.entry != entry))
  lost.sort_with(outranks)
  lost.map(entry => Loser {
    entry,
    obstacle: model_obstacle(entry, entry.outcomes[0], winners, network, day),
  })
}

pub fn lost_bid_of(loser: Loser) -> LostBid {
  LostBid { request: loser.entry.request, load: loser.entry.load, obstacle: loser.obstacle }
}

fn model_cut_short(winners: [Winner], network: Network, day: Day) -> List<ShortBid> {
  winners.filter_map(winner => {
    Winner { entry, pickups } = winner
    one_more = try entry.outcomes.first_where(outcome => outcome[0].kg > pickups[0].kg)
    some(ShortBid {
      request: entry.request,
      load: entry.load,
      obstacle: model_obstacle(entry, one_more, winners, network, day),
      asked: entry.outcomes.last()?.first()?.crates else panic("only a part bid has a choice"),
      won: pickups[0].crates else panic("only a part bid has a choice"),
    })
  })
}

// True if the last resort won some of this load, and a later bid for it, which the last resort
// isn't in, lost because a higher or earlier bid won.
fn is_withheld(load: Name, last_resort: Name, winners: [Winner], losers: [Loser]) -> Bool {
  own_wins = winners.filter(winner => {
    winner.pickups.any(win => win.load == load and win.kitchen == last_resort)
  })

  losers.any(loser => {
    loser.entry.load == load
      and loser.obstacle == :load_taken
      and loser.entry.outcomes[0].all(share => share.kitchen != last_resort)
      and own_wins.any(winner => outranks(winner.entry, loser.entry))
  })
}

// The last resort tries each load a kilogram at a time, and keeps the most that's possible.
// It's written as pickups that cost nothing, to be counted along with the wins.
fn model_gifts(winners: [Winner], losers: [Loser], network: Network, day: Day) -> List<Pickup> {
  kitchen = day.last_resort else return []
  wins = pickups_of(winners)
  var gifts = List<Pickup>()
  for name, load in day.loads {
    if is_withheld(name, kitchen, winners, losers) { continue }

    for kg in reverse 1..=load.kg {
      if kg % (load.crate_kg else load.kg) != 0 { continue }

      crates = crates_in(kg, load)
      gift = Pickup { request: "no bid", load: name, kitchen, kg, points: 0, crates }
      if is_possible(wins + gifts + [gift], network, day) {
        gifts.push(gift)
        break
      }
    }
  }

  gifts
}

pub fn handover_of(gift: Pickup) -> Handover {
  Handover { load: gift.load, kitchen: gift.kitchen, kg: gift.kg, crates: gift.crates }
}

pub fn model_unclaimed(wins: [Pickup], day: Day) -> List<Name> {
  day.loads.keys().filter(load => wins.all(win => win.load != load))
}

pub fn model_leftovers(wins: [Pickup], day: Day) -> List<Leftover> {
  day.loads.filter_map((name, load) => {
    kg = kg_left(name, wins, day)
    if kg == 0 or wins.all(win => win.load != name) { return none }
    some(Leftover { load: name, kg, crates: crates_in(kg, load) else panic("it was split") })
  })
}

// Returns the points one at a time, each to the kitchen that's furthest below its exact share.
fn model_next(network: Network, day: Day, wins: [Pickup]) -> Network {
  var next = copy network
  if day.date is some(date) { next.last_settled = date }
  for win in wins {
    next.kitchens[win.kitchen].points -= win.points
    next.fund += win.points
  }

  meals = day.reports.values().sum(report => report.meals)
  surplus = next.fund - next.fund_target
  var owed = day.reports.map((_, report) => surplus * report.meals)
  while meals > 0 and next.fund > next.fund_target {
    at = owed.find_max_by(amount => amount) else panic("there are four kitchens")
    owed[at] -= meals
    next.kitchens["k{at}"].points += 1
    next.fund -= 1
  }

  next
}

// All that the model expects of a day. `wins` has the winners' pickups, and `gifts` the last
// resort's. The winners and the losers are in the order of their turns.
pub data Prediction {
  winners: List<Winner>,
  losers: List<Loser>,
  wins: List<Pickup>,
  gifts: List<Pickup>,
  cut_short: List<ShortBid>,
  unclaimed_loads: List<Name>,
  leftovers: List<Leftover>,
  next: Network,
}

pub fn predict(accepted: [Request], network: Network, day: Day) -> Prediction {
  entries = entries_of(accepted, day)
  winners = model_winners(entries, network, day)
  losers = model_losers(entries, winners, network, day)
  wins = pickups_of(winners)
  gifts = model_gifts(winners, losers, network, day)
  Prediction {
    winners,
    losers,
    wins,
    gifts,
    cut_short: model_cut_short(winners, network, day),
    unclaimed_loads: model_unclaimed(wins + gifts, day),
    leftovers: model_leftovers(wins + gifts, day),
    next: model_next(network, day, wins),
  }
}
