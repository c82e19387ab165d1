// Compares busy runs with the model, and checks that they reached every kind of outcome.
import random
import ../bids { Pickup, Refusal }
import ../day { Day, Load, Storage }
import ../ledger { Obstacle }
import ../network { Network }
import ../settlement { Leftover }
import ./busy_runs { busy_run, contested_run }
import ./comparison { ComparedDay, compare_run }
import ./slow_model { Loser, Prediction, Winner, is_excluded, is_possible, kg_left, outranks }

// What happened in some runs, to show that they tried something.
data Seen {
  refusals: List<Refusal> = [],
  obstacles: List<Obstacle> = [],
  limits: List<Obstacle> = [],
  leftovers: List<Leftover> = [],
  wins: List<(Winner, Load, Network)> = [],
  fates: List<Fate> = [],
  rivals: List<Rival> = [],
}

// What became of some food that nobody won, on a day with a last resort.
type Fate = all_taken | rest_taken | some_taken | excluded | no_room | withheld

// A bid that lost because a higher or earlier bid won, for a load that the last resort won some of
// and that had crates left after the bids.
data Rival { is_later: Bool, has_last_resort: Bool }

fn Seen.record(edit self, run: [ComparedDay]) {
  for compared in run {
    ComparedDay { network, day, refusals, settled, predicted } = compared
    @refusals += refusals
    @obstacles += settled.lost_bids.map(lost => lost.obstacle)
    @limits += settled.cut_short.map(short => short.obstacle)
    @leftovers += settled.leftovers
    @wins += predicted.winners.map(winner => (winner, day.loads[winner.entry.load], network))
    @fates += fates_in(predicted, network, day)
    @rivals += rivals_in(predicted, day)
  }
}

fn fates_in(predicted: Prediction, network: Network, day: Day) -> List<Fate> {
  kitchen = day.last_resort else return []
  Prediction { wins, gifts, .. } = predicted
  day.loads.filter_map((name, load) => {
    unwon = kg_left(name, wins, day)
    if unwon == 0 { return none }
    if is_excluded(load, network.kitchens[kitchen]) { return some(Fate.excluded) }

    gift = gifts.first_where(gift => gift.load == name) else {
      kg = load.crate_kg else load.kg
      least = Pickup { request: "no bid", load: name, kitchen, kg, points: 0 }
      has_room = is_possible(wins + gifts + [least], network, day)
      return some(if has_room { Fate.withheld } else { Fate.no_room })
    }

    if gift.kg < unwon { return some(Fate.some_taken) }
    some(if unwon < load.kg { Fate.rest_taken } else { Fate.all_taken })
  })
}

fn rivals_in(predicted: Prediction, day: Day) -> List<Rival> {
  kitchen = day.last_resort else return []
  predicted.losers.filter_map(loser => {
    Loser { entry, obstacle } = loser
    if obstacle != :load_taken or kg_left(entry.load, predicted.wins, day) == 0 { return none }

    own_win = try predicted.winners.first_where(winner => {
      winner.pickups.any(win => win.load == entry.load and win.kitchen == kitchen)
    })

    some(Rival {
      is_later: outranks(own_win.entry, entry),
      has_last_resort: entry.outcomes[0].any(share => share.kitchen == kitchen),
    })
  })
}

test "busy days agree with the model, and reach every kind of refusal, loss and win" {
  var rng = random.new(1), seen = Seen {}
  for _ in 0..400 { seen.record(compare_run(busy_run(edit rng))) }

  refusals: List<Refusal> = [
    :repeated_request,
    :no_bids,
    :unknown_load("cake"),
    :unknown_kitchen("cafe"),
    :repeated_kitchen("k0"),
    :not_small("k0"),
    :not_whole_load("l0"),
    :pays_and_asks("l0"),
    :bonus_not_offered("l0"),
    :broken_crate("l0"),
    :part_with_shares,
    :no_crates("l0"),
    :crates_out_of_range("l0", 2),
  ]

  obstacles: List<Obstacle> = [
    :other_choice_won,
    :load_taken,
    :excluded_food("k0"),
    :short_of_room("k0"),
    :short_of_points("k0"),
    :bonus_unfunded,
  ]

  limits: List<Obstacle> = [
    :load_taken,
    :short_of_room("k0"),
    :short_of_points("k0"),
    :bonus_unfunded,
  ]

  expect refusals.filter(refusal => not seen.refusals.has(refusal)) == []
  expect obstacles.filter(obstacle => not seen.obstacles.has(obstacle)) == []
  expect limits.filter(limit => not seen.limits.has(limit)) == []
  expect Fate.all.filter(fate => not seen.fates.has(fate)) == []
  expect seen.leftovers.any(leftover => 1 < leftover.kg and leftover.crates < leftover.kg)
  expect Storage.all.all(storage => seen.wins.any(((_, load, _)) => load.storage == storage))
  expect seen.wins.any(
    ((winner, load, _)) => winner.entry.rank < 0 and winner.entry.rank == -load.max_bonus
  )
  expect seen.wins.any(
    ((winner, _, network)) => winner.pickups.size == 3 and network.small_kitchen_meals is not none
  )

  expect seen.wins.any(((winner, load, network)) => {
    load.contains.size > 1 and network.kitchens[winner.pickups[0].kitchen].excludes.size > 1
  })
}

test "days when the last resort bids against others agree with the model" {
  var rng = random.new(2), seen = Seen {}
  for _ in 0..200 { seen.record(compare_run(contested_run(edit rng))) }

  // Bids lost both before and after its win, with it in them and without.
  expect Set.of(seen.rivals).size == 4
  expect seen.fates.count(fate => fate == :withheld) >= 20
}
