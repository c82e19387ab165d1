// The library's entry point: open a day's auction, submit the kitchens' requests, and settle it.
pub module

import time
import ./bids { SealedBid }
import ./day
import ./foods
import ./last_resort
import ./ledger
import ./network
import ./rules
import ./settlement

// Other projects can import only this module, so it names all that goes in or comes out.
pub type Bid = bids.Bid
pub type Part = bids.Part
pub type Pickup = bids.Pickup
pub type Refusal = bids.Refusal
pub type Share = bids.Share
pub type Capacity = day.Capacity
pub type Contents = day.Contents
pub type Day = day.Day
pub type DayError = day.DayError
pub type Kilograms = day.Kilograms
pub type Load = day.Load
pub type Report = day.Report
pub type Room = day.Room
pub type Storage = day.Storage
pub type Food = foods.Food
pub type Handover = last_resort.Handover
pub type LostBid = ledger.LostBid
pub type Obstacle = ledger.Obstacle
pub type ShortBid = ledger.ShortBid
pub type Kitchen = network.Kitchen
pub type Meals = network.Meals
pub type Name = network.Name
pub type Network = network.Network
pub type NetworkError = network.NetworkError
pub type Points = network.Points
pub type Leftover = settlement.Leftover
pub type Settlement = settlement.Settlement
pub type Statement = settlement.Statement
pub type Date = time.Date

// The bids are sealed: no method shows them, and the type is unique, so nobody can settle a copy to
// see who's ahead and then bid again.
pub unique type Auction {
  pub readonly network: Network,
  pub readonly day: Day,
  requests: Set<Name> = Set(),
  bids: List<SealedBid> = [],
}
  claim @day.is_valid_for(@network)
  claim rules.is_new_day(@day, @network)
  claim every bid in @bids { bid.is_well_formed(@network, @day) }

pub fn Auction.open(take network: Network, take day: Day) -> Auction fails NetworkError | DayError {
  spec has_known_foods = rules.lists_its_foods(old network)
    and rules.spells_each_food_one_way(old network)
    and rules.keeps_each_food_in_its_group(old network)
    and rules.labels_loads_with_listed_foods(old day, old network)
  spec is_new = rules.is_new_day(old day, old network)
  claim never panics
  claim succeeds == (has_known_foods and is_new and (old day).is_valid_for(old network))
  claim if succeeds {
    identical(result.network, old network) and identical(result.day, old day)
  }

  claim if succeeds { result.requests.is_empty() and result.bids.is_empty() }

  network.validate()
  day.validate(network)
  Auction { network, day }
}

// Enters a request under a name of the caller's choosing. With several choices it's an either-or
// request, and at most one of them wins. If any choice is refused, none of them is entered.
pub fn Auction.submit(edit self, request: Name, choices: [Bid]) fails Refusal {
  // A valid request is always accepted, whatever anyone else has bid, and no other is.
  spec is_new = not (old @requests).has(request)
  spec is_valid = every bid in choices { rules.is_valid_bid(bid, old @network, old @day) }
  claim succeeds == (is_new and is_valid and not choices.is_empty())

  claim if succeeds {
    every name: Name {
      @requests.has(name) == (name == request or (old @requests).has(name))
    }
  }

  claim never panics
  claim identical(@network, old @network) and identical(@day, old @day)
  claim if fails { identical(self, old self) }
  claim if succeeds {
    @bids.size == (old @bids).size + choices.size
      and @bids[..(old @bids).size] == old @bids
      and every at, bid in choices {
        @bids[(old @bids).size + at].is_sealed_from(bid, request, @day)
      }
  }

  if @requests.has(request) { fail Refusal.repeated_request }
  if choices.is_empty() { fail Refusal.no_bids }

  sealed = choices.map(bid => bid.seal(request, @network, @day))
  @bids.append(sealed)
  @requests.add(request)
}

pub fn Auction.settle(take self) -> Settlement {
  spec network = old @network
  spec day = old @day

  claim never panics
  claim result.next.total_points() == network.total_points()
  claim rules.nobody_overspends(result.pickups, network)
  claim rules.everything_can_be_stored(result.pickups, result.handovers, day)
  claim every pickup in result.pickups { rules.accepts(pickup.kitchen, pickup.load, network, day) }
  claim rules.each_request_wins_one_load_at_most(result.pickups)
  claim rules.every_load_is_accounted_for(
    result.pickups, result.handovers, result.unclaimed_loads, result.leftovers, day,
  )
  claim rules.no_crate_is_broken(result.pickups, day)
  claim rules.no_bonus_exceeds_its_offer(result.pickups, day)
  claim rules.only_small_kitchens_win_jointly(result.pickups, network, day)
  claim rules.only_bids_win(result.pickups, old @bids)
  claim every bid in old @bids { rules.is_treated_fairly(bid, result.pickups, network, day) }
  claim rules.no_lower_bid_cuts_one_short(result.pickups, old @bids, network, day)
  claim rules.each_bid_wins_or_is_told_why(
    ledger.in_turn(old @bids),
    result.pickups,
    result.lost_bids,
    result.cut_short,
    network,
    day,
  )
  claim rules.handovers_are_allowed(result.handovers, network, day)
  claim rules.spoiling_a_bid_gains_nothing(old @bids, result.pickups, result.handovers, day)
  claim {
    loads =
      rules.loads_not_withheld(ledger.in_turn(old @bids), result.pickups, result.lost_bids, day)
    rules.loads_are_handed_over_in_order(loads, result.pickups, result.handovers, network, day)
      and rules.nothing_usable_stays_behind(loads, result.pickups, result.handovers, network, day)
  }

  claim rules.statements_add_up(result, network)
  claim rules.returns_follow_meals(result, network, day)
  claim rules.returns_are_rounded_fairly(result, day)
  claim rules.only_points_and_date_change(network, day, result.next)

  // No auction holds a date that's past. This day's becomes past, along with all before it, and a
  // past date stays so. So no network that follows from this one charges for any of them.
  claim every date: Date {
    if rules.is_past(date, network) or (day.date is some(today) and date <= today) {
      rules.is_past(date, result.next)
    }
  }

  settlement.close(ledger.allocate(@network, @day, @bids))
}
