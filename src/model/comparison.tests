// Puts a run of days through both the library and the slow model, and expects the same results.
import time { Date }
import ../auction { Auction }
import ../bids { Refusal }
import ../day { Day }
import ../network { Network }
import ../settlement { Settlement }
import ./plans { Request, RunPlan, day_of, network_of, requests_of }
import ./slow_model {
  Prediction, handover_of, lost_bid_of, model_leftovers, model_unclaimed, predict, request_faults,
}

fn refusal_of(edit auction: Auction, request: Request) -> Refusal? {
  auction.submit(request.name, request.choices) catch refusal { return refusal }
  none
}

// Settles the same day again with no last resort. Only the food that nobody won may differ.
fn expect_same_without_last_resort(
  settled: Settlement,
  accepted: [Request],
  network: Network,
  day: Day,
) {
  var auction = Auction.open(network, Day { ..day, last_resort: none })
  for request in accepted { auction.submit(request.name, request.choices) }
  plain = auction.settle()
  expect plain == Settlement {
    ..settled,
    handovers: [],
    unclaimed_loads: model_unclaimed(plain.pickups, day),
    leftovers: model_leftovers(plain.pickups, day),
  }
}

// One day of a run, on which the library agreed with the model.
pub data ComparedDay {
  network: Network,
  day: Day,
  refusals: List<Refusal>,
  settled: Settlement,
  predicted: Prediction,
}

fn compare_day(network: Network, day: Day, requests: [Request]) -> ComparedDay {
  var auction = Auction.open(network, day), accepted = List<Request>(), refusals = List<Refusal>()
  for request in requests {
    faults = request_faults(request, accepted, network, day)
    if refusal_of(edit auction, request) is some(refusal) {
      expect faults.has(refusal)
      refusals.push(refusal)
    } else {
      expect faults == []
      accepted.push(request)
    }
  }

  settled = auction.settle()
  predicted = predict(accepted, network, day)
  expect settled.pickups == predicted.wins
  expect settled.handovers == predicted.gifts.map(handover_of)
  expect settled.lost_bids == predicted.losers.map(lost_bid_of)
  expect settled.cut_short == predicted.cut_short
  expect settled.leftovers == predicted.leftovers
  expect settled.next == predicted.next
  expect settled.unclaimed_loads == predicted.unclaimed_loads
  expect settled.lost_bids.size + Set.of(predicted.wins.map(win => win.request)).size
    == accepted.sum(request => request.choices.size)
  expect_same_without_last_resort(settled, accepted, network, day)

  ComparedDay { network, day, refusals, settled, predicted }
}

// Each day starts from the network that the one before it left.
pub fn compare_run(run: RunPlan) -> List<ComparedDay> {
  var compared = List<ComparedDay>()
  for at, plan in run.days {
    network = compared.last()?.settled.next else network_of(run)
    day = day_of(plan, if at < run.undated_days { none } else { Date.of(2027, 1, 11 + at) })
    compared.push(compare_day(network, day, requests_of(plan, day)))
  }

  compared
}

test "a run of days agrees with the model" (run: RunPlan) { _ = compare_run(run) }
