// The library's entry point: open a day's auction, submit the kitchens' requests, and settle it.
import ./bids { Bid, Refusal, SealedBid }
import ./day { Day }
import ./ledger
import ./network { Name, Network }
import ./settlement { Settlement }

// The bids are sealed: no method shows them, and the type is unique, so nobody can settle a copy to
// see who's ahead and then bid again.
pub unique type Auction {
  network: Network,
  day: Day,
  requests: Set<Name> = Set(),
  bids: List<SealedBid> = [],
}

pub fn Auction.open(take network: Network, take day: Day) -> Auction {
  network.validate()
  day.validate(network)
  Auction { network, day }
}

// Enters a request under a name of the caller's choosing. With several choices it's an either-or
// request, and at most one of them wins. If any choice is refused, none of them is entered.
pub fn Auction.submit(edit self, request: Name, choices: [Bid]) {
  if @requests.has(request) { fail Refusal.repeated_request }
  if choices.is_empty() { fail Refusal.no_bids }

  sealed = choices.map(bid => bid.seal(request, @network, @day))
  @bids.append(sealed)
  @requests.add(request)
}

pub fn Auction.settle(take self) -> Settlement {
  settlement.close(ledger.allocate(@network, @day, @bids))
}
