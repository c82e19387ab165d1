// The library's entry point: open a day's auction, submit the kitchens' requests, and settle it.
import ./bids { Bid, Refusal, SealedBid }
import ./day { Day }
import ./ledger
import ./network { Name, Network }
import ./settlement { Settlement }

// The bids are sealed: no method shows them, and the type is unique, so nobody can settle a copy to
// see who's ahead and then bid again.
pub unique type Auction {
  network: Network,
  day: Day,
  requests: Set<Name> = Set(),
  bids: List<SealedBid> = [],
}

pub fn Auction.open(take network: Network, take day: Day) -> Auction {
  network.validate()
  day.validate(network)
  Auction { network, day }
}

// Enters a request under a name of the caller's choosing. A refused one changes nothing.
pub fn Auction.submit(edit self, request: Name, bid: Bid) {
  if @requests.has(request) { fail Refusal.repeated_request }

  @bids.push(bid.seal(request, @network, @day))
  @requests.add(request)
}

pub fn Auction.settle(take self) -> Settlement {
  settlement.close(ledger.allocate(@network, @day, @bids))
}
