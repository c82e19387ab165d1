// What kitchens ask for, and the checks that a request has to pass to enter the auction.
import ./day { Day, Kilograms }
import ./network { Name, Network, Points }

pub data Bid { load: Name, kitchen: Name, points: Points }

// What one kitchen collects, and the points that it pays.
pub data Pickup { request: Name, load: Name, kitchen: Name, kg: Kilograms, points: Points }

// A bid that has entered the auction, with the pickup that it leads to if it wins.
pub data SealedBid { request: Name, load: Name, pickup: Pickup }

pub type Refusal = repeated_request | no_bids | unknown_load(Name) | unknown_kitchen(Name)

Refusal is Shown {
  fn text(self) -> Text {
    match self {
      :repeated_request => "a request of that name has already been accepted"
      :no_bids => "it has no bids"
      :unknown_load(load) => "{load} isn't on offer today"
      :unknown_kitchen(kitchen) => "{kitchen} isn't in the network"
    }
  }
}

pub fn Bid.seal(self, request: Name, network: Network, day: Day) -> SealedBid {
  load = day.loads.get(@load) else fail Refusal.unknown_load(@load)
  if not network.kitchens.has(@kitchen) { fail Refusal.unknown_kitchen(@kitchen) }

  pickup = Pickup { request, load: @load, kitchen: @kitchen, kg: load.kg, points: @points }
  SealedBid { request, load: @load, pickup }
}

pub fn SealedBid.price(self) -> Int { @pickup.points }
