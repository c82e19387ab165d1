import ./samples { sample_day, sample_network }

fn seal(bid: Bid) -> SealedBid { bid.seal("a", sample_network(), sample_day()) }

test "a bid is for the whole load" {
  expect seal(Bid { load: "milk", kitchen: "school", points: 7 }).pickup
    == Pickup { request: "a", load: "milk", kitchen: "school", kg: 50, points: 7 }
}

test "a bid has to name a load and a kitchen that exist" {
  expect seal(Bid { load: "cake", kitchen: "school", points: 7 }) fails :unknown_load("cake")
  expect seal(Bid { load: "milk", kitchen: "cafe", points: 7 }) fails :unknown_kitchen("cafe")
}
