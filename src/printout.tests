import ./auction { Auction }
import ./bids { Refusal }
import ./fixtures { crated_day, crates, fixture_day, fixture_network, joint, solo }
import ./ledger { Obstacle }

test "a day is printed as tables" {
  var auction = Auction.open(fixture_network(), fixture_day())
  auction.submit("dinner", [solo("temple", "stew", 60), solo("temple", "rice", 50)])
  auction.submit("haul", [solo("shelter", "beans", -10)])
  refused = [RefusedRequest { request: "treat", reason: "cake isn't on offer today" }]

  expect printout(auction.settle(), refused) == """
    Pickup  Kitchen   Kg  Paid  Bonus
    rice    temple   100    50      0
    beans   shelter  100     0     10

    Unclaimed load
    milk
    stew

    Lost bid  Load  Why
    dinner    stew  temple has excluded this food

    Refused request  Why
    treat            cake isn't on offer today

    Kitchen  Opening  Spent  Bonus  Returned  Closing
    temple       100     50      0        12       62
    shelter      100      0     10        24      134
    school        30      0      0         4       34

    The fund holds 0 points.

    """
}

test "on a day with crates, each pickup shows how many it has" {
  var auction = Auction.open(fixture_network(), crated_day())
  auction.submit("a", [joint("rice", [("temple", 70, 5), ("school", 30, 5)])])
  auction.submit("b", [solo("shelter", "stew", 2)])
  auction.submit("c", [solo("school", "milk", 1)])

  expect printout(auction.settle(), []).starts_with("""
    Pickup  Kitchen  Kg  Paid  Bonus  Crates
    rice    temple   70     5      0       7
    rice    school   30     5      0       3
    stew    shelter  80     2      0       4
    milk    school   50     1      0       -

    """)
}

test "the column of crates is there even if no load with crates was taken" {
  var auction = Auction.open(fixture_network(), crated_day())
  auction.submit("a", [solo("school", "milk", 1)])
  expect printout(auction.settle(), []).starts_with("Pickup  Kitchen  Kg  Paid  Bonus  Crates\n")
}

test "what's left over is printed in the day's order, and what's cut short in turn" {
  var auction = Auction.open(fixture_network(), crated_day())
  auction.submit("lunch", [crates("school", "rice", 8, at: 0)])
  auction.submit("dinner", [crates("school", "stew", 3, at: 20), solo("school", "milk", 1)])
  refused = [RefusedRequest { request: "treat", reason: "milk has no crates" }]

  expect printout(auction.settle(), refused) == """
    Pickup  Kitchen  Kg  Paid  Bonus  Crates
    stew    school   20    20      0       1
    rice    school   60     0      0       6

    Unclaimed load
    beans
    milk

    Left over  Kg  Crates
    rice       40       4
    stew       60       3

    Lost bid  Load  Why
    dinner    milk  another of its choices won

    Cut short  Load  Why                              Asked  Won
    dinner     stew  school has too few points left       3    1
    lunch      rice  school has too little room left      8    6

    Refused request  Why
    treat            milk has no crates

    Kitchen  Opening  Spent  Bonus  Returned  Closing
    temple       100      0      0         6      106
    shelter      100      0      0        12      112
    school        30     20      0         2       12

    The fund holds 0 points.

    """
}

test "what the last resort gets is printed between the pickups and what stays behind" {
  var day = crated_day()
  day.last_resort = "school"
  var auction = Auction.open(fixture_network(), day)
  auction.submit("a", [solo("shelter", "stew", 0)])

  expect printout(auction.settle(), []).starts_with("""
    Pickup  Kitchen  Kg  Paid  Bonus  Crates
    stew    shelter  80     0      0       4

    Last resort  Kitchen  Kg  Crates
    rice         school   60       6
    milk         school   50       -

    Unclaimed load
    beans

    Left over  Kg  Crates
    rice       40       4

    """)
}

test "a name can't add a line to the printout" {
  settled = Auction.open(fixture_network(), fixture_day()).settle()
  text = printout(settled, [RefusedRequest { request: "a\nb", reason: "c\nd" }])
  expect text.contains("a\u{FFFD}b") and text.contains("c\u{FFFD}d")
}

fn lost_because(obstacle: Obstacle) -> Text { "{obstacle}" }

test lost_because {
  :other_choice_won        => "another of its choices won"
  :load_taken              => "a higher or earlier bid won"
  :excluded_food("hall")   => "hall has excluded this food"
  :short_of_room("hall")   => "hall has too little room left"
  :short_of_points("hall") => "hall has too few points left"
  :bonus_unfunded          => "the day's spending and the fund don't cover the bonus"
}

fn refused_because(refusal: Refusal) -> Text { "{refusal}" }

test refused_because {
  :repeated_request                => "a request of that name has already been accepted"
  :no_bids                         => "it has no bids"
  :unknown_load("rice")            => "rice isn't on offer today"
  :unknown_kitchen("hall")         => "hall isn't in the network"
  :repeated_kitchen("hall")        => "hall has two shares in one bid"
  :not_small("hall")               => "hall serves too many meals to join a joint bid"
  :not_whole_load("rice")          => "the shares of rice don't add up to its weight"
  :broken_crate("rice")            => "the shares of rice aren't whole crates"
  :pays_and_asks("rice")           => "one share pays for rice while another asks for a bonus"
  :bonus_not_offered("rice")       => "it asks for more of a bonus than rice offers"
  :part_with_shares                => "a part bid can't also have shares"
  :no_crates("rice")               => "rice has no crates"
  :crates_out_of_range("rice", 16) => "a part bid for rice needs 1 <= min_crates <= crates <= 16"
}
