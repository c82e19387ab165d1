import ./auction { Auction }
import ./samples { sample_day, sample_network, solo }

test "a day is printed as tables" {
  var auction = Auction.open(sample_network(), sample_day())
  auction.submit("dinner", [solo("temple", "stew", 60), solo("temple", "rice", 50)])
  auction.submit("haul", [solo("shelter", "beans", -10)])
  refused = [RefusedRequest { request: "treat", refusal: :unknown_load("cake") }]

  expect printout(auction.settle(), refused) == """
    Pickup  Kitchen   Kg  Paid  Bonus
    rice    temple   100    50      0
    beans   shelter  100     0     10

    Unclaimed load
    milk
    stew

    Lost bid  Load  Why
    dinner    stew  temple has excluded this food

    Refused request  Why
    treat            cake isn't on offer today

    Kitchen  Opening  Spent  Bonus  Returned  Closing
    temple       100     50      0        12       62
    shelter      100      0     10        24      134
    school        30      0      0         4       34

    The fund holds 0 points.

    """
}

test "a name can't add a line to the printout" {
  settled = Auction.open(sample_network(), sample_day()).settle()
  text = printout(settled, [RefusedRequest { request: "a\nb", refusal: :unknown_load("c\nd") }])
  expect text.contains("a\u{FFFD}b") and text.contains("c\u{FFFD}d")
}
