// How right-to-left names and long ones are printed.
import json
import server/scenarios { CommandResult, run_command, write_file }
import ../main { saved_network, with_sample }
import ./inputs { day_json, network_json, sample_printout, whole_bid, with_added_request }

const losing_bids = "[{whole_bid("temple", "rice", 1)}]"

test "an Arabic name is printed between left-to-right marks, and saved without them"
    with scenarios {
  name = "مطبخ النور"
  marked = "\u{200E}{name}\u{200E}"
  stdout = """
    Pickup   Kitchen      Kg  Paid  Bonus
    rice     {marked}  400   180      0
    chicken  school      120    90      0
    chicken  seniors      80    60      0
    lentils  temple      300   120      0
    pickles  {marked}  250     0     25

    Unclaimed load
    yogurt

    Lost bid       Load    Why
    temple-staple  rice    a higher or earlier bid won
    temple-yogurt  yogurt  temple has too little room left

    Kitchen     Opening  Spent  Bonus  Returned  Closing
    temple          400    120      0       170      450
    {marked}      500    180     25       179      524
    school          120     90      0        42       72
    seniors         130     60      0        34      104

    The fund holds 50 points.

    """
  with_sample(() => {
    write_file("network", network_json.replace(`"shelter"`, json.quote(name)))
    write_file("day", day_json.replace(`"shelter"`, json.quote(name)))
    expect run_command("network day --next tuesday") == CommandResult { stdout }
    expect saved_network("tuesday").kitchens.keys() == ["temple", name, "school", "seniors"]
  })
}

test "a name that's over 80 columns wide leaves the other rows as they were" with scenarios {
  name = "x".repeat(each(81, 100_000))
  last_row = "temple has too little room left\n"
  stdout =
    sample_printout.replace(last_row, "{last_row}{name}  rice    a higher or earlier bid won\n")
  with_sample(() => {
    write_file("day", with_added_request(name, losing_bids))
    expect run_command("network day") == CommandResult { stdout }
  })
}

test "a name that's 80 columns wide sets its column's width" with scenarios {
  with_sample(() => {
    write_file("day", with_added_request("x".repeat(80), losing_bids))
    expect run_command("network day").stdout.contains("""
      {"Lost bid".pad_end(80)}  Load    Why
      {"temple-staple".pad_end(80)}  rice    a higher or earlier bid won
      {"temple-yogurt".pad_end(80)}  yogurt  temple has too little room left
      {"x".repeat(80)}  rice    a higher or earlier bid won
      """)
  })
}
