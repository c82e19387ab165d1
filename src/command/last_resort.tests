// What the kitchen of last resort is handed, and what's withheld from it.
import json
import server/scenarios { CommandResult, read_file, run_command, write_file }
import ../fixtures { balances }
import ../main { failure, outcome, saved_network, with_sample }
import ../network { Network }
import ./inputs {
  crates_json, day_json, either, network_json, part_bid, request, sample_printout, whole_bid,
  with_requests, without_requests,
}

fn with_last_resort(day: Str, written: Str = `"shelter"`) -> Text {
  day.replace(`"reports"`, "\"last_resort\": {written}, \"reports\"")
}

// The day with enough room of each kind at the shelter for every load.
fn with_ample_shelter(day: Str) -> Text {
  day.replace(`"dry": 700, "frozen": 100`, `"dry": 2000, "chilled": 2000, "frozen": 2000`)
}

test "leftover crates go to the last resort" with scenarios {
  with_sample(() => {
    write_file("day", with_last_resort(with_ample_shelter(crates_json)))
    stdout = """
      Pickup   Kitchen   Kg  Paid  Bonus  Crates
      rice     shelter  400   180      0      16
      chicken  school   120    90      0       6
      chicken  seniors   80    60      0       4
      lentils  temple   300   120      0       -
      yogurt   temple   100    20      0      10
      pickles  shelter  250     0     25      10

      Last resort  Kitchen  Kg  Crates
      yogurt       shelter  50       5

      Lost bid       Load  Why
      temple-staple  rice  a higher or earlier bid won

      Cut short      Load    Why                              Asked  Won
      temple-yogurt  yogurt  temple has too little room left     15   10

      Kitchen  Opening  Spent  Bonus  Returned  Closing
      temple       400    140      0       178      438
      shelter      500    180     25       187      532
      school       120     90      0        44       74
      seniors      130     60      0        36      106

      The fund holds 50 points.

      """
    expect run_command("network day") == CommandResult { stdout }
  })
}

test "an unclaimed load goes to the last resort, and the bid for it is still lost" with scenarios {
  with_sample(() => {
    write_file("day", with_last_resort(with_ample_shelter(day_json)))
    stdout = sample_printout.replace(
      "Unclaimed load\nyogurt\n",
      "Last resort  Kitchen   Kg\nyogurt       shelter  150\n",
    )
    expect run_command("network day --next tuesday") == CommandResult { stdout }
    expect stdout.contains("temple-yogurt  yogurt  temple has too little room left\n")
    expect balances(saved_network("tuesday")) == [450, 524, 72, 104]
  })
}

test "with no requests, the last resort gets everything for nothing" with scenarios {
  with_sample(() => {
    write_file("day", without_requests(with_last_resort(with_ample_shelter(crates_json))))
    expect run_command("network day --next tuesday").stdout.starts_with("""
      Last resort  Kitchen   Kg  Crates
      rice         shelter  400      16
      lentils      shelter  300       -
      chicken      shelter  200      10
      yogurt       shelter  150      15
      pickles      shelter  250      10

      Kitchen  Opening
      """)
    expect saved_network("tuesday") == json.decode_strict<Network>(network_json)
  })
}

test "a bid for a bonus goes before the last resort" with scenarios {
  day = with_last_resort(with_ample_shelter(crates_json))
  with_sample(() => {
    expect outcome([part_bid("temple", "pickles", 4, at: -4)], day) == """
      Pickup Kitchen Kg Paid Bonus Crates
      pickles temple 100 0 16 4
      Last resort Kitchen Kg Crates
      rice shelter 400 16
      lentils shelter 300 -
      chicken shelter 200 10
      yogurt shelter 150 15
      pickles shelter 150 6
      Balances [416, 500, 120, 130], fund 34
      """
  })
}

test "the last resort may bid, and pays only for what it wins" with scenarios {
  day = with_last_resort(with_ample_shelter(crates_json))
  with_sample(() => {
    expect outcome([part_bid("shelter", "rice", 4, at: 12)], day) == """
      Pickup Kitchen Kg Paid Bonus Crates
      rice shelter 100 48 0 4
      Last resort Kitchen Kg Crates
      rice shelter 300 12
      lentils shelter 300 -
      chicken shelter 200 10
      yogurt shelter 150 15
      pickles shelter 250 10
      Balances [419, 472, 125, 134], fund 50
      """
  })
}

test "if the bids win everything, a last resort leaves no trace" with scenarios {
  day = with_ample_shelter(crates_json).replace(`"chilled": 100`, `"chilled": 150`)
  with_sample(() => {
    write_file("day", day)
    plain = run_command("network day --next plain")
    write_file("day", with_last_resort(day, each(`"shelter"`, "null")))
    expect run_command("network day --next named") == plain
    expect read_file("named") == read_file("plain")
    expect balances(saved_network("named")) == [432, 536, 76, 106]
  })
}

test "a last resort that isn't in the network stops the auction" with scenarios {
  with_sample(() => {
    write_file("day", with_last_resort(with_ample_shelter(crates_json), `"depot"`))
    expect run_command("network day --next tuesday")
      == failure(1, `the last_resort, "depot", isn't in the network`)
    expect read_file("tuesday") is none
  })
}

test "the temple as last resort gets no chicken, and no more than it can store" with scenarios {
  day = with_last_resort(with_ample_shelter(crates_json), `"temple"`)
    .replace(`"chilled": 100`, `"chilled": 100, "frozen": 200`)
  with_sample(() => {
    expect outcome([], day) == """
      Last resort Kitchen Kg Crates
      rice temple 400 16
      yogurt temple 100 10
      pickles temple 200 8
      Unclaimed load
      lentils
      chicken
      Left over Kg Crates
      yogurt 50 5
      pickles 50 2
      Balances [400, 500, 120, 130], fund 50
      """
  })
}

test "the last resort isn't handed the rice that its one crate kept from the temple"
    with scenarios {
  temple = request("temple-rice", whole_bid("temple", "rice", 150))
  shelter = request("shelter-rice", part_bid("shelter", "rice", 1, at: 10))
  day = with_requests(with_last_resort(crates_json), [temple, shelter])
  with_sample(() => {
    write_file("day", day)
    expect run_command("network day --next tuesday").stdout.starts_with("""
      Pickup  Kitchen  Kg  Paid  Bonus  Crates
      rice    shelter  25    10      0       1

      Last resort  Kitchen   Kg  Crates
      lentils      shelter  300       -
      chicken      shelter  100       5
      pickles      shelter  250      10

      Unclaimed load
      yogurt

      Left over   Kg  Crates
      rice       375      15
      chicken    100       5

      Lost bid     Load  Why
      temple-rice  rice  a higher or earlier bid won

      """)
    expect balances(saved_network("tuesday")) == [404, 494, 121, 131]
  })
}

test "the last resort is handed the rest of the rice if its crate kept it from nobody"
    with scenarios {
  one_crate = part_bid("shelter", "rice", 1, at: 10)
  (requests, crates): (List<Text>, Int) = each(
    ([one_crate], 15),
    ([whole_bid("shelter", "rice", 150), one_crate], 15),
    ([whole_bid("temple", "rice", 401), one_crate], 15),
    ([whole_bid("shelter", "rice", 150), part_bid("temple", "rice", 1, at: 10)], 15),
    ([whole_bid("temple", "rice", 200), one_crate, part_bid("temple", "rice", 1, at: 20)], 14),
  )
  with_sample(() => {
    printed = outcome(requests, with_last_resort(crates_json))
    expect printed.contains("Last resort Kitchen Kg Crates\nrice shelter {crates * 25} {crates}\n")
  })
}

test "the rice is withheld even if the request that lost it wins another choice" with scenarios {
  temple = either(whole_bid("temple", "rice", 150), whole_bid("temple", "lentils", 120))
  requests = [part_bid("shelter", "rice", 1, at: 10), temple]
  with_sample(() => {
    expect outcome(requests, with_last_resort(crates_json)) == """
      Pickup Kitchen Kg Paid Bonus Crates
      rice shelter 25 10 0 1
      lentils temple 300 120 0 -
      Last resort Kitchen Kg Crates
      chicken shelter 100 5
      pickles shelter 250 10
      Unclaimed load
      yogurt
      Left over Kg Crates
      rice 375 15
      chicken 100 5
      Lost bid Load Why
      r2 rice a higher or earlier bid won
      Balances [332, 545, 133, 140], fund 50
      """
  })
}

test "a bid that's only cut short doesn't withhold the rice" with scenarios {
  day = with_last_resort(crates_json).replace(`"dry": 600`, `"dry": 100`)
  requests = [part_bid("shelter", "rice", 1, at: 10), part_bid("temple", "rice", 16, at: 9)]
  with_sample(() => {
    expect outcome(requests, day) == """
      Pickup Kitchen Kg Paid Bonus Crates
      rice shelter 25 10 0 1
      rice temple 100 36 0 4
      Last resort Kitchen Kg Crates
      rice shelter 275 11
      lentils shelter 300 -
      chicken shelter 100 5
      pickles shelter 100 4
      Unclaimed load
      yogurt
      Left over Kg Crates
      chicken 100 5
      pickles 150 6
      Cut short Load Why Asked Won
      r2 rice temple has too little room left 16 4
      Balances [382, 509, 125, 134], fund 50
      """
  })
}

test "another kitchen's losing bid of 0 leaves the rest of the rice behind" with scenarios {
  requests = [part_bid("shelter", "rice", 1, at: 10), whole_bid("temple", "rice", 0)]
  with_sample(() => {
    printed = outcome(requests, with_last_resort(crates_json))
    expect printed.contains("Left over Kg Crates\nrice 375 15\n")
  })
}

test "the last resort is handed the choice that its own request lost" with scenarios {
  shelter = either(whole_bid("shelter", "rice", 20), whole_bid("shelter", "lentils", 10))
  with_sample(() => {
    expect outcome([shelter], with_last_resort(day_json)) == """
      Pickup Kitchen Kg Paid Bonus
      rice shelter 400 20 0
      Last resort Kitchen Kg
      lentils shelter 300
      Unclaimed load
      chicken
      yogurt
      pickles
      Lost bid Load Why
      r1 lentils another of its choices won
      Balances [408, 488, 122, 132], fund 50
      """
  })
}
