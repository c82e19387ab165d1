// Loads with crates, and part bids.
import server/scenarios { CommandResult, read_file, run_command, write_file }
import ../main { failure, outcome, with_sample }
import ./inputs { crates_json, crates_printout, day_json, either, funded, part_bid, whole_bid }

fn chicken_requests(school_minimum: Int?) -> List<Text> {
  [
    part_bid("school", "chicken", 6, at: 12, min: school_minimum),
    part_bid("seniors", "chicken", 4, at: 12),
    part_bid("shelter", "chicken", 5, at: 20),
    part_bid("temple", "chicken", 2, at: 30),
  ]
}

fn yogurt_or_lentils(min: Int?) -> Text {
  either(part_bid("temple", "yogurt", 15, at: 20, min: min), whole_bid("temple", "lentils", 120))
}

test "the sample day with crates" with scenarios {
  with_sample(() => {
    write_file("day", crates_json)
    expect run_command("network day") == CommandResult { stdout: crates_printout }
  })
}

test "a crate that doesn't divide its load stops the auction" with scenarios {
  crate_kg = each(30, 0)
  with_sample(() => {
    write_file("day", day_json.replace(`"kg": 400`, "\"kg\": 400, \"crate_kg\": {crate_kg}"))
    expect run_command("network day --next tuesday")
      == failure(1, `the crate_kg of "rice" must be at least 1 and divide its kg`)
    expect read_file("tuesday") is none
  })
}

test "crates go to the highest part bids until they run out" with scenarios {
  with_sample(() => {
    expect outcome(chicken_requests(none)) == """
      Pickup Kitchen Kg Paid Bonus Crates
      chicken shelter 100 100 0 5
      chicken school 100 60 0 5
      Unclaimed load
      rice
      lentils
      yogurt
      pickles
      Lost bid Load Why
      r4 chicken temple has excluded this food
      r2 chicken a higher or earlier bid won
      Cut short Load Why Asked Won
      r1 chicken a higher or earlier bid won 6 5
      Balances [464, 467, 76, 143], fund 50
      """
  })
}

test "a part bid that can't have its minimum leaves the crates to the next" with scenarios {
  with_sample(() => {
    expect outcome(chicken_requests(6)) == """
      Pickup Kitchen Kg Paid Bonus Crates
      chicken shelter 100 100 0 5
      chicken seniors 80 48 0 4
      Unclaimed load
      rice
      lentils
      yogurt
      pickles
      Left over Kg Crates
      chicken 20 1
      Lost bid Load Why
      r4 chicken temple has excluded this food
      r1 chicken a higher or earlier bid won
      Balances [459, 462, 135, 94], fund 50
      """
  })
}

test "a whole bid wins a tie with a later part bid" with scenarios {
  with_sample(() => {
    printed = outcome([whole_bid("shelter", "rice", 176), part_bid("temple", "rice", 2, at: 11)])
    expect printed.contains("Crates\nrice shelter 400 176 0 16\nUnclaimed")
    expect printed.contains("Why\nr2 rice a higher or earlier bid won\nBalances")
  })
}

test "a whole bid loses to a part bid that ranks higher" with scenarios {
  with_sample(() => {
    printed = outcome([whole_bid("shelter", "rice", 176), part_bid("temple", "rice", 2, at: 12)])
    expect printed.contains("Crates\nrice temple 50 24 0 2\nUnclaimed")
    expect printed.contains("Left over Kg Crates\nrice 350 14\n")
    expect printed.contains("Why\nr1 rice a higher or earlier bid won\nBalances")
  })
}

test "a whole bid that loses can fall back on a part bid" with scenarios {
  shelter = either(whole_bid("shelter", "rice", 176), part_bid("shelter", "rice", 16, at: 10))
  with_sample(() => {
    expect outcome([shelter, part_bid("temple", "rice", 2, at: 12)]) == """
      Pickup Kitchen Kg Paid Bonus Crates
      rice temple 50 24 0 2
      rice shelter 350 140 0 14
      Unclaimed load
      lentils
      chicken
      yogurt
      pickles
      Lost bid Load Why
      r1 rice a higher or earlier bid won
      Cut short Load Why Asked Won
      r1 rice a higher or earlier bid won 16 14
      Balances [442, 429, 136, 143], fund 50
      """
  })
}

test "a kitchen's separate requests each win part of one load" with scenarios {
  with_sample(() => {
    expect outcome([50, 15, 0].map(price => part_bid("school", "chicken", 6, at: price))) == """
      Pickup Kitchen Kg Paid Bonus Crates
      chicken school 40 100 0 2
      chicken school 20 15 0 1
      chicken school 60 0 0 3
      Unclaimed load
      rice
      lentils
      yogurt
      pickles
      Left over Kg Crates
      chicken 80 4
      Cut short Load Why Asked Won
      r1 chicken school has too few points left 6 2
      r2 chicken school has too few points left 6 1
      r3 chicken school has too little room left 6 3
      Balances [446, 548, 17, 139], fund 50
      """
  })
}

test "a choice that's cut short still rules out the others" with scenarios {
  with_sample(() => {
    printed = outcome([yogurt_or_lentils(none)])
    expect printed.contains("Crates\nyogurt temple 100 200 0 10\nUnclaimed")
    expect printed.contains("Why\nr1 lentils another of its choices won\nCut short")
  })
}

test "a choice that can't have its minimum leaves the turn to the others" with scenarios {
  with_sample(() => {
    printed = outcome([yogurt_or_lentils(11)])
    expect printed.contains(
      "Crates\nlentils temple 300 120 0 -\nUnclaimed load\nrice\nchicken\nyogurt\n"
    )
    expect printed.contains("Why\nr1 yogurt temple has too little room left\nBalances")
  })
}

test "part bids are paid a bonus for as many crates as the fund covers" with scenarios {
  requests = [
    part_bid("temple", "pickles", 10, at: -4),
    part_bid("shelter", "pickles", 3, at: -2),
    part_bid("shelter", "pickles", 1, at: -5),
  ]
  with_sample(() => {
    write_file("network", funded(`"fund": 25, "fund_target": 25,`))
    expect outcome(requests) == """
      Pickup Kitchen Kg Paid Bonus Crates
      pickles shelter 75 0 6 3
      pickles temple 100 0 16 4
      Unclaimed load
      rice
      lentils
      chicken
      yogurt
      Left over Kg Crates
      pickles 75 3
      Cut short Load Why Asked Won
      r1 pickles the day's spending and the fund don't cover the bonus 10 4
      Refused request Why
      r3 it asks for more of a bonus than pickles offers
      Balances [416, 506, 120, 130], fund 3
      """
  })
}

test "a bid that breaks a rule about crates is refused, and the day is still settled"
    with scenarios {
  out_of_range = "a part bid for rice needs 1 <= min_crates <= crates <= 16"
  with_shares = whole_bid("temple", "rice", 5)
    .replace(`"shares"`, `"kitchen": "temple", "crates": 2, "points_per_crate": 1, "shares"`)
  school = `{"kitchen": "school", "points": 1, "kg": 130}`
  seniors = `{"kitchen": "seniors", "points": 1, "kg": 70}`
  (bid, reason) = each(
    (part_bid("temple", "lentils", 1, at: 1), "lentils has no crates"),
    (part_bid("temple", "rice", 17, at: 1), out_of_range),
    (part_bid("temple", "rice", 0, at: 1), out_of_range),
    (part_bid("temple", "rice", 2, at: 1, min: 3), out_of_range),
    (part_bid("temple", "rice", 2, at: 1, min: 0), out_of_range),
    (with_shares, "a part bid can't also have shares"),
    (
      "\{\"load\": \"chicken\", \"shares\": [{school}, {seniors}]}",
      "the shares of chicken aren't whole crates",
    ),
  )
  with_sample(() => {
    printed = outcome([bid, part_bid("shelter", "rice", 1, at: 0)])
    expect printed.contains("Crates\nrice shelter 25 0 0 1\nUnclaimed")
    expect printed.contains("Refused request Why\nr1 {reason}\nBalances")
  })
}

test "a trillion crates aren't counted one at a time" with scenarios {
  trillion = 1_000_000_000_000
  day = crates_json
    .replace(`"kg": 400, "crate_kg": 25`, "\"kg\": {trillion}, \"crate_kg\": 1")
    .replace(`"dry": 600`, "\"dry\": {trillion}")
  requests = [
    part_bid("shelter", "rice", 1, at: 9_000_000_000_000_000_000),
    part_bid("temple", "rice", trillion, at: 0),
    part_bid("shelter", "rice", trillion, at: 1),
  ]
  with_sample(() => {
    expect outcome(requests, day) == """
      Pickup Kitchen Kg Paid Bonus Crates
      rice shelter 500 500 0 500
      rice temple 999999999500 0 0 999999999500
      Unclaimed load
      lentils
      chicken
      yogurt
      pickles
      Lost bid Load Why
      r1 rice shelter has too few points left
      Cut short Load Why Asked Won
      r3 rice shelter has too few points left 1000000000000 500
      r2 rice a higher or earlier bid won 1000000000000 999999999500
      Balances [600, 210, 170, 170], fund 50
      """
  })
}
