// Runs the real main on a simulated machine. The helpers here are shared with src/command/, which
// has a file of tests for each subject. The tests here are of the sample day, and of the mistakes
// that stop the command.
import server/scenarios { CommandResult, read_file, run_command, start_command, write_file }
import ./command/inputs {
  crates_json, day_json, network_json, part_bid, request, sample_printout, whole_bid,
  with_added_request, with_requests, without_requests,
}
import ./fixtures { balances }

pub fn with_sample(scene: fn()) {
  scenarios.run(
    main,
    autostart: false,
    files: [("network", network_json), ("day", day_json)],
    scene,
  )
}

pub fn failure(exit_code: u8, message: Str) -> CommandResult {
  CommandResult { exit_code, stderr: "food-auction: {message}\n" }
}

// Settles the sample day with crates, with only these requests, which are named r1, r2 and so on.
// The printout's columns are closed up, and its last table is replaced by the saved balances.
pub fn outcome(requests: [Text], day: Str = crates_json) -> Text {
  named = List.filled_by(requests.size, at => request("r{at + 1}", requests[at]))
  write_file("day", with_requests(day, named))
  result = run_command("network day --next tuesday")
  expect result.exit_code == 0

  lines = result.stdout.cut_text("Kitchen  Opening").0.lines().filter(line => not line.is_empty())
  tables = lines.map(line => line.words().list().join(" ")).join("\n")
  saved = saved_network("tuesday")
  "{tables}\nBalances {balances(saved)}, fund {saved.fund}"
}

pub fn saved_network(file: Str) -> Network {
  json.decode_strict<Network>(read_file(file) else panic("it wasn't saved"))
}

test "the sample day" with scenarios {
  with_sample(() => {
    expect run_command("network day") == CommandResult { stdout: sample_printout }
  })
}

test "a mistake in the network stops the auction" with scenarios {
  with_sample(() => {
    write_file("network", network_json.replace("excludes", "exclude"))
    expect run_command("network day") == failure(
      1,
      `network: "kitchens.*": line 4: exclude isn't allowed here. Did you mean excludes?`,
    )

    write_file("network", network_json.replace("400", "-400"))
    expect run_command("network day")
      == failure(1, `network: "kitchens.*.points, line 4": can't be negative`)

    write_file("network", network_json.replace("school", "temple"))
    expect run_command("network day") == failure(1, `network: "kitchens.*, line 6": appears twice`)
  })
}

test "a mistake in the day's loads or reports stops the auction" with scenarios {
  with_sample(() => {
    write_file("day", day_json.replace("meat/chicken", "chicken"))
    expect run_command("network day") == failure(1, `the network's foods don't include "chicken"`)

    write_file("day", day_json.replace(`["meat/chicken"]`, "[]"))
    expect run_command("network day")
      == failure(1, "day: loads.chicken.contains: must name at least one food")

    write_file("day", day_json.replace("seniors", "elders"))
    expect run_command("network day") == failure(1, `there's no report from "seniors"`)
  })
}

test "a wrong option" with scenarios {
  with_sample(() => {
    expect run_command("network day --all") == failure(2, "unknown option --all (see --help)")
  })
}

test "a missing file" with scenarios {
  with_sample(() => {
    expect run_command("network x") == failure(2, `"x": no such file or folder`)
  })
}

// Changes one byte of the day's file, or cuts the file off there.
test "a damaged day is settled or refused, and never crashes" (position: u16, new_byte: u8?)
    with scenarios {
  var damaged = copy day_json.bytes
  at = Int(position) % damaged.size
  if new_byte is some(byte) { damaged[at] = byte } else { damaged.truncate(at) }
  with_sample(() => {
    write_file("day", damaged)
    result = run_command("network day")
    expect result.exit_code == if result.stdout.is_empty() { 1 } else { 0 }
  })
}

test "a reader that goes away ends the tool with 141" with scenarios {
  with_sample(() => {
    process = start_command("network day")
    process.close_output()
    expect process.wait_for_exit(1m) == 141
  })
}

fn with_last_resort(day: Str, written: Str = `"shelter"`) -> Text {
  day.replace(`"reports"`, "\"last_resort\": {written}, \"reports\"")
}

// The day with enough room of each kind at the shelter for every load.
fn with_ample_shelter(day: Str) -> Text {
  day.replace(`"dry": 700, "frozen": 100`, `"dry": 2000, "chilled": 2000, "frozen": 2000`)
}

test "leftover crates go to the last resort" with scenarios {
  with_sample(() => {
    write_file("day", with_last_resort(with_ample_shelter(crates_json)))
    stdout = """
      Pickup   Kitchen   Kg  Paid  Bonus  Crates
      rice     shelter  400   180      0      16
      chicken  school   120    90      0       6
      chicken  seniors   80    60      0       4
      lentils  temple   300   120      0       -
      yogurt   temple   100    20      0      10
      pickles  shelter  250     0     25      10

      Last resort  Kitchen  Kg  Crates
      yogurt       shelter  50       5

      Lost bid       Load  Why
      temple-staple  rice  a higher or earlier bid won

      Cut short      Load    Why                              Asked  Won
      temple-yogurt  yogurt  temple has too little room left     15   10

      Kitchen  Opening  Spent  Bonus  Returned  Closing
      temple       400    140      0       178      438
      shelter      500    180     25       187      532
      school       120     90      0        44       74
      seniors      130     60      0        36      106

      The fund holds 50 points.

      """
    expect run_command("network day") == CommandResult { stdout }
  })
}

test "an unclaimed load goes to the last resort, and the bid for it is still lost" with scenarios {
  with_sample(() => {
    write_file("day", with_last_resort(with_ample_shelter(day_json)))
    stdout = sample_printout.replace(
      "Unclaimed load\nyogurt\n",
      "Last resort  Kitchen   Kg\nyogurt       shelter  150\n",
    )
    expect run_command("network day --next tuesday") == CommandResult { stdout }
    expect stdout.contains("temple-yogurt  yogurt  temple has too little room left\n")
    expect balances(saved_network("tuesday")) == [450, 524, 72, 104]
  })
}

test "with no requests, the last resort gets everything for nothing" with scenarios {
  with_sample(() => {
    write_file("day", without_requests(with_last_resort(with_ample_shelter(crates_json))))
    expect run_command("network day --next tuesday").stdout.starts_with("""
      Last resort  Kitchen   Kg  Crates
      rice         shelter  400      16
      lentils      shelter  300       -
      chicken      shelter  200      10
      yogurt       shelter  150      15
      pickles      shelter  250      10

      Kitchen  Opening
      """)
    expect saved_network("tuesday") == json.decode_strict<Network>(network_json)
  })
}

test "a bid for a bonus goes before the last resort" with scenarios {
  day = with_last_resort(with_ample_shelter(crates_json))
  with_sample(() => {
    expect outcome([part_bid("temple", "pickles", 4, at: -4)], day) == """
      Pickup Kitchen Kg Paid Bonus Crates
      pickles temple 100 0 16 4
      Last resort Kitchen Kg Crates
      rice shelter 400 16
      lentils shelter 300 -
      chicken shelter 200 10
      yogurt shelter 150 15
      pickles shelter 150 6
      Balances [416, 500, 120, 130], fund 34
      """
  })
}

test "the last resort may bid, and pays only for what it wins" with scenarios {
  day = with_last_resort(with_ample_shelter(crates_json))
  with_sample(() => {
    expect outcome([part_bid("shelter", "rice", 4, at: 12)], day) == """
      Pickup Kitchen Kg Paid Bonus Crates
      rice shelter 100 48 0 4
      Last resort Kitchen Kg Crates
      rice shelter 300 12
      lentils shelter 300 -
      chicken shelter 200 10
      yogurt shelter 150 15
      pickles shelter 250 10
      Balances [419, 472, 125, 134], fund 50
      """
  })
}

test "if the bids win everything, a last resort leaves no trace" with scenarios {
  day = with_ample_shelter(crates_json).replace(`"chilled": 100`, `"chilled": 150`)
  with_sample(() => {
    write_file("day", day)
    plain = run_command("network day --next plain")
    write_file("day", with_last_resort(day, each(`"shelter"`, "null")))
    expect run_command("network day --next named") == plain
    expect read_file("named") == read_file("plain")
    expect balances(saved_network("named")) == [432, 536, 76, 106]
  })
}

test "a last resort that isn't in the network stops the auction" with scenarios {
  with_sample(() => {
    write_file("day", with_last_resort(with_ample_shelter(crates_json), `"depot"`))
    expect run_command("network day --next tuesday")
      == failure(1, `the last_resort, "depot", isn't in the network`)
    expect read_file("tuesday") is none
  })
}

test "the temple as last resort gets no chicken, and no more than it can store" with scenarios {
  day = with_last_resort(with_ample_shelter(crates_json), `"temple"`)
    .replace(`"chilled": 100`, `"chilled": 100, "frozen": 200`)
  with_sample(() => {
    expect outcome([], day) == """
      Last resort Kitchen Kg Crates
      rice temple 400 16
      yogurt temple 100 10
      pickles temple 200 8
      Unclaimed load
      lentils
      chicken
      Left over Kg Crates
      yogurt 50 5
      pickles 50 2
      Balances [400, 500, 120, 130], fund 50
      """
  })
}

test "the last resort isn't handed the rice that its one crate kept from the temple"
    with scenarios {
  temple = request("temple-rice", whole_bid("temple", "rice", 150))
  shelter = request("shelter-rice", part_bid("shelter", "rice", 1, at: 10))
  day = with_requests(with_last_resort(crates_json), [temple, shelter])
  with_sample(() => {
    write_file("day", day)
    expect run_command("network day --next tuesday").stdout.starts_with("""
      Pickup  Kitchen  Kg  Paid  Bonus  Crates
      rice    shelter  25    10      0       1

      Last resort  Kitchen   Kg  Crates
      lentils      shelter  300       -
      chicken      shelter  100       5
      pickles      shelter  250      10

      Unclaimed load
      yogurt

      Left over   Kg  Crates
      rice       375      15
      chicken    100       5

      Lost bid     Load  Why
      temple-rice  rice  a higher or earlier bid won

      """)
    expect balances(saved_network("tuesday")) == [404, 494, 121, 131]
  })
}

test "the last resort is handed the rest of the rice if its crate kept it from nobody"
    with scenarios {
  one_crate = part_bid("shelter", "rice", 1, at: 10)
  (requests, crates): (List<Text>, Int) = each(
    ([one_crate], 15),
    ([whole_bid("shelter", "rice", 150), one_crate], 15),
    ([whole_bid("temple", "rice", 401), one_crate], 15),
    ([whole_bid("shelter", "rice", 150), part_bid("temple", "rice", 1, at: 10)], 15),
    ([whole_bid("temple", "rice", 200), one_crate, part_bid("temple", "rice", 1, at: 20)], 14),
  )
  with_sample(() => {
    printed = outcome(requests, with_last_resort(crates_json))
    expect printed.contains("Last resort Kitchen Kg Crates\nrice shelter {crates * 25} {crates}\n")
  })
}

test "an Arabic name is printed between left-to-right marks, and saved without them"
    with scenarios {
  name = "مطبخ النور"
  marked = "\u{200E}{name}\u{200E}"
  stdout = """
    Pickup   Kitchen      Kg  Paid  Bonus
    rice     {marked}  400   180      0
    chicken  school      120    90      0
    chicken  seniors      80    60      0
    lentils  temple      300   120      0
    pickles  {marked}  250     0     25

    Unclaimed load
    yogurt

    Lost bid       Load    Why
    temple-staple  rice    a higher or earlier bid won
    temple-yogurt  yogurt  temple has too little room left

    Kitchen     Opening  Spent  Bonus  Returned  Closing
    temple          400    120      0       170      450
    {marked}      500    180     25       179      524
    school          120     90      0        42       72
    seniors         130     60      0        34      104

    The fund holds 50 points.

    """
  with_sample(() => {
    write_file("network", network_json.replace(`"shelter"`, json.quote(name)))
    write_file("day", day_json.replace(`"shelter"`, json.quote(name)))
    expect run_command("network day --next tuesday") == CommandResult { stdout }
    expect saved_network("tuesday").kitchens.keys() == ["temple", name, "school", "seniors"]
  })
}

const losing_bids = "[{whole_bid("temple", "rice", 1)}]"

test "a name that's over 80 columns wide leaves the other rows as they were" with scenarios {
  name = "x".repeat(each(81, 100_000))
  last_row = "temple has too little room left\n"
  stdout =
    sample_printout.replace(last_row, "{last_row}{name}  rice    a higher or earlier bid won\n")
  with_sample(() => {
    write_file("day", with_added_request(name, losing_bids))
    expect run_command("network day") == CommandResult { stdout }
  })
}

test "a name that's 80 columns wide sets its column's width" with scenarios {
  with_sample(() => {
    write_file("day", with_added_request("x".repeat(80), losing_bids))
    expect run_command("network day").stdout.contains("""
      {"Lost bid".pad_end(80)}  Load    Why
      {"temple-staple".pad_end(80)}  rice    a higher or earlier bid won
      {"temple-yogurt".pad_end(80)}  yogurt  temple has too little room left
      {"x".repeat(80)}  rice    a higher or earlier bid won
      """)
  })
}
