// These tests run the real main on a simulated machine.
import server/scenarios {
  CommandResult, check_all_or_nothing, check_concurrent, read_file, run_command, start_command,
  write_file,
}

const network_json: Str = embed "../sample/network.json"
const day_json: Str = embed "../sample/day.json"
const sample_printout: Str = embed "../sample/printout.txt"

fn with_sample(scene: fn()) {
  scenarios.run(
    main,
    autostart: false,
    files: [("network", network_json), ("day", day_json)],
    scene,
  )
}

fn failure(exit_code: u8, message: Str) -> CommandResult {
  CommandResult { exit_code, stderr: "food-auction: {message}\n" }
}

fn dated(date: Str) -> Text {
  day_json.replace(`"reports"`, "\"date\": \"{date}\", \"reports\"")
}

fn saved_network(file: Str) -> Network {
  json.decode_strict<Network>(read_file(file) else panic("it wasn't saved"))
}

fn balances(network: Network) -> List<Int> { network.kitchens.map((_, kitchen) => kitchen.points) }

test "the sample day" with scenarios {
  with_sample(() => {
    expect run_command("network day") == CommandResult { stdout: sample_printout }
  })
}

test "a refused request is reported, and the rest are settled" with scenarios {
  with_sample(() => {
    write_file("day", day_json.replace(`"points": -25`, `"points": -41`))
    result = run_command("network day")
    expect result.exit_code == 0
    expect result.stdout.contains(
      "shelter-haul     it asks for more of a bonus than pickles offers\n"
    )
    expect result.stdout.contains("lentils  temple   300   120      0\n")
  })
}

test "a mistake in the network stops the auction" with scenarios {
  with_sample(() => {
    write_file("network", network_json.replace("excludes", "exclude"))
    expect run_command("network day") == failure(
      1,
      `network: "kitchens.*": line 4: exclude isn't allowed here. Did you mean excludes?`,
    )

    write_file("network", network_json.replace("400", "-400"))
    expect run_command("network day")
      == failure(1, `network: "kitchens.*.points, line 4": can't be negative`)

    write_file("network", network_json.replace("school", "temple"))
    expect run_command("network day") == failure(1, `network: "kitchens.*, line 6": appears twice`)
  })
}

// The sample day with this label on its chicken, which the temple has room for and bids most on.
fn with_temple_bidding_on(label: Str) -> Text {
  day_json
    .replace("meat/chicken", label)
    .replace(`"chilled": 100`, `"frozen": 200`)
    .replace(`"load": "yogurt"`, `"load": "chicken"`)
    .replace(`"points": 30`, `"points": 200`)
}

test "a second spelling of meat can't bring chicken to the temple" with scenarios {
  other = each("Meat", "meat ", "meat/")
  with_sample(() => {
    write_file(
      "network",
      network_json.replace(`"meat/chicken"`, "\"{other}\", \"{other}/chicken\""),
    )
    write_file("day", with_temple_bidding_on("{other}/chicken"))
    expect run_command("network day")
      == failure(1, "the network lists one food as both \"meat\" and \"{other}\"")
  })
}

test "chicken that's listed without its group can't reach the temple" with scenarios {
  (name, network) = each(
    ("chicken", network_json.replace(`"meat/chicken"`, `"meat/chicken", "chicken"`)),
    ("Chicken", network_json.replace(`"rice"`, `"Chicken", "rice"`)),
  )
  with_sample(() => {
    write_file("network", network)
    write_file("day", with_temple_bidding_on(name))
    expect run_command("network day --next tuesday") == failure(
      1,
      "the network lists \"{name}\" with no group, though it also lists \"meat/chicken\"",
    )
    expect read_file("tuesday") is none
  })
}

test "a name may be in two groups, or in its own" with scenarios {
  with_sample(() => {
    write_file(
      "network",
      network_json.replace(`"dairy"`, `"dairy", "soup", "soup/chicken", "chickens", "rice/rice"`),
    )
    expect run_command("network day") == CommandResult { stdout: sample_printout }
  })
}

test "a mistake in the day's loads or reports stops the auction" with scenarios {
  with_sample(() => {
    write_file("day", day_json.replace("meat/chicken", "chicken"))
    expect run_command("network day") == failure(1, `the network's foods don't include "chicken"`)

    write_file("day", day_json.replace(`["meat/chicken"]`, "[]"))
    expect run_command("network day")
      == failure(1, "day: loads.chicken.contains: must name at least one food")

    write_file("day", day_json.replace("seniors", "elders"))
    expect run_command("network day") == failure(1, `there's no report from "seniors"`)
  })
}

test "a crate that doesn't divide its load stops the auction" with scenarios {
  crate_kg = each(30, 0)
  with_sample(() => {
    write_file("day", day_json.replace(`"kg": 400`, "\"kg\": 400, \"crate_kg\": {crate_kg}"))
    expect run_command("network day --next tuesday")
      == failure(1, `the crate_kg of "rice" must be at least 1 and divide its kg`)
    expect read_file("tuesday") is none
  })
}

test "a day's date doesn't change its printout" with scenarios {
  with_sample(() => {
    write_file("day", dated(each("2027-01-11", "2028-02-29")))
    expect run_command("network day") == CommandResult { stdout: sample_printout }
  })
}

test "a date that isn't real, or is written another way, stops the auction" with scenarios {
  date = each("2027-02-29", "2027-1-11", "11/01/2027", "", "2027-01-11 ", "2027-01-11T09:00:00Z")
  with_sample(() => {
    write_file("day", dated(date))
    expect run_command("network day") == failure(1, "day: date: must be a date, such as 2026-01-02")
  })
}

test "of two equal bids, the one written first wins, whatever they're named" with scenarios {
  with_sample(() => {
    write_file("day", day_json.replace(`"points": 180`, `"points": 150`))
    expect run_command("network day").stdout.contains("rice     temple   400   150      0\n")
  })
}

test "the network's limit on small kitchens applies to the day's joint bids" with scenarios {
  with_sample(() => {
    write_file("network", network_json.replace("150", "100"))
    expect run_command("network day") == CommandResult { stdout: sample_printout }

    write_file("network", network_json.replace("150", "99"))
    printed = run_command("network day").stdout
    expect printed.contains("neighbors        school serves too many meals to join a joint bid\n")
    expect printed.contains("Unclaimed load\nchicken\nyogurt\n")
  })
}

test "a request that can't be read is refused, and the rest are settled and saved" with scenarios {
  with_sample(() => {
    write_file("day", day_json.replace(`"kg": 80`, `"kg": 0`))
    printed = run_command("network day --next tuesday").stdout
    expect printed.contains(
      "neighbors        requests.neighbors[0].shares[1].kg: must be at least 1\n"
    )
    expect printed.contains("rice     shelter  400   180      0\n")
    expect read_file("tuesday") is not none
  })
}

test "of two requests with one name, the second is refused" with scenarios {
  with_sample(() => {
    write_file("day", day_json.replace("shelter-rice", "temple-staple"))
    printed = run_command("network day").stdout
    expect printed.contains("temple-staple    a request of that name has already been accepted\n")
    expect printed.contains("rice     temple   400   150      0\n")
  })
}

// Every value in a request, from the whole list down to a share's weight. Its load isn't on offer,
// so it has to be refused whichever of them is replaced.
const stray_request_parts: List<Text> = [
  `[{"load": "cake", "shares": [{"kitchen": "school", "points": 7, "kg": 9}]}]`,
  `{"load": "cake", "shares": [{"kitchen": "school", "points": 7, "kg": 9}]}`,
  `"cake"`,
  `[{"kitchen": "school", "points": 7, "kg": 9}]`,
  `{"kitchen": "school", "points": 7, "kg": 9}`,
  `"school"`,
  "7",
  "9",
]

const odd_values: List<Text> = [
  "null",
  "true",
  "0",
  "-1",
  "2.5",
  "99999999999999999999",
  `""`,
  `"7"`,
  `"\ud800"`,
  "[]",
  "[".repeat(200) + "]".repeat(200),
  `{}`,
  `{"pionts": 7}`,
  `{"load": "cake", "load": "cake"}`,
]

// Checks that the sample day comes out as ever with this request added, apart from its refusal.
fn expect_only_refused(name: Str, request: Str) {
  with_sample(() => {
    write_file(
      "day",
      day_json.replace(`"temple-yogurt"`, "{json.quote(name)}: {request}, \"temple-yogurt\""),
    )
    result = run_command("network day")
    expect result.exit_code == 0

    (before, some(rest)) = result.stdout.cut_text("Refused request") else panic("none was refused")
    (refusals, some(after)) = rest.cut_text("\n\n") else panic("the balances are missing")
    expect before + after == sample_printout
    expect refusals.lines().size == 2
  })
}

test "whatever JSON a request holds, it doesn't affect the others" with scenarios {
  request = stray_request_parts[0].replace(each(stray_request_parts), each(odd_values))
  expect_only_refused("stray", request)
}

test "whatever a refused request is named, it doesn't affect the others" (name: Text)
    with scenarios {
  request = each(stray_request_parts[0], "null")
  expect_only_refused(each(name, "", "temple-staple", "neighbors"), request)
}

test "a wrong option" with scenarios {
  with_sample(() => {
    expect run_command("network day --all") == failure(2, "unknown option --all (see --help)")
  })
}

test "a missing file" with scenarios {
  with_sample(() => {
    expect run_command("network x") == failure(2, `"x": no such file or folder`)
  })
}

// Changes one byte of the day's file, or cuts the file off there.
test "a damaged day is settled or refused, and never crashes" (position: u16, new_byte: u8?)
    with scenarios {
  var damaged = copy day_json.bytes
  at = Int(position) % damaged.size
  if new_byte is some(byte) { damaged[at] = byte } else { damaged.truncate(at) }
  with_sample(() => {
    write_file("day", damaged)
    result = run_command("network day")
    expect result.exit_code == if result.stdout.is_empty() { 1 } else { 0 }
  })
}

test "a reader that goes away ends the tool with 141" with scenarios {
  with_sample(() => {
    process = start_command("network day")
    process.close_output()
    expect process.wait_for_exit(1m) == 141
  })
}

test "the next day starts from the saved balances" with scenarios {
  with_sample(() => {
    expect run_command("network day --next tuesday") == CommandResult { stdout: sample_printout }

    saved = saved_network("tuesday")
    var expected = json.decode_strict<Network>(network_json)
    for (name, points) in [("temple", 450), ("shelter", 524), ("school", 72), ("seniors", 104)] {
      expected.kitchens[name].points = points
    }

    expect saved == expected
    expect run_command("tuesday day").stdout.contains("school has too few points left")
  })
}

test "a day's date is saved, and a later day may skip some" with scenarios {
  with_sample(() => {
    write_file("day", dated("2027-01-11"))
    expect run_command("network day --next tuesday") == CommandResult { stdout: sample_printout }
    expect balances(saved_network("tuesday")) == [450, 524, 72, 104]
    expect saved_network("tuesday").fund == 50
    expect read_file("tuesday")?.contains(`"last_settled": "2027-01-11"`) == true

    // The same two files can still be run again, to reprint the day.
    expect run_command("network day") == CommandResult { stdout: sample_printout }

    write_file("later", dated("2027-02-01"))
    expect run_command("tuesday later --next february").exit_code == 0
    expect balances(saved_network("february")) == [440, 485, 99, 126]
    expect read_file("february")?.contains(`"last_settled": "2027-02-01"`) == true
  })
}

test "a network that has settled no date takes undated days" with scenarios {
  with_sample(() => {
    expect run_command("network day --next tuesday").exit_code == 0
    expect run_command("tuesday day --next wednesday").exit_code == 0
    expect balances(saved_network("wednesday")) == [440, 485, 99, 126]
    expect read_file("wednesday")?.contains("last_settled") == false
  })
}

test "a last_settled that isn't a date stops the auction" with scenarios {
  with_sample(() => {
    write_file("network", network_json.replace(`"fund":`, `"last_settled": "Monday", "fund":`))
    write_file("day", dated("2027-01-11"))
    expect run_command("network day")
      == failure(1, `network: "last_settled": must be a date, such as 2026-01-02`)
  })
}

test "a settled day isn't charged again, and nor is an earlier or an undated one" with scenarios {
  (again, message) = each(
    (
      dated("2027-01-11"),
      "the day's date, 2027-01-11, isn't after the network's last_settled, 2027-01-11",
    ),
    (
      dated("2027-01-10"),
      "the day's date, 2027-01-10, isn't after the network's last_settled, 2027-01-11",
    ),
    (Text(day_json), "the day needs a date, since the network's last_settled is 2027-01-11"),
  )
  with_sample(() => {
    write_file("day", dated("2027-01-11"))
    expect run_command("network day --next tuesday") == CommandResult { stdout: sample_printout }

    write_file("again", again)
    expect run_command("tuesday again --next wednesday") == failure(1, message)
    expect read_file("wednesday") is none
  })
}

// The sample network, with these fields in place of its fund and its target.
fn funded(fields: Str) -> Text {
  network_json.replace("\"fund\": 50,\n  \"fund_target\": 50,", fields)
}

test "a fund with no target isn't given away" with scenarios {
  with_sample(() => {
    write_file("network", funded(`"fund": 500,`))
    expect run_command("network day --next tuesday")
      == failure(1, "network: a fund above 0 needs a fund_target, the points to keep in it")
    expect read_file("tuesday") is none
  })
}

test "a fund is handed out down to its target, and an empty one needs none" with scenarios {
  (fields, expected, fund) = each(
    (`"fund": 500, "fund_target": 500,`, [450, 524, 72, 104], 500),
    (`"fund": 500, "fund_target": 0,`, [650, 734, 122, 144], 0),
    (`"fund": 0,`, [450, 524, 72, 104], 0),
  )
  with_sample(() => {
    write_file("network", funded(fields))
    expect run_command("network day --next tuesday").exit_code == 0
    expect balances(saved_network("tuesday")) == expected
    expect saved_network("tuesday").fund == fund
  })
}

type Amount = Int where 0 <= it <= 1000

// With no meals, the day's spending stays in the fund, so the saved one can be above its target.
test "a fund only shrinks to a target that was written, and what's saved opens again" (
  fund: Amount?,
  target: Amount?,
  has_meals: Bool,
) with scenarios {
  var fields = ""
  if target is some(points) { fields.add("\"fund_target\": {points},") }
  if fund is some(points) { fields.add("\"fund\": {points},") }

  var day = Text(day_json)
  if not has_meals {
    for meals in [400, 420, 100, 80] { day = day.replace("\"meals\": {meals}", `"meals": 0`) }
  }

  opening = fund else 0
  with_sample(() => {
    write_file("network", funded(fields))
    write_file("day", day)
    result = run_command("network day --next tuesday")
    if result.exit_code == 0 {
      expect saved_network("tuesday").fund >= min(opening, target else opening)
      expect run_command("tuesday day").exit_code == 0
    } else {
      expect opening > 0 and target is none
      expect result.exit_code == 1 and result.stdout.is_empty() and read_file("tuesday") is none
    }
  })
}

// Past 2^53, a number that went through a float would lose points. The order of the kitchens
// matters too, since it breaks ties in rounding.
test "a day with no bids saves the very same network, however large the balances" with scenarios {
  var network = json.decode_strict<Network>(network_json)
  network.kitchens["temple"].points = Int.max_value() - 800
  with_sample(() => {
    write_file("network", json.encode(network))
    write_file("day", day_json.cut_text(`"requests"`).0 + `"requests": {}}`)
    expect run_command("network day --next tuesday").exit_code == 0

    saved = saved_network("tuesday")
    expect saved == network and saved.kitchens.keys() == network.kitchens.keys()
  })
}

test "balances are never overwritten" with scenarios {
  with_sample(() => {
    expect run_command("network day --next network") == failure(3, `"network": it already exists`)
    expect read_file("network") == network_json
  })
}

test "of two runs that save to the same file at once, only one does" with scenarios {
  with_sample(() => {
    write_file("other", day_json.replace("180", "10"))
    check_concurrent("network day --next tuesday", "network other --next tuesday")
  })
}

test "whatever fails, the new balances are saved whole or not at all" with scenarios {
  with_sample(() => check_all_or_nothing("network day --next tuesday", reads: ["tuesday day"]))
}
