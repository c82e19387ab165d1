// How the day's requests are read, and that a refused one doesn't affect the rest.
import server/scenarios { CommandResult, read_file, run_command, write_file }
import ../main { outcome, with_sample }
import ./inputs {
  crates_json, day_json, either, network_json, part_bid, request, sample_printout, whole_bid,
  with_added_request, with_requests,
}

test "a refused request is reported, and the rest are settled" with scenarios {
  with_sample(() => {
    write_file("day", day_json.replace(`"points": -25`, `"points": -41`))
    result = run_command("network day")
    expect result.exit_code == 0
    expect result.stdout.contains(
      "shelter-haul     it asks for more of a bonus than pickles offers\n"
    )
    expect result.stdout.contains("lentils  temple   300   120      0\n")
  })
}

test "of two equal bids, the one written first wins, whatever they're named" with scenarios {
  with_sample(() => {
    write_file("day", day_json.replace(`"points": 180`, `"points": 150`))
    expect run_command("network day").stdout.contains("rice     temple   400   150      0\n")
  })
}

test "the network's limit on small kitchens applies to the day's joint bids" with scenarios {
  with_sample(() => {
    write_file("network", network_json.replace("150", "100"))
    expect run_command("network day") == CommandResult { stdout: sample_printout }

    write_file("network", network_json.replace("150", "99"))
    printed = run_command("network day").stdout
    expect printed.contains("neighbors        school serves too many meals to join a joint bid\n")
    expect printed.contains("Unclaimed load\nchicken\nyogurt\n")
  })
}

test "a request that can't be read is refused, and the rest are settled and saved" with scenarios {
  with_sample(() => {
    write_file("day", day_json.replace(`"kg": 80`, `"kg": 0`))
    printed = run_command("network day --next tuesday").stdout
    expect printed.contains(
      "neighbors        requests.neighbors[0].shares[1].kg: must be at least 1\n"
    )
    expect printed.contains("rice     shelter  400   180      0\n")
    expect read_file("tuesday") is not none
  })
}

test "of two requests with one name, the second is refused" with scenarios {
  with_sample(() => {
    write_file("day", day_json.replace("shelter-rice", "temple-staple"))
    printed = run_command("network day").stdout
    expect printed.contains("temple-staple    a request of that name has already been accepted\n")
    expect printed.contains("rice     temple   400   150      0\n")
  })
}

// Every value in a request, from the whole list down to a share's weight. Its load isn't on offer,
// so it has to be refused whichever of them is replaced.
const stray_request_parts: List<Text> = [
  `[{"load": "cake", "shares": [{"kitchen": "school", "points": 7, "kg": 9}]}]`,
  `{"load": "cake", "shares": [{"kitchen": "school", "points": 7, "kg": 9}]}`,
  `"cake"`,
  `[{"kitchen": "school", "points": 7, "kg": 9}]`,
  `{"kitchen": "school", "points": 7, "kg": 9}`,
  `"school"`,
  "7",
  "9",
]

const odd_values: List<Text> = [
  "null",
  "true",
  "0",
  "-1",
  "2.5",
  "99999999999999999999",
  `""`,
  `"7"`,
  `"\ud800"`,
  "[]",
  "[".repeat(200) + "]".repeat(200),
  `{}`,
  `{"pionts": 7}`,
  `{"load": "cake", "load": "cake"}`,
]

// Checks that the sample day comes out as ever with this request added, apart from its refusal.
fn expect_only_refused(name: Str, written: Str) {
  with_sample(() => {
    write_file("day", with_added_request(name, written))
    result = run_command("network day")
    expect result.exit_code == 0

    (before, some(rest)) = result.stdout.cut_text("Refused request") else panic("none was refused")
    (refusals, some(after)) = rest.cut_text("\n\n") else panic("the balances are missing")
    expect before + after == sample_printout
    expect refusals.lines().size == 2
  })
}

test "whatever JSON a request holds, it doesn't affect the others" with scenarios {
  written = stray_request_parts[0].replace(each(stray_request_parts), each(odd_values))
  expect_only_refused("stray", written)
}

test "whatever a refused request is named, it doesn't affect the others" (name: Text)
    with scenarios {
  written = each(stray_request_parts[0], "null")
  expect_only_refused(each(name, "", "temple-staple", "neighbors"), written)
}

test "a big kitchen that reports 0 meals counts as small" with scenarios {
  shelter = `{"kitchen": "shelter", "points": 10, "kg": 100}`
  school = `{"kitchen": "school", "points": 10, "kg": 100}`
  joint = "\{\"load\": \"chicken\", \"shares\": [{shelter}, {school}]}"
  with_sample(() => {
    printed = outcome([joint], day_json.replace(`"meals": 420`, `"meals": 0`))
    expect printed.contains("Bonus\nchicken shelter 100 10 0\nchicken school 100 10 0\nUnclaimed")
    expect printed.ends_with("Balances [414, 490, 113, 133], fund 50")
  })
}

test "a refusal's words depend on whether the request has a part bid" with scenarios {
  no_shares = `{"load": "rice"}`
  day = with_requests(crates_json, [
    request("a", no_shares),
    request("b", either(no_shares, part_bid("temple", "rice", 1, at: 1))),
    request("", whole_bid("temple", "rice", 1)),
  ])
  with_sample(() => {
    write_file("day", day)
    result = run_command("network day")
    expect result.exit_code == 0
    expect result.stdout.contains("""
      Refused request  Why
      a                requests.a[0].shares: is needed
      b                requests.b[0]: must have either shares, or else kitchen, crates and points_per_crate
                       its name is empty

      """)
  })
}
