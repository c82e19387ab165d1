// Runs the real main on a simulated machine. The helpers here are shared with src/command/, which
// has a file of tests for each subject. The tests here are of the sample day, and of the mistakes
// that stop the command.
import json
import server/scenarios { CommandResult, read_file, run_command, start_command, write_file }
import ./command/inputs {
  crates_json, day_json, network_json, request, sample_printout, with_requests,
}
import ./fixtures { balances }

pub fn with_sample(scene: fn()) {
  scenarios.run(
    main,
    autostart: false,
    files: [("network", network_json), ("day", day_json)],
    scene,
  )
}

pub fn failure(exit_code: u8, message: Str) -> CommandResult {
  CommandResult { exit_code, stderr: "food-auction: {message}\n" }
}

pub fn saved_network(file: Str) -> Network {
  json.decode_strict<Network>(read_file(file) else panic("it wasn't saved"))
}

// Settles the sample day with crates, with only these requests, which are named r1, r2 and so on.
// The printout's columns are closed up, and its last table is replaced by the saved balances.
pub fn outcome(requests: [Text], day: Str = crates_json) -> Text {
  named = List.filled_by(requests.size, at => request("r{at + 1}", requests[at]))
  write_file("day", with_requests(day, named))
  result = run_command("network day --next tuesday")
  expect result.exit_code == 0

  lines = result.stdout.cut_text("Kitchen  Opening").0.lines().filter(line => not line.is_empty())
  tables = lines.map(line => line.words().list().join(" ")).join("\n")
  saved = saved_network("tuesday")
  "{tables}\nBalances {balances(saved)}, fund {saved.fund}"
}

test "the sample day" with scenarios {
  with_sample(() => {
    expect run_command("network day") == CommandResult { stdout: sample_printout }
  })
}

test "a mistake in the network stops the auction" with scenarios {
  with_sample(() => {
    write_file("network", network_json.replace("excludes", "exclude"))
    expect run_command("network day") == failure(
      1,
      `network: "kitchens.*": line 4: exclude isn't allowed here. Did you mean excludes?`,
    )

    write_file("network", network_json.replace("400", "-400"))
    expect run_command("network day")
      == failure(1, `network: "kitchens.*.points, line 4": can't be negative`)

    write_file("network", network_json.replace("school", "temple"))
    expect run_command("network day") == failure(1, `network: "kitchens.*, line 6": appears twice`)
  })
}

test "a mistake in the day's loads or reports stops the auction" with scenarios {
  with_sample(() => {
    write_file("day", day_json.replace("meat/chicken", "chicken"))
    expect run_command("network day") == failure(1, `the network's foods don't include "chicken"`)

    write_file("day", day_json.replace(`["meat/chicken"]`, "[]"))
    expect run_command("network day")
      == failure(1, "day: loads.chicken.contains: must name at least one food")

    write_file("day", day_json.replace("seniors", "elders"))
    expect run_command("network day") == failure(1, `there's no report from "seniors"`)
  })
}

test "a wrong option" with scenarios {
  with_sample(() => {
    expect run_command("network day --all") == failure(2, "unknown option --all (see --help)")
  })
}

test "a missing file" with scenarios {
  with_sample(() => {
    expect run_command("network x") == failure(2, `"x": no such file or folder`)
  })
}

// Changes one byte of the day's file, or cuts the file off there.
test "a damaged day is settled or refused, and never crashes" (position: u16, new_byte: u8?)
    with scenarios {
  var damaged = copy day_json.bytes
  at = Int(position) % damaged.size
  if new_byte is some(byte) { damaged[at] = byte } else { damaged.truncate(at) }
  with_sample(() => {
    write_file("day", damaged)
    result = run_command("network day")
    expect result.exit_code == if result.stdout.is_empty() { 1 } else { 0 }
  })
}

test "a reader that goes away ends the tool with 141" with scenarios {
  with_sample(() => {
    process = start_command("network day")
    process.close_output()
    expect process.wait_for_exit(1m) == 141
  })
}
