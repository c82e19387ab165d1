// Saving the next day's network with --next.
import json
import server/scenarios {
  CommandResult, check_all_or_nothing, check_concurrent, read_file, run_command, write_file,
}
import ../main { failure, saved_network, with_sample }
import ../network { Network }
import ./inputs { day_json, network_json, sample_printout, without_requests }

test "the next day starts from the saved balances" with scenarios {
  with_sample(() => {
    expect run_command("network day --next tuesday") == CommandResult { stdout: sample_printout }

    saved = saved_network("tuesday")
    var expected = json.decode_strict<Network>(network_json)
    for (name, points) in [("temple", 450), ("shelter", 524), ("school", 72), ("seniors", 104)] {
      expected.kitchens[name].points = points
    }

    expect saved == expected
    expect run_command("tuesday day").stdout.contains("school has too few points left")
  })
}

// Past 2^53, a number that went through a float would lose points. The order of the kitchens
// matters too, since it breaks ties in rounding.
test "a day with no bids saves the very same network, however large the balances" with scenarios {
  var network = json.decode_strict<Network>(network_json)
  network.kitchens["temple"].points = Int.max_value() - 800
  with_sample(() => {
    write_file("network", json.encode(network))
    write_file("day", without_requests(day_json))
    expect run_command("network day --next tuesday").exit_code == 0

    saved = saved_network("tuesday")
    expect saved == network and saved.kitchens.keys() == network.kitchens.keys()
  })
}

test "balances are never overwritten" with scenarios {
  with_sample(() => {
    expect run_command("network day --next network") == failure(3, `"network": it already exists`)
    expect read_file("network") == network_json
  })
}

test "of two runs that save to the same file at once, only one does" with scenarios {
  with_sample(() => {
    write_file("other", day_json.replace("180", "10"))
    check_concurrent("network day --next tuesday", "network other --next tuesday")
  })
}

test "whatever fails, the new balances are saved whole or not at all" with scenarios {
  with_sample(() => check_all_or_nothing("network day --next tuesday", reads: ["tuesday day"]))
}

test "a last_settled or a crate_kg of null is the same as none" with scenarios {
  with_sample(() => {
    write_file("network", network_json.replace(`"fund":`, `"last_settled": null, "fund":`))
    write_file("day", day_json.replace(`"kg": 400`, `"kg": 400, "crate_kg": null`))
    expect run_command("network day --next tuesday") == CommandResult { stdout: sample_printout }
    expect read_file("tuesday")?.contains("last_settled") == false
  })
}
