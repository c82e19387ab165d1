// A food's name can't be used to get past an exclusion.
import json
import server/scenarios { CommandResult, read_file, run_command, write_file }
import ../fixtures { two_spellings }
import ../main { failure, saved_network, with_sample }
import ./inputs { day_json, network_json, sample_printout }

// The sample day with this label on its chicken, which the temple has room for and bids most on.
fn with_temple_bidding_on(label: Str) -> Text {
  day_json
    .replace("meat/chicken", label)
    .replace(`"chilled": 100`, `"frozen": 200`)
    .replace(`"load": "yogurt"`, `"load": "chicken"`)
    .replace(`"points": 30`, `"points": 200`)
}

// The sample network, with these foods listed after its own.
fn also_listing(foods: [Text]) -> Text {
  listed = foods.map(food => json.quote(food)).join(", ")
  network_json.replace(`"meat/chicken"`, "\"meat/chicken\", {listed}")
}

test "a second spelling of meat can't bring chicken to the temple" with scenarios {
  other = each("Meat", "meat ", "meat/")
  with_sample(() => {
    write_file(
      "network",
      network_json.replace(`"meat/chicken"`, "\"{other}\", \"{other}/chicken\""),
    )
    write_file("day", with_temple_bidding_on("{other}/chicken"))
    expect run_command("network day")
      == failure(1, "the network lists one food as both \"meat\" and \"{other}\"")
  })
}

test "chicken that's listed without its group can't reach the temple" with scenarios {
  (name, network) = each(
    ("chicken", network_json.replace(`"meat/chicken"`, `"meat/chicken", "chicken"`)),
    ("Chicken", network_json.replace(`"rice"`, `"Chicken", "rice"`)),
  )
  with_sample(() => {
    write_file("network", network)
    write_file("day", with_temple_bidding_on(name))
    expect run_command("network day --next tuesday") == failure(
      1,
      "the network lists \"{name}\" with no group, though it also lists \"meat/chicken\"",
    )
    expect read_file("tuesday") is none
  })
}

test "a food that's listed under two spellings stops the day, and both are named" with scenarios {
  (first, second) = each(two_spellings)
  with_sample(() => {
    write_file("network", also_listing([first, second]))
    expect run_command("network day --next tuesday")
      == failure(1, "the network lists one food as both \"{first}\" and \"{second}\"")
    expect read_file("tuesday") is none
  })
}

test "a Turkish capital doesn't hide that a food is listed without its group" with scenarios {
  with_sample(() => {
    write_file("network", also_listing(["İşkembe", "meat/işkembe"]))
    expect run_command("network day --next tuesday") == failure(
      1,
      `the network lists "İşkembe" with no group, though it also lists "meat/işkembe"`,
    )
    expect read_file("tuesday") is none
  })
}

test "foods that only look alike may be listed, and are saved as written" with scenarios {
  foods: List<Text> = ["İçki", "χοιρινό", "pâte", "pâté", "sac", "saç", "red meat", "redmeat"]
  with_sample(() => {
    write_file("network", also_listing(foods))
    expect run_command("network day --next tuesday") == CommandResult { stdout: sample_printout }
    expect saved_network("tuesday").foods == saved_network("network").foods
  })
}

test "a name may be in two groups, or in its own" with scenarios {
  with_sample(() => {
    write_file(
      "network",
      network_json.replace(`"dairy"`, `"dairy", "soup", "soup/chicken", "chickens", "rice/rice"`),
    )
    expect run_command("network day") == CommandResult { stdout: sample_printout }
  })
}

test "a diaeresis is an accent, and an iota subscript is an iota" with scenarios {
  (first, second): (Text, Text) = each(("τσάι", "ΤΣΑΪ"), ("ᾳ", "ΑΙ"))
  with_sample(() => {
    write_file("network", also_listing([first, second]))
    expect run_command("network day")
      == failure(1, "the network lists one food as both \"{first}\" and \"{second}\"")
  })
}

test "an iota subscript or a curly apostrophe makes another food" with scenarios {
  (first, second): (Text, Text) = each(("ᾳ", "α"), ("goat's milk", "goat’s milk"))
  with_sample(() => {
    write_file("network", also_listing([first, second]))
    expect run_command("network day") == CommandResult { stdout: sample_printout }
  })
}
