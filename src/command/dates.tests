// A day's date, which keeps it from being charged twice.
import server/scenarios { CommandResult, read_file, run_command, write_file }
import ../fixtures { balances }
import ../main { failure, saved_network, with_sample }
import ./inputs { day_json, network_json, sample_printout }

fn dated(date: Str) -> Text {
  day_json.replace(`"reports"`, "\"date\": \"{date}\", \"reports\"")
}

test "a day's date doesn't change its printout" with scenarios {
  with_sample(() => {
    write_file("day", dated(each("2027-01-11", "2028-02-29")))
    expect run_command("network day") == CommandResult { stdout: sample_printout }
  })
}

test "a date that isn't real, or is written another way, stops the auction" with scenarios {
  date = each("2027-02-29", "2027-1-11", "11/01/2027", "", "2027-01-11 ", "2027-01-11T09:00:00Z")
  with_sample(() => {
    write_file("day", dated(date))
    expect run_command("network day") == failure(1, "day: date: must be a date, such as 2026-01-02")
  })
}

test "a day's date is saved, and a later day may skip some" with scenarios {
  with_sample(() => {
    write_file("day", dated("2027-01-11"))
    expect run_command("network day --next tuesday") == CommandResult { stdout: sample_printout }
    expect balances(saved_network("tuesday")) == [450, 524, 72, 104]
    expect saved_network("tuesday").fund == 50
    expect read_file("tuesday")?.contains(`"last_settled": "2027-01-11"`) == true

    // The same two files can still be run again, to reprint the day.
    expect run_command("network day") == CommandResult { stdout: sample_printout }

    write_file("later", dated("2027-02-01"))
    expect run_command("tuesday later --next february").exit_code == 0
    expect balances(saved_network("february")) == [440, 485, 99, 126]
    expect read_file("february")?.contains(`"last_settled": "2027-02-01"`) == true
  })
}

test "a network that has settled no date takes undated days" with scenarios {
  with_sample(() => {
    expect run_command("network day --next tuesday").exit_code == 0
    expect run_command("tuesday day --next wednesday").exit_code == 0
    expect balances(saved_network("wednesday")) == [440, 485, 99, 126]
    expect read_file("wednesday")?.contains("last_settled") == false
  })
}

test "a last_settled that isn't a date stops the auction" with scenarios {
  with_sample(() => {
    write_file("network", network_json.replace(`"fund":`, `"last_settled": "Monday", "fund":`))
    write_file("day", dated("2027-01-11"))
    expect run_command("network day")
      == failure(1, `network: "last_settled": must be a date, such as 2026-01-02`)
  })
}

test "a settled day isn't charged again, and nor is an earlier or an undated one" with scenarios {
  (again, message) = each(
    (
      dated("2027-01-11"),
      "the day's date, 2027-01-11, isn't after the network's last_settled, 2027-01-11",
    ),
    (
      dated("2027-01-10"),
      "the day's date, 2027-01-10, isn't after the network's last_settled, 2027-01-11",
    ),
    (Text(day_json), "the day needs a date, since the network's last_settled is 2027-01-11"),
  )
  with_sample(() => {
    write_file("day", dated("2027-01-11"))
    expect run_command("network day --next tuesday") == CommandResult { stdout: sample_printout }

    write_file("again", again)
    expect run_command("tuesday again --next wednesday") == failure(1, message)
    expect read_file("wednesday") is none
  })
}
