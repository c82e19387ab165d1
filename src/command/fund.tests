// The fund, and when its target is needed and saved.
import json
import time { Date }
import server/scenarios { CommandResult, read_file, run_command, write_file }
import ../fixtures { balances }
import ../main { failure, saved_network, with_sample }
import ../network { Name, Network }
import ./inputs { day_json, funded, network_json, without_requests }

type Amount = Int where 0 <= it <= 1000
type Days = Int where 1 <= it <= 3

fn day_without_meals() -> Text {
  var day = Text(day_json)
  for meals in [400, 420, 100, 80] { day = day.replace("\"meals\": {meals}", `"meals": 0`) }
  day
}

test "a fund with no target isn't given away" with scenarios {
  with_sample(() => {
    write_file("network", funded(`"fund": 500,`))
    expect run_command("network day --next tuesday")
      == failure(1, "network: a fund above 0 needs a fund_target, the points to keep in it")
    expect read_file("tuesday") is none
  })
}

test "a fund is handed out down to its target, and an empty one needs none" with scenarios {
  (fields, expected, fund) = each(
    (`"fund": 500, "fund_target": 500,`, [450, 524, 72, 104], 500),
    (`"fund": 500, "fund_target": 0,`, [650, 734, 122, 144], 0),
    (`"fund": 0,`, [450, 524, 72, 104], 0),
    (`"fund": 0, "fund_target": 0,`, [450, 524, 72, 104], 0),
  )
  with_sample(() => {
    write_file("network", funded(fields))
    expect run_command("network day --next tuesday").exit_code == 0
    expect balances(saved_network("tuesday")) == expected
    expect saved_network("tuesday").fund == fund
  })
}

test "a fund that's added by hand to a saved network isn't given away" with scenarios {
  with_sample(() => {
    write_file("network", funded(""))
    expect run_command("network day --next tuesday").exit_code == 0
    expect balances(saved_network("tuesday")) == [450, 524, 72, 104]
    expect run_command("tuesday day").exit_code == 0

    saved = read_file("tuesday") else panic("it wasn't saved")
    write_file("quiet", without_requests(day_json))
    write_file("edited", saved.replace(`"fund": 0`, `"fund": 500`))
    expect run_command("edited quiet")
      == failure(1, "edited: a fund above 0 needs a fund_target, the points to keep in it")
    expect not saved.contains("fund_target")

    write_file("edited", saved.replace(`"fund": 0`, `"fund": 500, "fund_target": 500`))
    expect run_command("edited quiet --next wednesday").exit_code == 0
    expect balances(saved_network("wednesday")) == [450, 524, 72, 104]
    expect saved_network("wednesday").fund == 500
  })
}

test "points that wait in the fund are saved with a target of 0" with scenarios {
  with_sample(() => {
    write_file("network", funded(""))
    write_file("closed", day_without_meals())
    expect run_command("network closed --next tuesday").exit_code == 0
    expect balances(saved_network("tuesday")) == [280, 345, 30, 70]
    expect read_file("tuesday")?.contains("\"fund\": 425,\n  \"fund_target\": 0,") == true
    expect run_command("tuesday day").exit_code == 0
  })
}

// With no meals, the day's spending stays in the fund, so the saved one can be above its target.
test "a fund only shrinks to a target that was written, and what's saved opens again" (
  fund: Amount?,
  target: Amount?,
  has_meals: Bool,
) with scenarios {
  var fields = ""
  if target is some(points) { fields.add("\"fund_target\": {points},") }
  if fund is some(points) { fields.add("\"fund\": {points},") }

  day = if has_meals { Text(day_json) } else { day_without_meals() }
  opening = fund else 0
  with_sample(() => {
    write_file("network", funded(fields))
    write_file("day", day)
    result = run_command("network day --next tuesday")
    if result.exit_code == 0 {
      expect saved_network("tuesday").fund >= min(opening, target else opening)
      expect run_command("tuesday day").exit_code == 0
    } else {
      expect opening > 0 and target is none
      expect result.exit_code == 1 and result.stdout.is_empty() and read_file("tuesday") is none
    }
  })
}

// The fund starts empty, and points are added by hand to the last file that's saved.
test "however many days pass, a new fund is kept up to a target that was chosen, or is refused" (
  target: Amount?,
  added: Amount,
  days: Days,
) with scenarios {
  with_sample(() => {
    write_file("0", funded(if target is some(points) { "\"fund_target\": {points}," } else { "" }))
    write_file("quiet", without_requests(day_json))
    for day in 0..days {
      expect run_command("{day} quiet --next {day + 1}").exit_code == 0
    }

    saved = read_file("{days}") else panic("it wasn't saved")
    write_file("edited", saved.replace(`"fund": 0`, "\"fund\": {added}"))
    result = run_command("edited quiet --next next")
    chosen = target else 0
    if added > 0 and chosen == 0 {
      expect result.exit_code == 1 and result.stderr.contains("fund_target")
    } else {
      expect saved_network("next").fund == min(added, chosen)
    }
  })
}

test "a saved file is the whole network, less a target of 0 for an empty fund" (name: Name)
    with scenarios {
  var network = json.decode_strict<Network>(network_json)
  network.fund = each(0, 50)
  network.fund_target = each(0, 50)
  network.small_kitchen_meals = each(none, 0)
  network.kitchens = Map.of_pairs([(name, network.kitchens["temple"])])
  reports = "\"reports\": \{{json.quote(name)}: \{\"meals\": 0}}"
  with_sample(() => {
    write_file("network", json.encode(network))
    write_file("day", "\{\"date\": \"2027-01-11\", {reports}, \"loads\": \{}, \"requests\": \{}}")
    expect run_command("network day --next tuesday").exit_code == 0

    next = Network { ..network, last_settled: Date.of(2027, 1, 11) }
    whole = "{json.pretty(json.encode(next))}\n"
    expect read_file("tuesday")
      == whole.replace("\"fund\": 0,\n  \"fund_target\": 0,", `"fund": 0,`)
  })
}

test "a target of null is a mistake, even for an empty fund" with scenarios {
  fund = each(50, 0)
  with_sample(() => {
    write_file("network", funded("\"fund\": {fund}, \"fund_target\": null,"))
    expect run_command("network day --next tuesday")
      == failure(1, `network: "fund_target": is null`)
    expect read_file("tuesday") is none
  })
}

test "a day with no loads prints only the kitchens and the fund" with scenarios {
  (fund, words) = each((1, "1 point"), (1500, "1,500 points"))
  stdout = """
    Kitchen  Opening  Spent  Bonus  Returned  Closing
    temple       400      0      0         0      400
    shelter      500      0      0         0      500
    school       120      0      0         0      120
    seniors      130      0      0         0      130

    The fund holds {words}.

    """
  with_sample(() => {
    write_file("network", funded("\"fund\": {fund}, \"fund_target\": {fund},"))
    write_file("day", day_json.cut_text(`"loads"`).0 + `"loads": {}, "requests": {}}`)
    expect run_command("network day") == CommandResult { stdout }
  })
}
