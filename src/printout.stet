// Writes a settled day as plain-text tables.
import ./bids { Pickup }
import ./last_resort { Handover }
import ./ledger { LostBid, ShortBid }
import ./network { Name }
import ./settlement { Leftover, Settlement, Statement }
import ./tables

pub data RefusedRequest { request: Text, reason: Text }

pub fn printout(settled: Settlement, refused: [RefusedRequest]) -> Text {
  sections = [
    pickups_section(settled),
    handovers_section(settled),
    section(["Unclaimed load"], settled.unclaimed_loads.map(unclaimed_row), text_columns: 1),
    section(["Left over", "Kg", "Crates"], settled.leftovers.map(leftover_row), text_columns: 1),
    section(["Lost bid", "Load", "Why"], settled.lost_bids.map(lost_row), text_columns: 3),
    section(
      ["Cut short", "Load", "Why", "Asked", "Won"],
      settled.cut_short.map(short_row),
      text_columns: 3,
    ),
    section(["Refused request", "Why"], refused.map(refused_row), text_columns: 2),
    section(
      ["Kitchen", "Opening", "Spent", "Bonus", "Returned", "Closing"],
      settled.statements.map(statement_row),
      text_columns: 1,
    ),
    "The fund holds {settled.next.fund.with_noun("point")}.\n",
  ]

  sections.filter(text => not text.is_empty()).join("\n")
}

// The columns after the first `text_columns` hold numbers. A table with no rows is left out.
fn section(take headings: List<Text>, take rows: List<List<Text>>, text_columns: Int) -> Text {
  if rows.is_empty() { return "" }

  rows.insert(0, headings)
  tables.lay_out(rows, text_columns)
}

fn pickups_section(settled: Settlement) -> Text {
  var headings: List<Text> = ["Pickup", "Kitchen", "Kg", "Paid", "Bonus"]
  if settled.has_crates { headings.push("Crates") }

  rows = settled.pickups.map(pickup => pickup_row(pickup, settled.has_crates))
  section(headings, rows, text_columns: 2)
}

fn pickup_row(pickup: Pickup, shows_crates: Bool) -> List<Text> {
  points = if pickup.points >= 0 {
    ["{pickup.points}", "0"]
  } else {
    ["0", "{-i128(pickup.points)}"]
  }

  var row: List<Text> = [pickup.load, pickup.kitchen, "{pickup.kg}"] + points
  if shows_crates { row.push(crates_cell(pickup.crates)) }
  row
}

fn handovers_section(settled: Settlement) -> Text {
  var headings: List<Text> = ["Last resort", "Kitchen", "Kg"]
  if settled.has_crates { headings.push("Crates") }

  rows = settled.handovers.map(handover => handover_row(handover, settled.has_crates))
  section(headings, rows, text_columns: 2)
}

fn handover_row(handover: Handover, shows_crates: Bool) -> List<Text> {
  var row: List<Text> = [handover.load, handover.kitchen, "{handover.kg}"]
  if shows_crates { row.push(crates_cell(handover.crates)) }
  row
}

fn crates_cell(crates: Int?) -> Text {
  if crates is some(count) { "{count}" } else { "-" }
}

fn unclaimed_row(load: Name) -> List<Text> { [load] }

fn leftover_row(leftover: Leftover) -> List<Text> {
  [leftover.load] + numbers([leftover.kg, leftover.crates])
}

fn lost_row(lost: LostBid) -> List<Text> { [lost.request, lost.load, "{lost.obstacle}"] }

fn short_row(short: ShortBid) -> List<Text> {
  [short.request, short.load, "{short.obstacle}"] + numbers([short.asked, short.won])
}

fn refused_row(refused: RefusedRequest) -> List<Text> { [refused.request, refused.reason] }

fn statement_row(statement: Statement) -> List<Text> {
  Statement { kitchen, opening, spent, bonus, returned, closing } = statement
  [kitchen] + numbers([opening, spent, bonus, returned, closing])
}

fn numbers(values: [Int]) -> List<Text> { values.map(value => "{value}") }
