// Writes a settled day as plain-text tables.
import ./bids { Pickup }
import ./last_resort { Handover }
import ./ledger { LostBid, ShortBid }
import ./network { Name }
import ./settlement { Leftover, Settlement, Statement }
import ./tables

pub data RefusedRequest { request: Text, reason: Text }

pub fn printout(settled: Settlement, refused: [RefusedRequest]) -> Text {
  sections = [
    collection_section(
      ["Pickup", "Kitchen", "Kg", "Paid", "Bonus", "Crates"],
      settled.pickups.map(pickup_row),
      settled.has_crates,
    ),
    collection_section(
      ["Last resort", "Kitchen", "Kg", "Crates"],
      settled.handovers.map(handover_row),
      settled.has_crates,
    ),
    section(["Unclaimed load"], settled.unclaimed_loads.map(unclaimed_row), text_columns: 1),
    section(["Left over", "Kg", "Crates"], settled.leftovers.map(leftover_row), text_columns: 1),
    section(["Lost bid", "Load", "Why"], settled.lost_bids.map(lost_row), text_columns: 3),
    section(
      ["Cut short", "Load", "Why", "Asked", "Won"],
      settled.cut_short.map(short_row),
      text_columns: 3,
    ),
    section(["Refused request", "Why"], refused.map(refused_row), text_columns: 2),
    section(
      ["Kitchen", "Opening", "Spent", "Bonus", "Returned", "Closing"],
      settled.statements.map(statement_row),
      text_columns: 1,
    ),
    "The fund holds {settled.next.fund.with_noun("point")}.\n",
  ]

  sections.filter(text => not text.is_empty()).join("\n")
}

// The columns after the first `text_columns` hold numbers. A table with no rows is left out.
fn section(take headings: List<Text>, take rows: List<List<Text>>, text_columns: Int) -> Text {
  if rows.is_empty() { return "" }

  rows.insert(0, headings)
  tables.lay_out(rows, text_columns)
}

// A table of what kitchens collect. Its last column counts crates, and is left out on a day that
// has none.
fn collection_section(
  take headings: List<Text>,
  take rows: List<List<Text>>,
  has_crates: Bool,
) -> Text {
  if not has_crates {
    _ = headings.pop()
    for edit row in rows { _ = row.pop() }
  }

  section(headings, rows, text_columns: 2)
}

fn pickup_row(pickup: Pickup) -> List<Text> {
  paid = max(pickup.points, 0)
  bonus = max(-i128(pickup.points), 0)
  [pickup.load, pickup.kitchen, "{pickup.kg}", "{paid}", "{bonus}", crates_cell(pickup.crates)]
}

fn handover_row(handover: Handover) -> List<Text> {
  [handover.load, handover.kitchen, "{handover.kg}", crates_cell(handover.crates)]
}

fn crates_cell(crates: Int?) -> Text {
  if crates is some(count) { "{count}" } else { "-" }
}

fn unclaimed_row(load: Name) -> List<Text> { [load] }

fn leftover_row(leftover: Leftover) -> List<Text> {
  [leftover.load, "{leftover.kg}", "{leftover.crates}"]
}

fn lost_row(lost: LostBid) -> List<Text> { [lost.request, lost.load, "{lost.obstacle}"] }

fn short_row(short: ShortBid) -> List<Text> {
  [short.request, short.load, "{short.obstacle}", "{short.asked}", "{short.won}"]
}

fn refused_row(refused: RefusedRequest) -> List<Text> { [refused.request, refused.reason] }

fn statement_row(statement: Statement) -> List<Text> {
  Statement { kitchen, opening, spent, bonus, returned, closing } = statement
  [kitchen, "{opening}", "{spent}", "{bonus}", "{returned}", "{closing}"]
}
