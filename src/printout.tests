import unicode
import ./auction { Auction }
import ./bids { Refusal }
import ./fixtures { crated_day, crates, fixture_day, fixture_network, joint, solo }
import ./ledger { Obstacle }

test "a day is printed as tables" {
  var auction = Auction.open(fixture_network(), fixture_day())
  auction.submit("dinner", [solo("temple", "stew", 60), solo("temple", "rice", 50)])
  auction.submit("haul", [solo("shelter", "beans", -10)])
  refused = [RefusedRequest { request: "treat", reason: "cake isn't on offer today" }]

  expect printout(auction.settle(), refused) == """
    Pickup  Kitchen   Kg  Paid  Bonus
    rice    temple   100    50      0
    beans   shelter  100     0     10

    Unclaimed load
    milk
    stew

    Lost bid  Load  Why
    dinner    stew  temple has excluded this food

    Refused request  Why
    treat            cake isn't on offer today

    Kitchen  Opening  Spent  Bonus  Returned  Closing
    temple       100     50      0        12       62
    shelter      100      0     10        24      134
    school        30      0      0         4       34

    The fund holds 0 points.

    """
}

test "on a day with crates, each pickup shows how many it has" {
  var auction = Auction.open(fixture_network(), crated_day())
  auction.submit("a", [joint("rice", [("temple", 70, 5), ("school", 30, 5)])])
  auction.submit("b", [solo("shelter", "stew", 2)])
  auction.submit("c", [solo("school", "milk", 1)])

  expect printout(auction.settle(), []).starts_with("""
    Pickup  Kitchen  Kg  Paid  Bonus  Crates
    rice    temple   70     5      0       7
    rice    school   30     5      0       3
    stew    shelter  80     2      0       4
    milk    school   50     1      0       -

    """)
}

test "the column of crates is there even if no load with crates was taken" {
  var auction = Auction.open(fixture_network(), crated_day())
  auction.submit("a", [solo("school", "milk", 1)])
  expect printout(auction.settle(), []).starts_with("Pickup  Kitchen  Kg  Paid  Bonus  Crates\n")
}

test "what's left over is printed in the day's order, and what's cut short in turn" {
  var auction = Auction.open(fixture_network(), crated_day())
  auction.submit("lunch", [crates("school", "rice", 8, at: 0)])
  auction.submit("dinner", [crates("school", "stew", 3, at: 20), solo("school", "milk", 1)])
  refused = [RefusedRequest { request: "treat", reason: "milk has no crates" }]

  expect printout(auction.settle(), refused) == """
    Pickup  Kitchen  Kg  Paid  Bonus  Crates
    stew    school   20    20      0       1
    rice    school   60     0      0       6

    Unclaimed load
    beans
    milk

    Left over  Kg  Crates
    rice       40       4
    stew       60       3

    Lost bid  Load  Why
    dinner    milk  another of its choices won

    Cut short  Load  Why                              Asked  Won
    dinner     stew  school has too few points left       3    1
    lunch      rice  school has too little room left      8    6

    Refused request  Why
    treat            milk has no crates

    Kitchen  Opening  Spent  Bonus  Returned  Closing
    temple       100      0      0         6      106
    shelter      100      0      0        12      112
    school        30     20      0         2       12

    The fund holds 0 points.

    """
}

test "what the last resort gets is printed between the pickups and what stays behind" {
  var day = crated_day()
  day.last_resort = "school"
  var auction = Auction.open(fixture_network(), day)
  auction.submit("a", [solo("shelter", "stew", 0)])

  expect printout(auction.settle(), []).starts_with("""
    Pickup  Kitchen  Kg  Paid  Bonus  Crates
    stew    shelter  80     0      0       4

    Last resort  Kitchen  Kg  Crates
    rice         school   60       6
    milk         school   50       -

    Unclaimed load
    beans

    Left over  Kg  Crates
    rice       40       4

    """)
}

test "a name can't add a line to the printout" {
  settled = Auction.open(fixture_network(), fixture_day()).settle()
  text = printout(settled, [RefusedRequest { request: "a\nb", reason: "c\nd" }])
  expect text.contains("a\u{FFFD}b") and text.contains("c\u{FFFD}d")
}

fn lost_because(obstacle: Obstacle) -> Text { "{obstacle}" }

test lost_because {
  :other_choice_won        => "another of its choices won"
  :load_taken              => "a higher or earlier bid won"
  :excluded_food("hall")   => "hall has excluded this food"
  :short_of_room("hall")   => "hall has too little room left"
  :short_of_points("hall") => "hall has too few points left"
  :bonus_unfunded          => "the day's spending and the fund don't cover the bonus"
}

fn refused_because(refusal: Refusal) -> Text { "{refusal}" }

test refused_because {
  :repeated_request                => "a request of that name has already been accepted"
  :no_bids                         => "it has no bids"
  :unknown_load("rice")            => "rice isn't on offer today"
  :unknown_kitchen("hall")         => "hall isn't in the network"
  :repeated_kitchen("hall")        => "hall has two shares in one bid"
  :not_small("hall")               => "hall serves too many meals to join a joint bid"
  :not_whole_load("rice")          => "the shares of rice don't add up to its weight"
  :broken_crate("rice")            => "the shares of rice aren't whole crates"
  :pays_and_asks("rice")           => "one share pays for rice while another asks for a bonus"
  :bonus_not_offered("rice")       => "it asks for more of a bonus than rice offers"
  :part_with_shares                => "a part bid can't also have shares"
  :no_crates("rice")               => "rice has no crates"
  :crates_out_of_range("rice", 16) => "a part bid for rice needs 1 <= min_crates <= crates <= 16"
}

// What a cell may be made of. Only a letter has a direction, so digits and marks don't count.
table Piece       | text: Text                | is_right_to_left: Bool {
  latin           | "rice"                    | false
  space           | " "                       | false
  digits          | "25"                      | false
  accent          | "\u{301}"                 | false
  chinese         | "米"                      | false
  emoji           | "❤\u{FE0F}"               | false
  line_break      | "\n"                      | false
  override        | "\u{202E}"                | false
  direction_marks | "\u{200E}\u{200F}\u{61C}" | false
  arabic_digit    | "٣"                       | false
  hebrew_vowel    | "\u{5B8}"                 | false
  arabic          | "نور"                     | true
  hebrew          | "אור"                     | true
  adlam           | "\u{1E900}"               | true
}

type Pieces = List<Piece> where it.size <= 3
type Grid = List<[Pieces; 3]> where 1 <= it.size <= 4

const headings: List<Text> = ["A", "B", "C"]

fn text_of(cell: Pieces) -> Text { cell.map(piece => piece.text).join("") }

// The library's table drops U+200E, so this has it lay out another mark with no width in its place.
fn marked_text_of(cell: Pieces) -> Text {
  mark = if cell.any(piece => piece.is_right_to_left) { "\u{2061}" } else { "" }
  "{mark}{text_of(cell)}{mark}"
}

fn library_table(rows: [List<Text>], text_columns: Int) -> Text {
  alignments = List.filled(text_columns, unicode.Align.left) + List.filled(3, unicode.Align.right)
  unicode.format_table([headings] + rows, alignments).replace("\u{2061}", "\u{200E}")
}

test "just the cells with a right-to-left letter are marked, and nothing moves" (grid: Grid) {
  text_columns = each(1, 2, 3)
  expect section(headings, grid.map(row => row.map(text_of)), text_columns)
    == library_table(grid.map(row => row.map(marked_text_of)), text_columns)
}

// These are the scripts' four-letter labels.
const right_to_left_scripts = """
  Adlm Arab Armi Avst Chrs Cprt Elym Gara Hatr Hebr Hung Khar Lydi Mand Mani Mend Merc Mero Narb
  Nbat Nkoo Orkh Ougr Palm Phli Phlp Phnx Prti Rohg Samr Sarb Sidt Sogd Sogo Syrc Thaa Yezi
  """

// Several of those scripts share this letter, which stretches a word.
const tatweel = '\u{640}'

test "every character is shown as the library would, and marked if it's a right-to-left letter" {
  for code in 0..=0x10FFFF {
    c = Char.of(u32(code)) else continue
    if c == '\u{2061}' { continue }  // This one stands in for the mark.

    is_marked = unicode.is_letter(c)
      and (right_to_left_scripts.contains(unicode.script(c).label) or c == tatweel)
    mark = if is_marked { "\u{2061}" } else { "" }
    expect section(headings, [["{c}", "b", "c"]], text_columns: 1)
      == library_table([["{mark}{c}{mark}", "b", "c"]], text_columns: 1)
  }
}

// How many columns wide a cell is.
table Width  | columns: Int {
  narrow     | 2
  wide       | 78
  at_limit   | 80
  over_limit | 82
}

type Widths = List<[Width; 3]> where 1 <= it.size <= 4

test "a cell over 80 columns wide is printed whole, and moves only the rest of its row" (
  grid: Widths,
) {
  // Each unit is two columns wide, however many bytes and characters it has.
  (unit, mark) = each(("xx", ""), ("e\u{301}e\u{301}", ""), ("米", ""), ("نو", "\u{200E}"))
  rows = grid.map(row => row.map(width => unit.repeat(width.columns / 2)))
  widths = List.filled_by(3, at => {
    grid.map(row => row[at].columns).filter(columns => columns <= 80).max() else headings[at].size
  })

  marked = rows.map(row => row.map(cell => "{mark}{cell}{mark}"))
  lines = ([headings] + marked).map(row => {
    name = unicode.pad_end(row[0], widths[0])
    "{name}  {unicode.pad_end(row[1], widths[1])}  {unicode.pad_start(row[2], widths[2])}\n"
  })

  expect section(headings, rows, text_columns: 2) == lines.join("")
}
