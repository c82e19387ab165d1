// What a cell may be made of. Only a letter has a direction, so digits and marks don't count.
table Piece       | text: Text                | is_right_to_left: Bool {
  latin           | "rice"                    | false
  space           | " "                       | false
  digits          | "25"                      | false
  accent          | "\u{301}"                 | false
  chinese         | "米"                      | false
  emoji           | "❤\u{FE0F}"               | false
  line_break      | "\n"                      | false
  override        | "\u{202E}"                | false
  direction_marks | "\u{200E}\u{200F}\u{61C}" | false
  arabic_digit    | "٣"                       | false
  hebrew_vowel    | "\u{5B8}"                 | false
  arabic          | "نور"                     | true
  hebrew          | "אור"                     | true
  adlam           | "\u{1E900}"               | true
}

type Pieces = List<Piece> where it.size <= 3
type Grid = List<[Pieces; 3]> where 1 <= it.size <= 4

const headings: List<Text> = ["A", "B", "C"]

fn text_of(cell: Pieces) -> Text { cell.map(piece => piece.text).join("") }

// The library's table drops U+200E, so this has it lay out another mark with no width in its place.
fn marked_text_of(cell: Pieces) -> Text {
  mark = if cell.any(piece => piece.is_right_to_left) { "\u{2061}" } else { "" }
  "{mark}{text_of(cell)}{mark}"
}

fn library_table(rows: [List<Text>], text_columns: Int) -> Text {
  alignments = List.filled(text_columns, unicode.Align.left) + List.filled(3, unicode.Align.right)
  unicode.format_table([headings] + rows, alignments).replace("\u{2061}", "\u{200E}")
}

test "just the cells with a right-to-left letter are marked, and nothing moves" (grid: Grid) {
  text_columns = each(1, 2, 3)
  expect lay_out([headings] + grid.map(row => row.map(text_of)), text_columns)
    == library_table(grid.map(row => row.map(marked_text_of)), text_columns)
}

// These are the scripts' four-letter labels.
const right_to_left_scripts = """
  Adlm Arab Armi Avst Chrs Cprt Elym Gara Hatr Hebr Hung Khar Lydi Mand Mani Mend Merc Mero Narb
  Nbat Nkoo Orkh Ougr Palm Phli Phlp Phnx Prti Rohg Samr Sarb Sidt Sogd Sogo Syrc Thaa Yezi
  """

// Several of those scripts share this letter, which stretches a word.
const tatweel = '\u{640}'

test "every character is shown as the library would, and marked if it's a right-to-left letter" {
  for code in 0..=0x10FFFF {
    c = Char.of(u32(code)) else continue
    if c == '\u{2061}' { continue }  // This one stands in for the mark.

    is_marked = unicode.is_letter(c)
      and (right_to_left_scripts.contains(unicode.script(c).label) or c == tatweel)
    mark = if is_marked { "\u{2061}" } else { "" }
    expect lay_out([headings, ["{c}", "b", "c"]], text_columns: 1)
      == library_table([["{mark}{c}{mark}", "b", "c"]], text_columns: 1)
  }
}

// How many columns wide a cell is.
table Width  | columns: Int {
  narrow     | 2
  wide       | 78
  at_limit   | 80
  over_limit | 82
}

type Widths = List<[Width; 3]> where 1 <= it.size <= 4

test "a cell over 80 columns wide is printed whole, and moves only the rest of its row" (
  grid: Widths,
) {
  // Each unit is two columns wide, however many bytes and characters it has.
  (unit, mark) = each(("xx", ""), ("e\u{301}e\u{301}", ""), ("米", ""), ("نو", "\u{200E}"))
  rows = grid.map(row => row.map(width => unit.repeat(width.columns / 2)))
  widths = List.filled_by(3, at => {
    grid.map(row => row[at].columns).filter(columns => columns <= 80).max() else headings[at].size
  })

  marked = rows.map(row => row.map(cell => "{mark}{cell}{mark}"))
  lines = ([headings] + marked).map(row => {
    name = unicode.pad_end(row[0], widths[0])
    "{name}  {unicode.pad_end(row[1], widths[1])}  {unicode.pad_start(row[2], widths[2])}\n"
  })

  expect lay_out([headings] + rows, text_columns: 2) == lines.join("")
}
