// Lays out plain-text tables. `unicode.format_table` won't do, since it drops the marks that keep a
// right-to-left name from reversing the rest of its row, and pads a column to any width.
import unicode

// A wider cell doesn't set its column's width, and pushes the rest of its own row to the right.
const max_column_width = 80

const gap = "  "
const left_to_right_mark = '\u{200E}'

// Returns a line for each row, with no padding at its end. The first `text_columns` are aligned
// left, and the rest right.
pub fn lay_out(take rows: List<List<Text>>, text_columns: Int) -> Text {
  var widths = List<Int>()
  for edit row in rows {
    widths.grow_to(row.size, 0)
    for at, edit cell in row {
      make_safe(edit cell)
      width = unicode.display_width(cell)
      if width <= max_column_width { widths[at] = max(widths[at], width) }
    }
  }

  var lines = ""
  for row in rows {
    add_row(edit lines, row, widths, text_columns)
    lines.push('\n')
  }

  lines
}

fn add_row(edit lines: Text, row: [Text], widths: [Int], text_columns: Int) {
  last = row.find_last_where(cell => not cell.is_empty()) else return
  for at, cell in row[..last + 1] {
    width = widths.get(at) else panic("every column was measured")
    if at > 0 { lines.add(gap) }
    if at >= text_columns { add_padding(edit lines, cell, width) }
    add_cell(edit lines, cell)
    if at < text_columns and at < last { add_padding(edit lines, cell, width) }
  }
}

fn add_padding(edit lines: Text, cell: Str, width: Int) {
  for _ in unicode.display_width(cell)..width { lines.push(' ') }
}

fn add_cell(edit lines: Text, cell: Str) {
  if not cell.bytes.is_ascii() and cell.chars.any(is_right_to_left_letter) {
    lines.add("{left_to_right_mark}{cell}{left_to_right_mark}")
  } else {
    lines.add(cell)
  }
}

// A name mustn't break its line or set the direction of the text. Its own invisible marks of
// direction are dropped, and any other such character is shown as U+FFFD.
fn make_safe(edit cell: Text) {
  if not cell.chars.any(c => c.is_unsafe_to_print()) { return }

  var safe = ""
  for c in cell.chars {
    if c is '\u{200E}' | '\u{200F}' | '\u{61C}' { continue }
    safe.push_char(if c.is_unsafe_to_print() { '\u{FFFD}' } else { c })
  }

  cell = safe
}

// Unicode keeps these ranges for right-to-left scripts, such as Hebrew and Arabic.
fn is_right_to_left_letter(c: Char) -> Bool {
  is_in_range = Int(c) is 0x590..=0x8FF | 0xFB1D..=0xFDFF | 0xFE70..=0xFEFF
    or Int(c) is 0x10800..=0x10FFF | 0x1E800..=0x1EFFF
  is_in_range and unicode.is_letter(c)
}
