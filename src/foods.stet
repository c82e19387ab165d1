// The kinds of food that a load can contain and a kitchen can exclude.
import unicode

// A food's name begins with the groups that it belongs to, as in "meat/pork/ham".
pub type Food = Text where not it.is_empty(), "can't be empty"

// Returns "meat/pork" for "meat/pork/ham", and none for "meat".
pub fn group_of(food: Str) -> Str? {
  claim (result is none) == not food.has('/')
  claim if result is some(group) {
    is_in_group(food, group) and not food.bytes[group.size + 1..].has('/')
  }

  (group, name) = food.cut_last('/')
  if name is none { none } else { group }
}

// Two names have the same key if they're one food to a reader. README.md lists what they may
// differ in.
pub fn spelling_key(food: Str) -> List<Text> {
  food.split('/').map(part => part_key(part)).filter(part => not part.is_empty())
}

// The invisible characters go first, since one may stand between two spaces, or between a letter
// and its accent.
fn part_key(part: Str) -> Text {
  visible = unicode.split_where(part, c => unicode.is_default_ignorable(c)).join("")
  plain_letters(unicode.name_key(unicode.words(visible).join(" ")))
}

const dot_above = '\u{307}'

// Removes what Turkish and Greek change when they write a word in capitals: the dot of an i, and
// any accent on a Greek letter.
fn plain_letters(lowercase: Str) -> Text {
  var plain = "", base: Char = ' '
  for c in unicode.nfd(lowercase).chars {
    if unicode.category(c) != :nonspacing_mark {
      base = if c == 'ı' { 'i' } else { c }
      plain.push_char(base)
    } else if not (unicode.script(base) == :greek or (base == 'i' and c == dot_above)) {
      plain.push_char(c)
    }
  }

  plain
}

// True if either food includes the other. Excluding "meat" rules out "meat/pork". Excluding
// "meat/pork" also rules out a load that's only labeled "meat", since that may be pork.
pub fn overlaps(a: Str, b: Str) -> Bool {
  claim result == (a == b or is_in_group(a, b) or is_in_group(b, a))

  includes(a, b) or includes(b, a)
}

pub spec fn is_in_group(food: [u8], group: [u8]) -> Bool {
  food.size > group.size and food[..group.size] == group and food[group.size] == '/'
}

fn includes(group: Str, food: Str) -> Bool {
  food.strip_prefix(group) is some(rest) and (rest.is_empty() or rest.starts_with("/"))
}
