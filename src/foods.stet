// The kinds of food that a load can contain and a kitchen can exclude.
import unicode

// A food's name begins with the groups that it belongs to, as in "meat/pork/ham".
pub type Food = Text where not it.is_empty(), "can't be empty"

// Returns "meat/pork" for "meat/pork/ham", and none for "meat".
pub fn group_of(food: Str) -> Str? {
  claim (result is none) == not food.has('/')
  claim if result is some(group) {
    is_in_group(food, group) and not food.bytes[group.size + 1..].has('/')
  }

  (group, name) = food.cut_last('/')
  if name is none { none } else { group }
}

// Two names have the same key if they're one food to a reader: they differ only in capitals, in how
// an accent was typed, in spaces around a part, or in stray slashes.
pub fn spelling_key(food: Str) -> List<Text> {
  food.split('/').map(part => unicode.name_key(part)).filter(part => not part.is_empty())
}

// True if either food includes the other. Excluding "meat" rules out "meat/pork". Excluding
// "meat/pork" also rules out a load that's only labeled "meat", since that may be pork.
pub fn overlaps(a: Str, b: Str) -> Bool {
  claim result == (a == b or is_in_group(a, b) or is_in_group(b, a))

  includes(a, b) or includes(b, a)
}

pub spec fn is_in_group(food: [u8], group: [u8]) -> Bool {
  food.size > group.size and food[..group.size] == group and food[group.size] == '/'
}

fn includes(group: Str, food: Str) -> Bool {
  food.strip_prefix(group) is some(rest) and (rest.is_empty() or rest.starts_with("/"))
}
