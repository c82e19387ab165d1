// The claims compare foods by their names. These tests know what each name means, and spell it in
// the ways that a person might.
import unicode
import ./auction { Auction }
import ./bids { Bid }
import ./day { Day, Load, Report, Room }
import ./foods { Food }
import ./network { Kitchen, Network }

// Pâte and pâté differ only by an accent, but one is dough.
type Word = meat | pate | dough
type Spelling = plain | capitals | space_before | space_after | slash_after | separate_accents

data Part { word: Word, spelling: Spelling }
type Parts = List<Part> where 1 <= it.size <= 3

table plain_text(word: Word) -> Str {
  :meat  => "meat"
  :pate  => "pâté"
  :dough => "pâte"
}

fn Part.text(self) -> Text {
  plain = plain_text(@word)
  match @spelling {
    :plain => plain
    :capitals => plain.upper_ascii().replace("â", "Â").replace("é", "É")
    :space_before => " {plain}"
    :space_after => "{plain}\u{A0}"
    :slash_after => "{plain}/"
    :separate_accents => plain.replace("â", "a\u{302}").replace("é", "e\u{301}")
  }
}

fn name_of(parts: Parts) -> Food { parts.map(part => part.text()).join("/") }

fn with_its_groups(food: Food) -> List<Food> {
  group = foods.group_of(food) else return [food]
  with_its_groups(group) + [food]
}

fn mean_the_same_or_a_group(a: Parts, b: Parts) -> Bool {
  shared = min(a.size, b.size)
  a[..shared].map(part => part.word) == b[..shared].map(part => part.word)
}

// Every group is listed, so each name's first word is a food with no group, and each of its words
// ends some food's name.
fn has_a_word_out_of_its_group(names: [Parts]) -> Bool {
  names.any(a => names.any(b => b[0].word != a[0].word and b.any(part => part.word == a[0].word)))
}

// Says whether the only bidder gets the load, or returns none if the auction doesn't open.
fn is_delivered(excluded: Food, label: Food, also_listed: [Food] = []) -> Bool? {
  network = Network {
    foods: ([excluded, label] + also_listed).flat_map(food => with_its_groups(food)),
    kitchens: Map.of_pairs([("temple", Kitchen { points: 1, excludes: [excluded] })]),
  }

  day = Day {
    reports: Map.of_pairs([("temple", Report { meals: 1, room: Room { dry: 1 } })]),
    loads: Map.of_pairs([("box", Load { contains: [label], storage: :dry, kg: 1 })]),
  }

  var auction = Auction.open(network, day) catch _ { return none }
  auction.submit("dinner", [Bid.solo("temple", "box", 1)])
  not auction.settle().pickups.is_empty()
}

test "however foods are spelled, an exclusion works or the auction doesn't open" (
  excluded: Parts,
  label: Parts,
) {
  if is_delivered(name_of(excluded), name_of(label)) is some(delivered) {
    expect delivered != mean_the_same_or_a_group(excluded, label)
  }
}

test "a network may spell its foods as it likes, if it keeps to one way" (
  excluded: Parts,
  label: Parts,
) {
  spelling = each(Spelling.all.filter(way => way != :slash_after))
  a: Parts = excluded.map(part => Part { ..part, spelling })
  b: Parts = label.map(part => Part { ..part, spelling })
  expected = if has_a_word_out_of_its_group([a, b]) {
    none
  } else {
    some(not mean_the_same_or_a_group(a, b))
  }

  expect is_delivered(name_of(a), name_of(b)) == expected
}

test "leaving a listed food's groups off its name never gets it past an exclusion" (
  parts: Parts,
  spelling: Spelling,
) {
  full = name_of(parts)
  short = Part { ..parts[parts.size - 1], spelling }.text()
  for excluded in with_its_groups(full) {
    expect is_delivered(excluded, short, also_listed: [full]) != true
  }

  expect is_delivered(short, full) != true
}

// Each row is one letter to a reader, with the ways to type it. No two rows are the same letter.
table Letter       | ways: List<Text> {
  i                | ["i", "ı", "I", "İ", "I\u{307}", "i\u{307}"]
  i_acute          | ["í", "Í", "ı\u{301}", "İ\u{301}"]
  i_ogonek         | ["į", "Į", "ı\u{328}", "İ\u{328}"]
  c                | ["c", "C"]
  c_cedilla        | ["ç", "Ç", "c\u{327}", "C\u{200D}\u{327}"]
  z                | ["z", "Z"]
  z_dot            | ["ż", "Ż", "z\u{307}"]
  alpha            | ["α", "ά", "Α", "Ά", "ἄ", "ᾶ", "α\u{301}", "α\u{200B}\u{301}"]
  iota             | ["ι", "ί", "ϊ", "ΐ", "Ι", "Ϊ"]
  sigma            | ["σ", "ς", "Σ"]
  cyrillic_i       | ["и", "И"]
  cyrillic_short_i | ["й", "Й", "и\u{306}"]
}

const gaps: List<Text> = [" ", "  ", "\u{A0}", "\t", "\u{3000}\u{202F}", " \u{200B} "]
const invisibles: List<Text> = ["", "\u{200B}", "\u{AD}", "\u{FEFF}\u{200E}", "\u{FE0F}"]

type Choice = Int where 0 <= it < 120

// A letter of a name, and how each of two people types it.
data Keystroke { letter: Letter, starts_word: Bool, typings: [Typing; 2] }
data Typing { way: Choice, gap: Choice, invisible: Choice }
type Keystrokes = List<Keystroke> where 1 <= it.size <= 6

fn pick(options: [Text], choice: Choice) -> Text { options[choice % options.size] }

fn typed_by(person: Int, name: Keystrokes) -> Food {
  name
    .map(key => {
      Typing { way, gap, invisible } = key.typings[person]
      space = if key.starts_word { pick(gaps, gap) } else { "" }
      space + pick(invisibles, invisible) + pick(key.letter.ways, way)
    })
    .join("")
}

test "however two people type one name, it doesn't get past an exclusion" (name: Keystrokes) {
  first = typed_by(0, name)
  second = typed_by(1, name)
  expected = if first == second { some(false) } else { none }
  expect is_delivered(first, second) == expected
  expect is_delivered("meat/{first}", "meat/{second}/dried") == expected
  expect is_delivered("meat", second, also_listed: ["meat/{first}"]) is none
}

test "names that differ by a letter are two foods, whichever letter comes before it" {
  for before in Letter.all {
    for a in Letter.all {
      for b in Letter.all.filter(other => other != a) {
        for way in a.ways {
          expect is_delivered(before.ways[0] + way, before.ways[0] + b.ways[0]) == true
        }
      }
    }
  }
}

fn characters_with(property: Str) -> List<Char> {
  ranges = unicode.property_ranges(property) else panic("Unicode has this property")
  var characters = List<Char>()
  for at in 0..ranges.size by 2 {
    for code in ranges[at]..=ranges[at + 1] {
      characters.push(Char.of(u32(code)) else panic("it's no surrogate"))
    }
  }

  characters
}

test "no invisible character makes a new food" {
  for c in characters_with("Default_Ignorable_Code_Point") {
    expect is_delivered("pork", "po{c}rk") is none
  }
}

test "any space parts two words, and none makes a new food" {
  for c in characters_with("White_Space") {
    expect is_delivered("red  meat", "red{c}meat") is none
    expect is_delivered("redmeat", "red{c}meat") == true
  }
}

test "no letter's capital makes a new food" {
  for c in characters_with("Changes_When_Uppercased") {
    expect is_delivered("{c}", unicode.upper("{c}")) != true
  }
}
