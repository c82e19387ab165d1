// The claims compare foods by their names. These tests know what each name means, and spell it in
// the ways that a person might.
import ./auction { Auction }
import ./bids { Bid }
import ./day { Day, Load, Report, Room }
import ./foods { Food }
import ./network { Kitchen, Network }

// Pâte and pâté differ only by an accent, but one is dough.
type Word = meat | pate | dough
type Spelling = plain | capitals | space_before | space_after | slash_after | separate_accents

data Part { word: Word, spelling: Spelling }
type Parts = List<Part> where 1 <= it.size <= 3

table plain_text(word: Word) -> Str {
  :meat  => "meat"
  :pate  => "pâté"
  :dough => "pâte"
}

fn Part.text(self) -> Text {
  plain = plain_text(@word)
  match @spelling {
    :plain => plain
    :capitals => plain.upper_ascii().replace("â", "Â").replace("é", "É")
    :space_before => " {plain}"
    :space_after => "{plain}\u{A0}"
    :slash_after => "{plain}/"
    :separate_accents => plain.replace("â", "a\u{302}").replace("é", "e\u{301}")
  }
}

fn name_of(parts: Parts) -> Food { parts.map(part => part.text()).join("/") }

fn with_its_groups(food: Food) -> List<Food> {
  group = foods.group_of(food) else return [food]
  with_its_groups(group) + [food]
}

fn mean_the_same_or_a_group(a: Parts, b: Parts) -> Bool {
  shared = min(a.size, b.size)
  a[..shared].map(part => part.word) == b[..shared].map(part => part.word)
}

// Every group is listed, so each name's first word is a food with no group, and each of its words
// ends some food's name.
fn has_a_word_out_of_its_group(names: [Parts]) -> Bool {
  names.any(a => names.any(b => b[0].word != a[0].word and b.any(part => part.word == a[0].word)))
}

// Says whether the only bidder gets the load, or returns none if the auction doesn't open.
fn is_delivered(excluded: Food, label: Food, also_listed: [Food] = []) -> Bool? {
  network = Network {
    foods: ([excluded, label] + also_listed).flat_map(food => with_its_groups(food)),
    kitchens: Map.of_pairs([("temple", Kitchen { points: 1, excludes: [excluded] })]),
  }

  day = Day {
    reports: Map.of_pairs([("temple", Report { meals: 1, room: Room { dry: 1 } })]),
    loads: Map.of_pairs([("box", Load { contains: [label], storage: :dry, kg: 1 })]),
  }

  var auction = Auction.open(network, day) catch _ { return none }
  auction.submit("dinner", [Bid.solo("temple", "box", 1)])
  not auction.settle().pickups.is_empty()
}

test "however foods are spelled, an exclusion works or the auction doesn't open" (
  excluded: Parts,
  label: Parts,
) {
  if is_delivered(name_of(excluded), name_of(label)) is some(delivered) {
    expect delivered != mean_the_same_or_a_group(excluded, label)
  }
}

test "a network may spell its foods as it likes, if it keeps to one way" (
  excluded: Parts,
  label: Parts,
) {
  spelling = each(Spelling.all.filter(way => way != :slash_after))
  a: Parts = excluded.map(part => Part { ..part, spelling })
  b: Parts = label.map(part => Part { ..part, spelling })
  expected = if has_a_word_out_of_its_group([a, b]) {
    none
  } else {
    some(not mean_the_same_or_a_group(a, b))
  }

  expect is_delivered(name_of(a), name_of(b)) == expected
}

test "leaving a listed food's groups off its name never gets it past an exclusion" (
  parts: Parts,
  spelling: Spelling,
) {
  full = name_of(parts)
  short = Part { ..parts[parts.size - 1], spelling }.text()
  for excluded in with_its_groups(full) {
    expect is_delivered(excluded, short, also_listed: [full]) != true
  }

  expect is_delivered(short, full) != true
}
