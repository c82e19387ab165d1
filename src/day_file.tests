const day_json: Str = embed "../sample/day.json"

fn mistake_after(original: Str, replacement: Str) -> Text? {
  _ = parse(day_json.replace(original, replacement)) catch e { return describe(e) }
  none
}

// Only a request's name may repeat. Anywhere else, one of the two values would be dropped.
test mistake_after {
  `"loads"`, `"requests": {}, "loads"`        => "requests: appears twice"
  `"loads"`, `"loads": {}, "loads"`           => "loads: appears twice"
  `"loads"`, `"load"`                         => "load: isn't allowed here. Did you mean loads?"
  `"lentils": {`, `"rice": {`                 => "loads.rice: appears twice"
  `"seniors": {`, `"school": {`               => "reports.school: appears twice"
  `"dry": 600`, `"dry": 600, "dry": 1`        => "reports.temple.room.dry: appears twice"
  `"chilled": 100`, `"cold": 100`             => "reports.temple.room.cold: isn't allowed here"
  `"points": 30`, `"points": ,`               => "must be JSON, but has a syntax error at line 20, column 87"
  `"points": 30`, `"points": 30, "points": 1` => none
}

test "a date is read if it's there, and can't be null or given twice" {
  expect parse(day_json).day.date is none
  expect parse(day_json.replace(`"loads"`, `"date": "2027-01-11", "loads"`)).day.date
    == Date.of(2027, 1, 11)
  expect mistake_after(`"loads"`, `"date": null, "loads"`) == "date: is null"
  expect mistake_after(`"loads"`, `"date": "2027-01-11", "date": "2027-01-12", "loads"`)
    == "date: appears twice"
}

fn last_resort_of(written: Str) -> Name? {
  parse(day_json.replace(`"loads"`, "\"last_resort\": {written}, \"loads\"")).day.last_resort
}

test "a last resort is read if it's there and isn't null" {
  expect parse(day_json).day.last_resort is none
  expect last_resort_of("null") is none
  expect last_resort_of(`"shelter"`) == "shelter"
}

fn last_resort_mistake(written: Str) -> Text? {
  _ = last_resort_of(written) catch e { return describe(e) }
  none
}

test last_resort_mistake {
  `""`                             => "last_resort: can't be empty"
  `["shelter"]`                    => "last_resort: must be a string"
  `null, "last_resort": "shelter"` => "last_resort: appears twice"
}

fn request_of(written: Str) -> Choices {
  parse(`{"reports": {}, "loads": {}, "requests": {"r": ` + written + "}}").requests[0].choices
}

const part_bid = `{"load": "rice", "kitchen": "temple", "crates": 4, "points_per_crate": 12}`

test "a part bid is read, with a minimum of 1 unless it gives one" {
  with_minimum = part_bid.replace("4", `4, "min_crates": 2`)
  whole = `{"load": "rice", "shares": [{"kitchen": "temple", "points": 5, "kg": null}]}`
  expect request_of("[{part_bid}, {whole}, {with_minimum}]") == :bids([
    Bid.by_crate("temple", "rice", 4, 12),
    Bid.solo("temple", "rice", 5),
    Bid.by_crate("temple", "rice", 4, 12, min_crates: 2),
  ])
}

fn why_unreadable(written: Str) -> Text? {
  if request_of(written) is :unreadable(reason) { reason } else { none }
}

// These have no part bid, so they're told nothing about crates.
test why_unreadable {
  `[{"load": "rice"}]`                 => "requests.r[0].shares: is needed"
  `[{"load": "rice", "shares": null}]` => "requests.r[0].shares: is null"
  `[{"load": "rice", "kitchen": "a", "points": 3}]` => "requests.r[0].kitchen: isn't allowed here"
  `[{"load": "rice", "shares": [], "kitchen": "a"}]` => "requests.r[0].kitchen: isn't allowed here"
  `[{"load": "rice", "crate": 3}]`     => "requests.r[0].crate: isn't allowed here"
  `[{"load": 5, "kitchen": "a"}]`      => "requests.r[0].load: must be a string"
  `[{"kitchen": "a", "load": 5}]`      => "requests.r[0].kitchen: isn't allowed here"
  `[3]`                                => "requests.r[0]: must be an object"
  `{"crates": 3}`                      => "requests.r: must be a list"
}

fn fields_of(bid: Bid) -> List<Text> {
  json.decode<Map<Text, json.RawJson>>(json.encode(bid)).keys()
}

test "each field of a part bid marks it as one, but for its load and its kitchen" {
  fields = fields_of(Bid.by_crate("temple", "rice", 4, 12))
  expect fields.filter(name => not part_only_fields.has(name)) == ["load", "kitchen"]
}

fn part_bid_mistake(original: Str, replacement: Str) -> Text? {
  why_unreadable("[{part_bid.replace(original, replacement)}]")
}

const wrong_fields =
  "requests.r[0]: must have either shares, or else kitchen, crates and points_per_crate"

test part_bid_mistake {
  `"kitchen": "temple",`, ""     => wrong_fields
  `"crates": 4,`, ""             => wrong_fields
  `, "points_per_crate": 12`, "" => wrong_fields
  "4", `4, "shares": []`         => wrong_fields
  "4", `4, "shares": null`       => "requests.r[0].shares: is null"
  "4", `4, "min_crates": null`   => "requests.r[0].min_crates: is null"
  "4", `4, "min_crate": 2`       => "requests.r[0].min_crate: isn't allowed here. Did you mean min_crates?"
  "4", `4, "crates": 5`          => "requests.r[0].crates: appears twice"
}
