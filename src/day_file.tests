const day_json: Str = embed "../sample/day.json"

fn mistake_after(original: Str, replacement: Str) -> Text? {
  _ = parse(day_json.replace(original, replacement)) catch e { return describe(e) }
  none
}

// Only a request's name may repeat. Anywhere else, one of the two values would be dropped.
test mistake_after {
  `"loads"`, `"requests": {}, "loads"`        => "requests: appears twice"
  `"loads"`, `"loads": {}, "loads"`           => "loads: appears twice"
  `"loads"`, `"load"`                         => "load: isn't allowed here. Did you mean loads?"
  `"lentils": {`, `"rice": {`                 => "loads.rice: appears twice"
  `"seniors": {`, `"school": {`               => "reports.school: appears twice"
  `"dry": 600`, `"dry": 600, "dry": 1`        => "reports.temple.room.dry: appears twice"
  `"chilled": 100`, `"cold": 100`             => "reports.temple.room.cold: isn't allowed here"
  `"points": 30`, `"points": ,`               => "must be JSON, but has a syntax error at line 20, column 87"
  `"points": 30`, `"points": 30, "points": 1` => none
}

test "a date is read if it's there, and can't be null or given twice" {
  expect parse(day_json).day.date is none
  expect parse(day_json.replace(`"loads"`, `"date": "2027-01-11", "loads"`)).day.date
    == Date.of(2027, 1, 11)
  expect mistake_after(`"loads"`, `"date": null, "loads"`) == "date: is null"
  expect mistake_after(`"loads"`, `"date": "2027-01-11", "date": "2027-01-12", "loads"`)
    == "date: appears twice"
}
