// The files in sample/, and the changes that the command's tests make to their JSON.
import json

pub const network_json: Str = embed "../../sample/network.json"
pub const day_json: Str = embed "../../sample/day.json"
pub const sample_printout: Str = embed "../../sample/printout.txt"
pub const crates_json: Str = embed "../../sample/crates.json"
pub const crates_printout: Str = embed "../../sample/crates.txt"

// The sample network, with these fields in place of its fund and its target.
pub fn funded(fields: Str) -> Text {
  network_json.replace("\"fund\": 50,\n  \"fund_target\": 50,", fields)
}

pub fn whole_bid(kitchen: Str, load: Str, points: Int) -> Text {
  "\{\"load\": \"{load}\", \"shares\": [\{\"kitchen\": \"{kitchen}\", \"points\": {points}}]}"
}

pub fn part_bid(kitchen: Str, load: Str, crates: Int, at: Int, min: Int? = none) -> Text {
  minimum = if min is some(least) { ", \"min_crates\": {least}" } else { "" }
  terms = "\"crates\": {crates}, \"points_per_crate\": {at}{minimum}"
  "\{\"load\": \"{load}\", \"kitchen\": \"{kitchen}\", {terms}}"
}

pub fn either(first: Str, second: Str) -> Text { "{first}, {second}" }

// A request, as it's written in the day's file.
pub fn request(name: Str, bids: Str) -> Text { "{json.quote(name)}: [{bids}]" }

// The day with these requests in place of its own.
pub fn with_requests(day: Str, requests: [Text]) -> Text {
  day.cut_text(`"requests"`).0 + `"requests": {` + requests.join(", ") + "}}"
}

pub fn without_requests(day: Str) -> Text { with_requests(day, []) }

// The sample day with one more request, after "temple-staple" and before the rest. It may hold any
// JSON.
pub fn with_added_request(name: Str, written: Str) -> Text {
  day_json.replace(`"temple-yogurt"`, "{json.quote(name)}: {written}, \"temple-yogurt\"")
}
