// Reads the day's file. A mistake in a request spoils only that request, and any other fails.
import json { Json }
import time { Date }
import ./bids { Bid, Share }
import ./day { Day, Load, Report }
import ./network { Name }

// The requests are in the order that they were written, and their names may repeat.
pub data DayFile { day: Day, requests: List<Request> }

pub data Request { name: Text, choices: Choices }

// A request's bids, or else the mistake that kept them from being read.
pub type Choices = bids(List<Bid>) | unreadable(Text)

const sections: List<Str> = ["date", "last_resort", "reports", "loads", "requests"]

const two_levels = json.Options { max_depth: 2, keep_deeper_raw: true, allow_duplicates: true }

pub fn parse(source: [u8]) -> DayFile {
  // This stops at the requests' names, and lets them repeat. What's below is then read strictly.
  doc = json.parse_with(source, two_levels)
  doc.deny_unknown_names(sections)
  for name in sections {
    if doc.root().entries().filter(entry => entry.name == name).size > 1 {
      fail doc.at(name).error("appears twice")
    }
  }

  day = Day {
    reports: doc.at("reports").decode_strict<Map<Name, Report>>(),
    loads: doc.at("loads").decode_strict<Map<Name, Load>>(),
    date: if doc.root().get("date") is some(date) { date.decode_strict<Date>() } else { none },
    last_resort: if doc.root().get("last_resort") is some(name) {
      name.decode_strict<Name?>()
    } else {
      none
    },
  }

  requests = doc.at("requests")
    .entries()
    .map(entry => Request { name: entry.name, choices: read_choices(entry.value) })

  DayFile { day, requests }
}

fn read_choices(request: json.Node) -> Choices {
  :bids(request.decode_strict<List<Bid>>() catch mistake {
    return :unreadable(describe(reworded(mistake, request)))
  })
}

// A request with no part bid is told nothing about crates, but only what's wrong with it as whole
// bids, as in "shares: is needed". Finding out which kind it is takes another parse, so that's left
// until it has failed, and a good request is read just once.
fn reworded(take mistake: json.Error, request: json.Node) -> json.Error {
  if has_part_bid(request) { return mistake }

  _ = request.decode_strict<List<WholeBidFields>>() catch e { return e }
  mistake
}

// This only supplies the reader's words for `reworded`. No bid is ever held in one.
data WholeBidFields is Json { load: Name, shares: List<Share> }

// The fields of a Part that a Share doesn't have. `kitchen` is in both, so beside a load it may
// just be a share's field in the wrong place.
const part_only_fields: List<Str> = ["crates", "min_crates", "points_per_crate"]

fn has_part_bid(request: json.Node) -> Bool {
  doc = json.parse_with(request.json(), two_levels) catch _ { return false }
  items = doc.root().as_list() else return false
  items.any(bid => part_only_fields.any(name => bid.get(name) is not none))
}

// The error's own text hides the name of the kitchen, load or request that it's in.
pub fn describe(error: json.Error) -> Text {
  if error.path.is_empty() { "{error.reason}" } else { "{error.path}: {error.reason}" }
}
