// Reads and writes the network's file. It's a Network's JSON, with one more rule.
//
// A Network takes a `fund_target` that's left out as 0, which hands out the whole fund. So a file
// with a fund has to give its target. An empty fund is saved without a target of 0, so that
// whoever adds points to it by hand has to choose one too.
import json
import ./network { Network }

pub data MissingTarget {}

MissingTarget is Shown {
  fn text(self) -> Text {
    "a fund above 0 needs a fund_target, the points to keep in it"
  }
}

pub fn parse(source: [u8]) -> Network {
  // It's strict, because a misspelled "excludes" would otherwise be skipped.
  network = json.decode_strict<Network>(source)
  would_empty_fund = network.fund > 0 and network.fund_target == 0
  if would_empty_fund and not fields_of(source).has("fund_target") { fail MissingTarget {} }
  network
}

pub fn format(network: Network) -> Text {
  var encoded = json.encode(network)
  if network.fund == 0 and network.fund_target == 0 {
    var fields = fields_of(encoded)
    fields.retain((name, _) => name != "fund_target")
    encoded = json.encode(fields)
  }

  "{json.pretty(encoded)}\n"
}

fn fields_of(network_json: [u8]) -> Map<Text, json.RawJson> {
  json.decode<Map<Text, json.RawJson>>(network_json) catch _ { panic("a Network is a JSON object") }
}
