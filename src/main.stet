// The command, which settles one day's auction from two JSON files.
must only panic explicitly

import cli
import io
import json { Json }
import system
import ./auction { Auction }
import ./bids { Bid }
import ./day { Day, Load, Report }
import ./network { Name, Network }
import ./printout { printout, RefusedRequest }

// Settles a day's bids for donated food, and prints the pickups and the new balances.
data Options {
  network: cli.File,  // the kitchens and their points
  day: cli.File,      // the day's reports, loads and requests
  next: cli.File?,    // save the network with its new balances, in a file that doesn't exist yet
}

Options is cli.Cli { network as "NETWORK", day as "DAY", next as "--next FILE" }

data DayFile is Json {
  reports: Map<Name, Report>,
  loads: Map<Name, Load>,
  requests: Map<Name, List<Bid>>,
}

data Failure { exit_code: u8, message: Text }

const invalid_input: u8 = 1
const unreadable_input: u8 = 2
const lost_output: u8 = 3

// It's strict, because a misspelled "excludes" would otherwise be skipped.
fn read_json<T: Json + Owned>(file: cli.File) -> T {
  contents = io.read(file.path()) catch e {
    fail Failure { exit_code: unreadable_input, message: "{e}" }
  }

  json.decode_strict<T>(contents) catch e {
    fail Failure { exit_code: invalid_input, message: "{file.path()}: {e}" }
  }
}

// It never replaces a file, so running a command twice can't charge the kitchens twice.
fn save_network(file: cli.File, network: Network) {
  io.save_new(file.path(), "{json.pretty(json.encode(network))}\n") catch e {
    fail Failure { exit_code: lost_output, message: "{e}" }
  }
}

fn run(options: Options) {
  network = read_json<Network>(options.network)
  DayFile { reports, loads, requests } = read_json<DayFile>(options.day)
  var auction = Auction.open(network, Day { reports, loads }) catch e {
    fail Failure { exit_code: invalid_input, message: "{e}" }
  }

  // One kitchen's mistake doesn't hold up everyone else's food.
  var refused = List<RefusedRequest>()
  for request, choices in requests {
    auction.submit(request, choices) catch refusal {
      refused.push(RefusedRequest { request, refusal })
    }
  }

  settled = auction.settle()

  // Saving comes first, so that no pickups are announced for balances that were lost.
  if options.next is some(file) { save_network(file, settled.next) }
  io.with_stdout(add => add(printout(settled, refused))) catch e {
    fail Failure { exit_code: lost_output, message: "the output is incomplete: {e}" }
  }
}

fn main() -> u8 {
  options = cli.read<Options>("food-auction") catch e { return cli.report(e) }
  run(options) catch failure {
    return io.report(failure.exit_code, "food-auction: {system.unquoted_line(failure.message)}")
  }

  0
}
