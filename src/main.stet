// The command, which settles one day's auction from two JSON files.
must only panic explicitly

import cli
import io
import system
import ./auction { Auction }
import ./day_file { DayFile, Request }
import ./network { Name, Network }
import ./network_file
import ./printout { printout, RefusedRequest }

// Settles a day's bids for donated food, and prints the pickups and the new balances.
data Options {
  network: cli.File,  // the kitchens and their points
  day: cli.File,      // the day's reports, loads and requests
  next: cli.File?,    // save the network with its new balances, in a file that doesn't exist yet
}

Options is cli.Cli { network as "NETWORK", day as "DAY", next as "--next FILE" }

data Failure { exit_code: u8, message: Text }

const invalid_input: u8 = 1
const unreadable_input: u8 = 2
const lost_output: u8 = 3

fn read_bytes(file: cli.File) -> List<u8> {
  io.read(file.path()) catch e { fail Failure { exit_code: unreadable_input, message: "{e}" } }
}

fn read_network(file: cli.File) -> Network {
  source = read_bytes(file)
  network_file.parse(source) catch e {
    fail Failure { exit_code: invalid_input, message: "{file.path()}: {e}" }
  }
}

fn read_day(file: cli.File) -> DayFile {
  source = read_bytes(file)
  day_file.parse(source) catch e {
    fail Failure { exit_code: invalid_input, message: "{file.path()}: {day_file.describe(e)}" }
  }
}

// It never replaces a file, so running a command twice can't charge the kitchens twice.
fn save_network(file: cli.File, network: Network) {
  io.save_new(file.path(), network_file.format(network)) catch e {
    fail Failure { exit_code: lost_output, message: "{e}" }
  }
}

// Returns the reason if the request is refused.
fn submit(edit auction: Auction, request: Request) -> Text? {
  name = Name.of(request.name) else return "its name is empty"
  match request.choices {
    :unreadable(reason) => return reason
    :bids(choices) => auction.submit(name, choices) catch refusal { return "{refusal}" }
  }

  none
}

fn run(options: Options) {
  network = read_network(options.network)
  DayFile { day, requests } = read_day(options.day)
  var auction = Auction.open(network, day) catch e {
    fail Failure { exit_code: invalid_input, message: "{e}" }
  }

  // One kitchen's mistake doesn't hold up everyone else's food.
  var refused = List<RefusedRequest>()
  for request in requests {
    if submit(edit auction, request) is some(reason) {
      refused.push(RefusedRequest { request: request.name, reason })
    }
  }

  settled = auction.settle()

  // Saving comes first, so that no pickups are announced for balances that were lost.
  if options.next is some(file) { save_network(file, settled.next) }
  io.with_stdout(add => add(printout(settled, refused))) catch e {
    fail Failure { exit_code: lost_output, message: "the output is incomplete: {e}" }
  }
}

fn main() -> u8 {
  options = cli.read<Options>("food-auction") catch e { return cli.report(e) }
  run(options) catch failure {
    return io.report(failure.exit_code, "food-auction: {system.unquoted_line(failure.message)}")
  }

  0
}
