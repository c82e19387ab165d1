// Offers a network one day after another, with dates in any order, and remembers which it settled.
import time { Date }
import ./auction { Auction }
import ./day { Day, DayError }
import ./fixtures { fixture_day, fixture_network, solo }

// There are few, so that they often repeat, and a later one may have a smaller month or day.
type Year = Int where 2026 <= it <= 2028
type Small = Int where 1 <= it <= 3
data Written { year: Year, month: Small, day: Small }

fn Written.number(self) -> Int { @year * 10_000 + @month * 100 + @day }

test "a day is settled exactly when it can't be one that's settled already" (days: List<Written?>) {
  var network = fixture_network(), settled = List<Written>()
  for written in days {
    is_new = settled.all(past => written is some(today) and today.number() > past.number())
    date = if written is some(today) { Date.of(today.year, today.month, today.day) } else { none }

    var auction = Auction.open(network, Day { ..fixture_day(), date }) catch _ {
      expect not is_new
      continue
    }

    expect is_new
    auction.submit("dinner", [solo("temple", "rice", 5)])
    network = auction.settle().next
    if written is some(today) { settled.push(today) }
  }
}

fn january(day: Int) -> Date { Date.of(2027, 1, day) else panic("January has 31 days") }

fn on(date: Date?) -> Day { Day { ..fixture_day(), date } }

test "an auction doesn't open on a settled date, an earlier one or none" {
  network = Auction.open(fixture_network(), on(january(11))).settle().next
  expect network.last_settled == january(11)

  date = january(each(10, 11))
  expect Auction.open(network, on(date)) fails DayError.past_date(date, january(11))
  expect Auction.open(network, on(none)) fails DayError.missing_date(january(11))
}
