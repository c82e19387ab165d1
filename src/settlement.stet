// Ends the day: returns the spent points by meals served, and works out the new balances.
import ./apportion { apportion }
import ./bids { Pickup }
import ./day { Kilograms }
import ./last_resort { Handover, Unwon, hand_over }
import ./ledger { Account, Ledger, LostBid, ShortBid }
import ./network { Kitchen, Name, Network, Points }
import ./rules

// How one kitchen's points changed.
pub data Statement {
  kitchen: Name,
  opening: Points,
  spent: Points,
  bonus: Points,
  returned: Points,
  closing: Points,
}

// What remains of a load that was partly taken.
pub data Leftover { load: Name, kg: Kilograms, crates: Int }

pub data Settlement {
  // These three are in the order that the bids were decided.
  pickups: List<Pickup>,
  lost_bids: List<LostBid>,
  cut_short: List<ShortBid> = [],
  // These three are in the day's order. A load is unclaimed only if nobody took any of it, whether
  // by a bid or as the last resort.
  handovers: List<Handover> = [],
  unclaimed_loads: List<Name>,
  leftovers: List<Leftover> = [],
  // There's one for each kitchen, in the network's order.
  statements: List<Statement>,
  // The network with its new balances and this day's date, which the next day starts from.
  next: Network,
  // True if any of the day's loads has crates, even one that nobody took.
  has_crates: Bool = false,
}

pub fn close(ledger: Ledger) -> Settlement {
  proved require ledger.awards_each_once()
  spec network = ledger.network
  spec loads = ledger.loads_not_withheld()

  claim result.pickups == ledger.pickups and result.lost_bids == ledger.lost_bids
  claim result.cut_short == ledger.cut_short
  claim rules.every_load_is_accounted_for(
    ledger.pickups, result.handovers, result.unclaimed_loads, result.leftovers, ledger.day,
  )
  claim rules.everything_can_be_stored(ledger.pickups, result.handovers, ledger.day)
  claim rules.handovers_are_allowed(result.handovers, network, ledger.day)
  claim every handover in result.handovers { not ledger.withheld.has(handover.load) }
  claim rules.nothing_usable_stays_behind(
    loads, ledger.pickups, result.handovers, network, ledger.day,
  )
  claim rules.loads_are_handed_over_in_order(
    loads, ledger.pickups, result.handovers, network, ledger.day,
  )
  claim result.next.total_points() == network.total_points()
  claim rules.statements_add_up(result, network)
  claim rules.returns_follow_meals(result, network, ledger.day)
  claim rules.returns_are_rounded_fairly(result, ledger.day)
  claim rules.only_points_and_date_change(network, ledger.day, result.next)

  meals = ledger.network.kitchens.keys().map(name => ledger.day.reports[name].meals)
  prove meals.sum() == network.kitchens.keys().sum(name => ledger.day.meals_of(name))
  refunds = returns_by_meals(max(ledger.pool - ledger.network.fund_target, 0), meals)
  statements = statements_for(ledger.accounts, refunds)
  kitchens = with_closing_balances(ledger.network.kitchens, statements)
  prove every at, statement in statements {
    statement.kitchen == network.kitchens.key_at(at)
      and ledger.accounts.get(statement.kitchen) == ledger.accounts.value_at(at)
      and kitchens.get(statement.kitchen)?.points == statement.closing
      and meals[at] == ledger.day.meals_of(statement.kitchen)
  }

  prove statements.map(statement => statement.returned) == refunds
  prove statements.map(statement => ledger.day.meals_of(statement.kitchen)) == meals

  unwon = hand_over(ledger)
  Settlement {
    pickups: ledger.pickups,
    lost_bids: ledger.lost_bids,
    cut_short: ledger.cut_short,
    handovers: unwon.handovers,
    unclaimed_loads: ledger.day.loads.keys()
      .filter(name => unwon.kg_left[name] == ledger.day.loads[name].kg),
    leftovers: leftovers_in(ledger, unwon),
    statements,
    next: Network {
      ..ledger.network,
      kitchens,
      fund: ledger.pool - refunds.sum(),
      last_settled: ledger.day.date,
    },
    has_crates: ledger.day.loads.any((_, load) => load.crate_kg is not none),
  }
}

fn leftovers_in(ledger: Ledger, unwon: Unwon) -> List<Leftover> {
  proved require unwon.adds_up(ledger)
  claim result.all_distinct(leftover => leftover.load)
  claim every leftover in result {
    rules.is_left_over(leftover, ledger.pickups, unwon.handovers, ledger.day)
  }

  claim every name, load in ledger.day.loads {
    if load.crate_kg is not none
        and 0 < rules.kg_taken(name, ledger.pickups, unwon.handovers) < load.kg {
      result.any(leftover => leftover.load == name)
    }
  }

  var leftovers = List<Leftover>()
  for name, load in ledger.day.loads {
    invariant leftovers.all_distinct(leftover => leftover.load)
    invariant every leftover in leftovers {
      not _rest.has(leftover.load)
        and rules.is_left_over(leftover, ledger.pickups, unwon.handovers, ledger.day)
    }

    invariant every done, taken in ledger.day.loads {
      if not _rest.has(done)
          and taken.crate_kg is not none
          and 0 < rules.kg_taken(done, ledger.pickups, unwon.handovers) < taken.kg {
        leftovers.any(leftover => leftover.load == done)
      }
    }

    crate_kg = load.crate_kg else continue
    kg = unwon.kg_left[name]
    if 0 < kg < load.kg {
      leftovers.push(Leftover { load: name, kg, crates: kg / crate_kg })
    }
  }

  leftovers
}

fn statements_for(accounts: Map<Name, Account>, refunds: [Int]) -> List<Statement> {
  proved require refunds.size == accounts.size
  proved require every at, returned in refunds {
    returned >= 0 and accounts.value_at(at).balance() + returned <= Int.max_value()
  }

  claim result.map(statement => statement.kitchen) == accounts.keys()
  claim every at, statement in result { statement.is_for(accounts.value_at(at), refunds[at]) }
  claim result.sum(statement => statement.returned) == refunds.sum()
  claim result.sum(statement => statement.closing)
    == accounts.values().sum(account => account.balance()) + refunds.sum()

  var statements = List<Statement>()
  for at, returned in refunds {
    invariant statements.size == at
    invariant every i, done in statements {
      done.kitchen == accounts.key_at(i) and done.is_for(accounts.value_at(i), refunds[i])
    }

    Account { opening, spent, bonus, .. } = accounts.value_at(at)
    closing = opening - spent + bonus + returned
    statements.push(Statement {
      kitchen: accounts.key_at(at),
      opening,
      spent,
      bonus,
      returned,
      closing,
    })
  }

  statements
}

spec fn Statement.is_for(self, account: Account, returned: Int) -> Bool {
  @opening == account.opening
    and @spent == account.spent
    and @bonus == account.bonus
    and @returned == returned
    and @closing == @opening - @spent + @bonus + @returned
}

fn with_closing_balances(
  kitchens: Map<Name, Kitchen>,
  statements: [Statement],
) -> Map<Name, Kitchen> {
  proved require statements.map(statement => statement.kitchen) == kitchens.keys()
  claim result.keys() == kitchens.keys()
  claim every at, statement in statements { result.value_at(at).points == statement.closing }
  claim result.values().sum(kitchen => kitchen.points)
    == statements.sum(statement => statement.closing)
  claim every name, kitchen in kitchens { result.get(name)?.excludes == kitchen.excludes }

  var updated = copy kitchens
  for at, statement in statements { updated.value_at(at).points = statement.closing }

  updated
}

// If no meals were served, nothing is returned, and the points wait in the fund for another day.
fn returns_by_meals(points: Int, meals: [Int]) -> List<Int> {
  proved require points >= 0, meals.sum() <= Int.max_value(), every served in meals { served >= 0 }

  if meals.sum() == 0 { List.filled(meals.size, 0) } else { apportion(points, meals) }
}
