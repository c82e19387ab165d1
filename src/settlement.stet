// Ends the day: returns the spent points by meals served, and works out the new balances.
import ./apportion { apportion }
import ./bids { Pickup }
import ./ledger { Ledger, LostBid }
import ./network { Name, Network, Points }

// How one kitchen's points changed.
pub data Statement {
  kitchen: Name,
  opening: Points,
  spent: Points,
  bonus: Points,
  returned: Points,
  closing: Points,
}

pub data Settlement {
  // These two are in the order that the bids were decided.
  pickups: List<Pickup>,
  lost_bids: List<LostBid>,
  unclaimed_loads: List<Name>,
  // There's one for each kitchen, in the network's order.
  statements: List<Statement>,
  // The network with its new balances, which the next day starts from.
  next: Network,
}

pub fn close(ledger: Ledger) -> Settlement {
  claim result.pickups == ledger.pickups
  claim every name, _ in ledger.day.loads {
    result.unclaimed_loads.has(name) != ledger.taken_loads.has(name)
  }

  names = ledger.network.kitchens.keys()
  surplus = max(ledger.pool - ledger.network.fund_target, 0)
  returns = returns_by_meals(surplus, names.map(name => ledger.day.reports[name].meals))

  var next = copy ledger.network, statements = List<Statement>()
  next.fund = ledger.pool - returns.sum()
  for at, name in names {
    account = ledger.accounts[name]
    closing = account.opening - account.spent + account.bonus + returns[at]
    next.kitchens[name].points = closing
    statements.push(Statement {
      kitchen: name,
      opening: account.opening,
      spent: account.spent,
      bonus: account.bonus,
      returned: returns[at],
      closing,
    })
  }

  Settlement {
    pickups: ledger.pickups,
    lost_bids: ledger.lost_bids,
    unclaimed_loads: ledger.day.loads.keys().filter(load => not ledger.taken_loads.has(load)),
    statements,
    next,
  }
}

// If no meals were served, nothing is returned, and the points wait in the fund for another day.
fn returns_by_meals(points: Int, meals: [Int]) -> List<Int> {
  proved require points >= 0, every served in meals { served >= 0 }

  if meals.sum() == 0 { List.filled(meals.size, 0) } else { apportion(points, meals) }
}
