// How the balances change, and what else the next network keeps.
part of rules

// This doesn't count bonuses or returns, which only arrive after the bids are paid.
pub spec fn nobody_overspends(pickups: [Pickup], network: Network) -> Bool {
  every name, kitchen in network.kitchens { spent_by(name, pickups) <= kitchen.points }
}

// Each kitchen's new balance is explained by its own pickups and its return, and by nothing else.
pub spec fn statements_add_up(settled: Settlement, network: Network) -> Bool {
  settled.statements.map(statement => statement.kitchen) == network.kitchens.keys()
    and every statement in settled.statements {
      name = statement.kitchen
      network.kitchens.get(name)?.points == statement.opening
        and statement.spent == spent_by(name, settled.pickups)
        and statement.bonus == bonus_of(name, settled.pickups)
        and statement.closing
          == statement.opening - statement.spent + statement.bonus + statement.returned
        and settled.next.kitchens.get(name)?.points == statement.closing
    }
}

// All that the fund doesn't need is returned, unless no meals were served.
pub spec fn returns_follow_meals(settled: Settlement, network: Network, day: Day) -> Bool {
  meals = network.kitchens.keys().sum(name => day.meals_of(name))
  pool = network.fund + settled.pickups.sum(pickup => pickup.points)
  due = if meals == 0 { 0 } else { max(pool - network.fund_target, 0) }

  settled.statements.sum(statement => statement.returned) == due
    and settled.next.fund == pool - due
    and every statement in settled.statements {
      meals == 0 or is_fair_share(statement.returned, due, day.meals_of(statement.kitchen), meals)
    }
}

// Points left over from rounding go to the kitchens that it cost most, and in a tie to the first.
pub spec fn returns_are_rounded_fairly(settled: Settlement, day: Day) -> Bool {
  returned = settled.statements.map(statement => statement.returned)
  meals = settled.statements.map(statement => day.meals_of(statement.kitchen))
  meals.sum() == 0 or is_rounded_fairly(returned, returned.sum(), meals)
}

// In particular, no kitchen loses its exclusions overnight.
pub spec fn only_points_and_date_change(network: Network, day: Day, next: Network) -> Bool {
  identical(next, Network {
    ..network,
    kitchens: next.kitchens,
    fund: next.fund,
    last_settled: day.date,
  })
    and next.kitchens.keys() == network.kitchens.keys()
    and every name, kitchen in network.kitchens {
      next.kitchens.get(name)?.excludes == kitchen.excludes
    }
}
