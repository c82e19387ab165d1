// When an auction opens: the network's foods, the day's labels and its date.
part of rules

// True if every exclusion is of a listed food, and so is every listed food's group.
pub spec fn lists_its_foods(network: Network) -> Bool {
  (every _, kitchen in network.kitchens {
    every food in kitchen.excludes { network.lists(food) }
  })
    and every food in network.foods {
      if foods.group_of(food) is some(group) { network.lists(group) }
    }
}

pub spec fn spells_each_food_one_way(network: Network) -> Bool {
  every a in network.foods {
    every b in network.foods { a == b or foods.spelling_key(a) != foods.spelling_key(b) }
  }
}

// True if no food without a group is named like the last part of a food outside its own group.
pub spec fn keeps_each_food_in_its_group(network: Network) -> Bool {
  every a in network.foods {
    every b in network.foods {
      short = foods.spelling_key(a)
      full = foods.spelling_key(b)
      if short.size == 1 and full.last() == short.first() { full.first() == short.first() }
    }
  }
}

pub spec fn labels_loads_with_listed_foods(day: Day, network: Network) -> Bool {
  every _, load in day.loads {
    every food in load.contains { network.lists(food) }
  }
}

// An undated day could be any day, so it's new only to a network that has settled no date.
pub spec fn is_new_day(day: Day, network: Network) -> Bool {
  if day.date is some(date) { not is_past(date, network) } else { network.last_settled is none }
}

// True if the network has settled this date or a later one.
pub spec fn is_past(date: Date, network: Network) -> Bool {
  network.last_settled is some(last) and date <= last
}
