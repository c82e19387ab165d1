// Where food may go: exclusions, room and crates, and that no kilogram goes missing.
part of rules

// True if the load and the kitchen exist, and the kitchen has excluded nothing in the load.
pub spec fn accepts(kitchen_name: Name, load_name: Name, network: Network, day: Day) -> Bool {
  network.kitchens.get(kitchen_name) is some(kitchen)
    and day.loads.get(load_name) is some(load)
    and every food in load.contains {
      every excluded in kitchen.excludes { not foods.overlaps(food, excluded) }
    }
}

pub spec fn everything_can_be_stored(pickups: [Pickup], handovers: [Handover], day: Day) -> Bool {
  every name, _ in day.reports {
    spare_room(name, :dry, pickups, handovers, day) >= 0
      and spare_room(name, :chilled, pickups, handovers, day) >= 0
      and spare_room(name, :frozen, pickups, handovers, day) >= 0
  }
}

pub spec fn no_crate_is_broken(pickups: [Pickup], day: Day) -> Bool {
  every pickup in pickups {
    day.loads.get(pickup.load) is some(load) and counts_crates(pickup.crates, pickup.kg, load)
  }
}

// Each load is collected exactly once, to the kilogram, or else listed once, as unclaimed or with
// what's left over.
pub spec fn every_load_is_accounted_for(
  pickups: [Pickup],
  handovers: [Handover],
  unclaimed: [Name],
  leftovers: [Leftover],
  day: Day,
) -> Bool {
  unclaimed.all_distinct(name => name)
    and leftovers.all_distinct(leftover => leftover.load)
    and (every name in unclaimed { day.loads.has(name) })
    and (every leftover in leftovers { is_left_over(leftover, pickups, handovers, day) })
    and every name, load in day.loads {
      kg = kg_taken(name, pickups, handovers)
      if unclaimed.has(name) {
        kg == 0
      } else {
        kg == load.kg or leftovers.any(leftover => leftover.load == name)
      }
    }
}

// The terms that those rules use.

// The room that a kitchen reported, less all that it collects.
pub spec fn spare_room(
  kitchen: Name,
  storage: Storage,
  pickups: [Pickup],
  handovers: [Handover],
  day: Day,
) -> Int {
  report = day.reports.get(kitchen) else return 0
  reported = match storage {
    :dry => report.room.dry
    :chilled => report.room.chilled
    :frozen => report.room.frozen
  }

  reported
    - kg_stored_by(kitchen, storage, pickups, day)
    - kg_handed_to(kitchen, storage, handovers, day)
}

// True if it's all that remains of a load that was partly taken, in whole crates.
pub spec fn is_left_over(
  leftover: Leftover,
  pickups: [Pickup],
  handovers: [Handover],
  day: Day,
) -> Bool {
  day.loads.get(leftover.load) is some(load)
    and leftover.kg < load.kg
    and leftover.kg == load.kg - kg_taken(leftover.load, pickups, handovers)
    and counts_crates(leftover.crates, leftover.kg, load)
}
