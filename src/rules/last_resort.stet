// What the kitchen of last resort is handed, of the loads that aren't withheld from it.
part of rules

// Only the kitchen that the day names gets food with no bid. It gets none that it has excluded, and
// no part of a crate.
pub spec fn handovers_are_allowed(handovers: [Handover], network: Network, day: Day) -> Bool {
  every handover in handovers {
    day.last_resort == handover.kitchen
      and accepts(handover.kitchen, handover.load, network, day)
      and day.loads.get(handover.load) is some(load)
      and counts_crates(handover.crates, handover.kg, load)
  }
}

// However these loads were handed over, none of them that the last resort could still use goes to
// waste.
pub spec fn nothing_usable_stays_behind(
  loads: [Name],
  pickups: [Pickup],
  handovers: [Handover],
  network: Network,
  day: Day,
) -> Bool {
  every name in loads {
    not could_hand_over_more(name, pickups, handovers, network, day)
  }
}

// Each load in its turn adds one handover or none, and leaves nothing that the last resort could
// take at that point. The list holds nothing else.
pub spec fn loads_are_handed_over_in_order(
  loads: [Name],
  pickups: [Pickup],
  handovers: [Handover],
  network: Network,
  day: Day,
) -> Bool {
  load = loads.last() else return handovers.is_empty()
  earlier = loads[..loads.size - 1]
  is_taken = handovers.last() is some(handover)
    and handover.load == load
    and loads_are_handed_over_in_order(
      earlier,
      pickups,
      handovers[..handovers.size - 1],
      network,
      day,
    )
  is_passed_over = loads_are_handed_over_in_order(earlier, pickups, handovers, network, day)
  (is_taken or is_passed_over) and not could_hand_over_more(load, pickups, handovers, network, day)
}

// The terms that those rules use.

// True if the last resort could have one more crate of a load, or all of one that has no crates.
pub spec fn could_hand_over_more(
  name: Name,
  pickups: [Pickup],
  handovers: [Handover],
  network: Network,
  day: Day,
) -> Bool {
  kitchen = day.last_resort else return false
  load = day.loads.get(name) else return false
  kg = load.crate_kg else load.kg
  accepts(kitchen, name, network, day)
    and kg_taken(name, pickups, handovers) + kg <= load.kg
    and kg <= spare_room(kitchen, load.storage, pickups, handovers, day)
}
