// Hands what nobody won to the day's kitchen of last resort. It only reads the ledger, so it can't
// change a bid's result or a balance.
import ./bids { Pickup }
import ./day { Capacity, Day, Kilograms, Load }
import ./ledger { Ledger }
import ./network { Name, Network }
import ./rules

// What the last resort collects of one load, with no bid, price or bonus.
pub data Handover {
  load: Name,
  kitchen: Name,
  kg: Kilograms,
  crates: Int? = none,  // This is none if the load has no crates.
}

// What became of the food that nobody won. `kg_left` is how much of each load stays behind.
pub data Unwon { handovers: List<Handover> = [], kg_left: Map<Name, Capacity> }

// True if what stays behind of each load is all that wasn't taken: whole crates, or else all of the
// load or none.
pub spec fn Unwon.adds_up(self, ledger: Ledger) -> Bool {
  every name, load in ledger.day.loads {
    @kg_left.get(name) is some(kg)
      and kg == load.kg - rules.kg_taken(name, ledger.pickups, @handovers)
      and is_whole(kg, load)
  }
}

spec fn is_whole(kg: Int, load: Load) -> Bool {
  if load.crate_kg is not none { rules.is_whole_crates(kg, load) } else { kg == 0 or kg == load.kg }
}

// Like any kitchen, the last resort gets no food that it has excluded or has no room left for. Nor
// does it get any of a load that the ledger withholds.
pub fn hand_over(ledger: Ledger) -> Unwon {
  proved require ledger.awards_each_once()
  spec network = ledger.network
  spec day = ledger.day
  spec pickups = ledger.pickups
  spec loads = ledger.loads_not_withheld()

  claim result.adds_up(ledger)
  claim rules.handovers_are_allowed(result.handovers, network, day)
  claim rules.everything_can_be_stored(pickups, result.handovers, day)
  claim every handover in result.handovers { not ledger.withheld.has(handover.load) }
  claim rules.nothing_usable_stays_behind(loads, pickups, result.handovers, network, day)
  claim rules.loads_are_handed_over_in_order(loads, pickups, result.handovers, network, day)

  proof bids_leave_whole_crates(ledger)
  var unwon = Unwon { kg_left: ledger.kg_left }
  kitchen = ledger.day.last_resort else {
    proof every_load_is_passed_over(loads, pickups, network, day)
    return unwon
  }

  var room = copy ledger.accounts[kitchen].room_left
  names = ledger.loads_not_withheld()
  for at, name in names {
    invariant unwon.adds_up(ledger) and rules.handovers_are_allowed(unwon.handovers, network, day)
    invariant every handover in unwon.handovers { not ledger.withheld.has(handover.load) }
    invariant room.dry == rules.spare_room(kitchen, :dry, pickups, unwon.handovers, day)
    invariant room.chilled == rules.spare_room(kitchen, :chilled, pickups, unwon.handovers, day)
    invariant room.frozen == rules.spare_room(kitchen, :frozen, pickups, unwon.handovers, day)
    invariant every done in names[..at] {
      not rules.could_hand_over_more(done, pickups, unwon.handovers, network, day)
    }

    invariant rules.loads_are_handed_over_in_order(
      names[..at],
      pickups,
      unwon.handovers,
      network,
      day,
    )

    load = ledger.day.loads[name]
    if ledger.network.kitchens[kitchen].excludes_any(load.contains) { continue }

    kg = kg_that_fits(load, unwon.kg_left[name], room.for_storage(load.storage))
    if kg == 0 { continue }

    room.for_storage(load.storage) -= kg
    unwon.kg_left[name] -= kg
    unwon.handovers.push(Handover { load: name, kitchen, kg, crates: load.crates_in(kg) })
  }

  unwon
}

// A load can only be split by the crate.
fn kg_that_fits(load: Load, kg_left: Capacity, room: Capacity) -> Capacity {
  proved require is_whole(kg_left, load)
  claim result <= min(kg_left, room) and is_whole(result, load) and is_whole(kg_left - result, load)
  claim result + (load.crate_kg else load.kg) > min(kg_left, room)

  if kg_left <= room { return kg_left }

  crate_kg = load.crate_kg else return 0
  room / crate_kg * crate_kg
}

proof fn every_load_is_passed_over(loads: [Name], pickups: [Pickup], network: Network, day: Day) {
  require day.last_resort is none
  claim rules.loads_are_handed_over_in_order(loads, pickups, [], network, day)
}

proof fn bids_leave_whole_crates(ledger: Ledger) {
  require ledger.awards_each_once()
  claim every name, load in ledger.day.loads {
    is_whole(load.kg - rules.kg_collected(name, ledger.pickups), load)
  } by {
    if load.crate_kg is some(crate_kg) { whole_crates_add_up(name, crate_kg, ledger.pickups) }
  }
}

proof fn whole_crates_add_up(load: Str, crate_kg: Int, pickups: [Pickup]) {
  require every pickup in pickups {
    pickup.load != load or pickup.kg == (pickup.crates else 0) * crate_kg
  }

  claim rules.kg_collected(load, pickups)
    == pickups.sum(pickup => if pickup.load == load { pickup.crates else 0 } else { 0 }) * crate_kg
}
