// Hands what nobody won to the day's kitchen of last resort. It only reads the ledger, so it can't
// change a bid's result or a balance.
import ./day { Capacity, Kilograms, Load }
import ./ledger { Ledger }
import ./network { Name }

// What the last resort collects of one load, with no bid, price or bonus.
pub data Handover {
  load: Name,
  kitchen: Name,
  kg: Kilograms,
  crates: Int? = none,  // This is none if the load has no crates.
}

// What became of the food that nobody won. `kg_left` is how much of each load stays behind.
pub data Unwon { handovers: List<Handover> = [], kg_left: Map<Name, Capacity> }

// Like any kitchen, the last resort gets no food that it has excluded or has no room left for.
pub fn hand_over(ledger: Ledger) -> Unwon {
  var unwon = Unwon { kg_left: ledger.kg_left }
  kitchen = ledger.day.last_resort else return unwon

  var room = copy ledger.accounts[kitchen].room_left
  for name, load in ledger.day.loads {
    if ledger.network.kitchens[kitchen].excludes_any(load.contains) { continue }

    kg = kg_that_fits(load, unwon.kg_left[name], room.for_storage(load.storage))
    if kg == 0 { continue }

    room.for_storage(load.storage) -= kg
    unwon.kg_left[name] -= kg
    unwon.handovers.push(Handover { load: name, kitchen, kg, crates: load.crates_in(kg) })
  }

  unwon
}

// A load can only be split by the crate.
fn kg_that_fits(load: Load, kg_left: Capacity, room: Capacity) -> Capacity {
  if kg_left <= room { return kg_left }

  crate_kg = load.crate_kg else return 0
  room / crate_kg * crate_kg
}
