// What changes from day to day: the loads on offer, and each kitchen's meals and free storage.
import json { Json }
import time { Date }
import ./foods { Food }
import ./network { Meals, Name, Network, Points }
import ./rules

pub type Capacity = Int where it >= 0, "can't be negative"
pub type Kilograms = Int where it >= 1, "must be at least 1"

// A load with no label would slip past every exclusion.
pub type Contents = List<Food> where not it.is_empty(), "must name at least one food"

pub type Storage = dry | chilled | frozen

pub data Load {
  contains: Contents,
  storage: Storage,
  kg: Kilograms,
  // The most that the network will pay to have this load hauled, if nobody takes it for less.
  max_bonus: Points = 0,
  // The weight of one crate, if the load can be split. No auction opens unless it's at least 1 and
  // divides `kg`.
  crate_kg: Int? = none,
}

// The kilograms that a kitchen has room for.
pub data Room { dry: Capacity = 0, chilled: Capacity = 0, frozen: Capacity = 0 }

// What a kitchen tells the network each day. `meals` is how many it has served since the last one.
pub data Report { meals: Meals, room: Room = Room {} }

pub data Day {
  reports: Map<Name, Report>,
  loads: Map<Name, Load>,
  date: Date? = none,
  // The kitchen that takes what nobody won, as far as its exclusions and its room allow.
  last_resort: Name? = none,
}

pub Load is Json
pub Report is Json

pub type DayError =
  | missing_date(last_settled: Date)
  | past_date(date: Date, last_settled: Date)
  | missing_report(Name)
  | unexpected_report(Name)
  | too_many_meals
  | uneven_crates(Name)
  | unknown_last_resort(Name)

DayError is Shown {
  fn text(self) -> Text {
    match self {
      :missing_date(last) => "the day needs a date, since the network's last_settled is {last}"
      :past_date(date, last) =>
        "the day's date, {date}, isn't after the network's last_settled, {last}"
      :missing_report(name) => "there's no report from \"{name}\""
      :unexpected_report(name) => "there's a report from \"{name}\", which isn't in the network"
      :too_many_meals => "the meals add up to more than 64 bits can hold"
      :uneven_crates(load) => "the crate_kg of \"{load}\" must be at least 1 and divide its kg"
      :unknown_last_resort(name) => "the last_resort, \"{name}\", isn't in the network"
    }
  }
}

// Returns how many crates make up this weight, or none if the load has no crates.
internal fn Load.crates_in(self, kg: Capacity) -> Int? {
  proved require rules.is_whole_crates(kg, self)
  claim rules.counts_crates(result, kg, self)

  @crate_kg.map(crate_kg => kg / crate_kg)
}

pub fn Room.for_storage(self, storage: Storage) -> edit Capacity {
  match storage {
    :dry => @dry
    :chilled => @chilled
    :frozen => @frozen
  }
}

pub spec fn Day.meals_of(self, kitchen: Name) -> Int { @reports.get(kitchen)?.meals else 0 }

// What the two `validate` methods guarantee: the reports are from exactly the network's kitchens,
// any last resort is one of them, the totals fit in an Int, and a load with crates is a whole
// number of them.
pub spec fn Day.is_valid_for(self, network: Network) -> Bool {
  (every name, _ in network.kitchens { @reports.has(name) })
    and (every name, _ in @reports { network.kitchens.has(name) })
    and (if @last_resort is some(name) { network.kitchens.has(name) } else { true })
    and network.kitchens.keys().sum(name => @meals_of(name)) <= Int.max_value()
    and network.total_points() <= Int.max_value()
    and every _, load in @loads { rules.is_whole_crates(load.kg, load) }
}

// Every kitchen has to report, even a closed one. Otherwise one that was left out by mistake would
// lose its share of the day's points, and nobody would be told.
internal fn Day.validate(self, network: Network) {
  spec is_new_and_listed =
    rules.is_new_day(self, network) and rules.labels_loads_with_listed_foods(self, network)
  claim if succeeds and network.total_points() <= Int.max_value() { @is_valid_for(network) }
  claim if succeeds { is_new_and_listed }
  claim if @is_valid_for(network) and is_new_and_listed { succeeds }

  if network.last_settled is some(last) {
    date = @date else fail DayError.missing_date(last)
    if date <= last { fail DayError.past_date(date, last) }
  }

  for name, _ in network.kitchens {
    if not @reports.has(name) { fail DayError.missing_report(name) }
  }

  for name, _ in @reports {
    if not network.kitchens.has(name) { fail DayError.unexpected_report(name) }
  }

  if @last_resort is some(name) and not network.kitchens.has(name) {
    fail DayError.unknown_last_resort(name)
  }

  meals = network.kitchens.keys().sum(name => i128(@reports[name].meals))
  if meals > Int.max_value() { fail DayError.too_many_meals }

  for name, load in @loads {
    for food in load.contains { network.validate_food(food) }
    if load.crate_kg is some(crate_kg) and (crate_kg < 1 or load.kg % crate_kg != 0) {
      fail DayError.uneven_crates(name)
    }
  }
}
