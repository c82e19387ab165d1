// What a food network keeps from one day to the next.
import json { Json }
import time { Date }
import ./foods { Food }
import ./rules

pub type Name = Text where not it.is_empty(), "can't be empty"
pub type Points = Int where it >= 0, "can't be negative"
pub type Meals = Int where it >= 0, "can't be negative"

pub data Kitchen { points: Points, excludes: List<Food> = [] }

pub data Network {
  // Every food that a kitchen or a load may name. Without this list, a misspelled food would slip
  // past an exclusion.
  foods: List<Food>,
  kitchens: Map<Name, Kitchen>,
  // The points that no kitchen holds. They pay for bonuses that the day's spending doesn't cover.
  fund: Points = 0,
  // The fund is refilled to this level before any points are returned to the kitchens.
  fund_target: Points = 0,
  // The most meals that a kitchen can report and still join that day's joint bids.
  small_kitchen_meals: Meals? = none,
  // The date of the latest day that was settled. Once there is one, every day needs a later date.
  last_settled: Date? = none,
}

pub Network is Json { is_saved = true }

pub type NetworkError =
  | unlisted_food(Text)
  | two_spellings(Food, Food)
  | missing_group(short: Food, full: Food)
  | too_many_points

NetworkError is Shown {
  fn text(self) -> Text {
    match self {
      :unlisted_food(food) => "the network's foods don't include \"{food}\""
      :two_spellings(a, b) => "the network lists one food as both \"{a}\" and \"{b}\""
      :missing_group(short, full) =>
        "the network lists \"{short}\" with no group, though it also lists \"{full}\""
      :too_many_points => "the points add up to more than 64 bits can hold"
    }
  }
}

pub spec fn Network.total_points(self) -> Int {
  @kitchens.values().sum(kitchen => kitchen.points) + @fund
}

pub spec fn Network.lists(self, food: Str) -> Bool {
  any listed in @foods { listed == food }
}

internal fn Network.validate(self) {
  spec has_clear_foods = rules.lists_its_foods(self)
    and rules.spells_each_food_one_way(self)
    and rules.keeps_each_food_in_its_group(self)
  claim succeeds == (has_clear_foods and @total_points() <= Int.max_value())

  for food in @foods {
    if foods.group_of(food) is some(group) { @validate_food(group) }
  }

  for _, kitchen in @kitchens {
    for food in kitchen.excludes { @validate_food(food) }
  }

  @validate_spellings()
  @validate_groups()

  total = @kitchens.values().sum(kitchen => i128(kitchen.points)) + @fund
  if total > Int.max_value() { fail NetworkError.too_many_points }
}

internal fn Network.validate_food(self, food: Str) {
  if not @foods.any(listed => listed == food) { fail NetworkError.unlisted_food(food) }
}

// Exclusions compare names exactly, so one of "meat" would let "Meat/pork" through. Every group is
// listed, which means that "Meat" is here to be found.
fn Network.validate_spellings(self) {
  claim succeeds == rules.spells_each_food_one_way(self)

  var spellings = Map<List<Text>, Food>()
  for at, food in @foods {
    invariant every done in @foods[..at] { spellings.get(foods.spelling_key(done)) == done }
    invariant every known, name in spellings {
      known == foods.spelling_key(name) and @foods.has(name)
    }

    key = foods.spelling_key(food)
    if spellings.get(key) is some(other) and other != food {
      fail NetworkError.two_spellings(other, food)
    }

    spellings[key] = food
  }
}

// An exclusion of "meat" would also let "pork" through, if that were listed beside "meat/pork".
fn Network.validate_groups(self) {
  claim succeeds == rules.keeps_each_food_in_its_group(self)

  var ungrouped = Map<Text, Food>()
  for at, food in @foods {
    invariant every done in @foods[..at] {
      if foods.spelling_key(done) is [name] { ungrouped.has(name) }
    }

    invariant every name, short in ungrouped {
      foods.spelling_key(short) == [name] and @foods.has(short)
    }

    if foods.spelling_key(food) is [name] { ungrouped[name] = food }
  }

  for food in @foods {
    [group, .., name] = foods.spelling_key(food) else continue
    if name != group and ungrouped.get(name) is some(short) {
      fail NetworkError.missing_group(short, food)
    }
  }
}

pub fn Network.is_small(self, meals: Meals) -> Bool {
  limit = @small_kitchen_meals else return true
  meals <= limit
}

pub fn Kitchen.excludes_any(self, contents: [Food]) -> Bool {
  claim result == any food in contents {
    any excluded in @excludes { foods.overlaps(food, excluded) }
  }

  contents.any(food => @excludes.any(excluded => foods.overlaps(food, excluded)))
}
