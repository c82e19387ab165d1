// What a food network keeps from one day to the next.
import json { Json }
import ./foods { Food }
import ./rules

pub type Name = Text where not it.is_empty(), "can't be empty"
pub type Points = Int where it >= 0, "can't be negative"
pub type Meals = Int where it >= 0, "can't be negative"

pub data Kitchen { points: Points, excludes: List<Food> = [] }

pub data Network {
  // Every food that a kitchen or a load may name. Without this list, a misspelled food would slip
  // past an exclusion.
  foods: List<Food>,
  kitchens: Map<Name, Kitchen>,
  // The points that no kitchen holds. They pay for bonuses that the day's spending doesn't cover.
  fund: Points = 0,
  // The fund is refilled to this level before any points are returned to the kitchens.
  fund_target: Points = 0,
  // The most meals that a kitchen can report and still join that day's joint bids.
  small_kitchen_meals: Meals? = none,
}

pub Network is Json { is_saved = true }

pub type NetworkError = unlisted_food(Text) | too_many_points

NetworkError is Shown {
  fn text(self) -> Text {
    match self {
      :unlisted_food(food) => "the network's foods don't include \"{food}\""
      :too_many_points => "the points add up to more than 64 bits can hold"
    }
  }
}

pub spec fn Network.total_points(self) -> Int {
  @kitchens.values().sum(kitchen => kitchen.points) + @fund
}

pub spec fn Network.lists(self, food: Str) -> Bool {
  any listed in @foods { listed == food }
}

pub fn Network.validate(self) {
  claim succeeds == (rules.lists_its_foods(self) and @total_points() <= Int.max_value())

  for food in @foods {
    if foods.group_of(food) is some(group) { @validate_food(group) }
  }

  for _, kitchen in @kitchens {
    for food in kitchen.excludes { @validate_food(food) }
  }

  total = @kitchens.values().sum(kitchen => i128(kitchen.points)) + @fund
  if total > Int.max_value() { fail NetworkError.too_many_points }
}

pub fn Network.validate_food(self, food: Str) {
  if not @foods.any(listed => listed == food) { fail NetworkError.unlisted_food(food) }
}

pub fn Network.is_small(self, meals: Meals) -> Bool {
  limit = @small_kitchen_meals else return true
  meals <= limit
}

pub fn Kitchen.excludes_any(self, contents: [Food]) -> Bool {
  claim result == any food in contents {
    any excluded in @excludes { foods.overlaps(food, excluded) }
  }

  contents.any(food => @excludes.any(excluded => foods.overlaps(food, excluded)))
}
