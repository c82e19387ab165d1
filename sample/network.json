{
  "foods": ["rice", "lentils", "pickles", "dairy", "meat", "meat/chicken"],
  "kitchens": {
    "temple": { "points": 400, "excludes": ["meat"] },
    "shelter": { "points": 500 },
    "school": { "points": 120 },
    "seniors": { "points": 130 }
  },
  "fund": 50,
  "fund_target": 50,
  "small_kitchen_meals": 150
}
