{
  "reports": {
    "temple": { "meals": 400, "room": { "dry": 600, "chilled": 100 } },
    "shelter": { "meals": 420, "room": { "dry": 700, "frozen": 100 } },
    "school": { "meals": 100, "room": { "frozen": 120 } },
    "seniors": { "meals": 80, "room": { "frozen": 80 } }
  },
  "loads": {
    "rice": { "contains": ["rice"], "storage": "dry", "kg": 400, "crate_kg": 25 },
    "lentils": { "contains": ["lentils"], "storage": "dry", "kg": 300 },
    "chicken": { "contains": ["meat/chicken"], "storage": "frozen", "kg": 200, "crate_kg": 20 },
    "yogurt": { "contains": ["dairy"], "storage": "chilled", "kg": 150, "crate_kg": 10 },
    "pickles": { "contains": ["pickles"], "storage": "dry", "kg": 250, "crate_kg": 25, "max_bonus": 40 }
  },
  "requests": {
    "temple-staple": [
      { "load": "rice", "shares": [{ "kitchen": "temple", "points": 150 }] },
      { "load": "lentils", "shares": [{ "kitchen": "temple", "points": 120 }] }
    ],
    "temple-yogurt": [{ "load": "yogurt", "kitchen": "temple", "crates": 15, "points_per_crate": 2 }],
    "shelter-rice": [{ "load": "rice", "shares": [{ "kitchen": "shelter", "points": 180 }] }],
    "shelter-haul": [{ "load": "pickles", "shares": [{ "kitchen": "shelter", "points": -25 }] }],
    "neighbors": [
      {
        "load": "chicken",
        "shares": [
          { "kitchen": "school", "points": 90, "kg": 120 },
          { "kitchen": "seniors", "points": 60, "kg": 80 }
        ]
      }
    ]
  }
}
