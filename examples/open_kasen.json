{
  "title": "A Summer Kasen",
  "plan": {
    "positions": [
      {"length": "long", "seasons": ["summer"]},
      {"length": "short", "seasons": ["summer"]},
      {"length": "long"},
      {"length": "short"},
      {"length": "long", "seasons": ["autumn"], "reserved_for": "moon"},
      {"length": "short"},
      {"length": "long"},
      {"length": "short"},
      {"length": "long"},
      {"length": "short"},
      {"length": "long"},
      {"length": "short"},
      {"length": "long", "reserved_for": "moon"},
      {"length": "short"},
      {"length": "long"},
      {"length": "short"},
      {"length": "long", "seasons": ["spring"], "reserved_for": "blossom"},
      {"length": "short"},
      {"length": "long"},
      {"length": "short"},
      {"length": "long"},
      {"length": "short"},
      {"length": "long"},
      {"length": "short"},
      {"length": "long"},
      {"length": "short"},
      {"length": "long"},
      {"length": "short"},
      {"length": "long", "seasons": ["autumn"], "reserved_for": "moon"},
      {"length": "short"},
      {"length": "long"},
      {"length": "short"},
      {"length": "long"},
      {"length": "short"},
      {"length": "long", "seasons": ["spring"], "reserved_for": "blossom"},
      {"length": "short", "seasons": ["spring"]}
    ],
    "spacing": [
      {"topics": ["moon"], "gap": 5},
      {"topics": ["blossom"], "gap": 7},
      {"topics": ["moon", "sun", "star"], "gap": 3},
      {"topics": ["rain", "snow", "dew", "frost"], "gap": 2},
      {"topics": ["rain"], "gap": 3},
      {"topics": ["snow"], "gap": 7},
      {"topics": ["mist", "cloud", "smoke"], "gap": 2},
      {"topics": ["blossom", "tree", "grass"], "gap": 2},
      {"topics": ["bird", "beast", "insect", "fish"], "gap": 2},
      {"topics": ["mountain"], "gap": 3},
      {"topics": ["river", "sea"], "gap": 3},
      {"topics": ["house"], "gap": 3},
      {"topics": ["travel"], "gap": 3},
      {"topics": ["love"], "gap": 3}
    ],
    "runs": [
      {"season": "spring", "min": 3, "max": 5, "gap": 5},
      {"season": "autumn", "min": 3, "max": 5, "gap": 5},
      {"season": "summer", "min": 1, "max": 3, "gap": 2},
      {"season": "winter", "min": 1, "max": 3, "gap": 2},
      {"season": "new_year", "min": 1, "max": 3, "gap": 7},
      {"topic": "love", "min": 2, "max": 5},
      {"topic": "travel", "min": 1, "max": 3},
      {"topic": "mountain", "min": 1, "max": 3}
    ]
  }
}
