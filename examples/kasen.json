{
  "title": "A Winter Kasen",
  "plan": {
    "positions": [
      {"length": "long", "seasons": ["winter"]},
      {"length": "short", "seasons": ["winter"]},
      {"length": "long", "seasons": ["seasonless"]},
      {"length": "short", "seasons": ["seasonless"]},
      {"length": "long", "seasons": ["autumn"], "reserved_for": "moon"},
      {"length": "short", "seasons": ["autumn"]},
      {"length": "long", "seasons": ["autumn"]},
      {"length": "short", "seasons": ["seasonless"]},
      {"length": "long", "seasons": ["seasonless"]},
      {"length": "short", "seasons": ["seasonless"]},
      {"length": "long", "seasons": ["seasonless"]},
      {"length": "short", "seasons": ["seasonless"]},
      {"length": "long", "seasons": ["summer"], "reserved_for": "moon"},
      {"length": "short", "seasons": ["summer", "seasonless"]},
      {"length": "long", "seasons": ["seasonless"]},
      {"length": "short", "seasons": ["seasonless"]},
      {"length": "long", "seasons": ["spring"], "reserved_for": "blossom"},
      {"length": "short", "seasons": ["spring"]},
      {"length": "long", "seasons": ["spring"]},
      {"length": "short", "seasons": ["seasonless"]},
      {"length": "long", "seasons": ["seasonless"]},
      {"length": "short", "seasons": ["seasonless"]},
      {"length": "long", "seasons": ["seasonless"]},
      {"length": "short", "seasons": ["winter", "seasonless"]},
      {"length": "long", "seasons": ["winter", "seasonless"]},
      {"length": "short", "seasons": ["seasonless"]},
      {"length": "long", "seasons": ["seasonless"]},
      {"length": "short", "seasons": ["seasonless"]},
      {"length": "long", "seasons": ["autumn"], "reserved_for": "moon"},
      {"length": "short", "seasons": ["autumn"]},
      {"length": "long", "seasons": ["autumn"]},
      {"length": "short", "seasons": ["seasonless"]},
      {"length": "long", "seasons": ["seasonless"]},
      {"length": "short", "seasons": ["spring", "seasonless"]},
      {"length": "long", "seasons": ["spring"], "reserved_for": "blossom"},
      {"length": "short", "seasons": ["spring"]}
    ],
    "spacing": [
      {"topics": ["moon"], "gap": 5},
      {"topics": ["blossom"], "gap": 7},
      {"topics": ["moon", "sun", "star"], "gap": 3},
      {"topics": ["rain", "snow", "dew", "frost"], "gap": 2},
      {"topics": ["rain"], "gap": 3},
      {"topics": ["snow"], "gap": 7},
      {"topics": ["mist", "cloud", "smoke"], "gap": 2},
      {"topics": ["blossom", "tree", "grass"], "gap": 2},
      {"topics": ["bird", "beast", "insect", "fish"], "gap": 2},
      {"topics": ["mountain"], "gap": 3},
      {"topics": ["river", "sea"], "gap": 3},
      {"topics": ["house"], "gap": 3},
      {"topics": ["travel"], "gap": 3},
      {"topics": ["love"], "gap": 3}
    ]
  }
}
