{"pages": [
  {"name": "Home", "grid": "2x6", "buttons": [
    {"row": 1, "column": 1, "words": "yes", "uses": 90, "pinned": true},
    {"row": 1, "column": 2, "words": "I want", "uses": 80},
    {"row": 1, "column": 3, "words": "thanks", "uses": 16},
    {"row": 1, "column": 4, "words": "stop", "uses": 18},
    {"row": 1, "column": 5, "words": "Food", "opens": "Food"},
    {"row": 1, "column": 6, "words": "no", "uses": 70, "pinned": true},
    {"row": 2, "column": 1, "words": "wait", "uses": 15},
    {"row": 2, "column": 2, "words": "sorry", "uses": 3},
    {"row": 2, "column": 3, "words": "music", "uses": 2},
    {"row": 2, "column": 4, "words": "toilet", "uses": 14},
    {"row": 2, "column": 5, "words": "goodbye", "uses": 1},
    {"row": 2, "column": 6, "words": "hello", "uses": 20, "symbol": "👋"}
  ]},
  {"name": "Food", "grid": "2x3", "buttons": [
    {"row": 1, "column": 1, "words": "yes", "uses": 5, "pinned": true},
    {"row": 1, "column": 2, "words": "water", "uses": 40},
    {"row": 1, "column": 3, "words": "no", "uses": 4, "pinned": true},
    {"row": 2, "column": 1, "words": "Home", "uses": 30, "opens": "Home"},
    {"row": 2, "column": 2, "words": "pizza", "uses": 12},
    {"row": 2, "column": 3, "words": "stop", "uses": 6}
  ]},
  {"name": "Toys", "grid": "2x3", "buttons": [
    {"row": 1, "column": 2, "words": "teddy", "uses": 7}
  ]}
]}
