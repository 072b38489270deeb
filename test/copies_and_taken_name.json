{"pages": [
  {"name": "Home", "grid": "2x4", "buttons": [
    {"row": 1, "column": 1, "words": "yes", "uses": 50, "pinned": true},
    {"row": 1, "column": 2, "words": "more", "uses": 4},
    {"row": 1, "column": 3, "words": "hi", "uses": 10},
    {"row": 1, "column": 4, "words": "no", "uses": 40, "pinned": true},
    {"row": 2, "column": 1, "words": "Next", "uses": 6, "opens": "Home 2"},
    {"row": 2, "column": 2, "words": "stop", "uses": 2},
    {"row": 2, "column": 3, "words": "more", "uses": 9}
  ]},
  {"name": "Home 2", "grid": "2x2", "buttons": [
    {"row": 1, "column": 2, "words": "tea", "uses": 5},
    {"row": 2, "column": 1, "words": "Top", "uses": 3, "opens": "Home"}
  ]}
]}
