{"pages": [
  {"name": "Home", "grid": "1x6", "buttons": [
    {"row": 1, "column": 1, "words": "Food", "uses": 30, "opens": "Food"},
    {"row": 1, "column": 6, "words": "hello", "uses": 12}
  ]},
  {"name": "Food", "grid": "1x6", "buttons": [
    {"row": 1, "column": 1, "words": "Back", "uses": 20, "pinned": true, "opens": "Home"},
    {"row": 1, "column": 3, "words": "Drinks", "uses": 15, "opens": "Drinks"},
    {"row": 1, "column": 6, "words": "Home", "uses": 5, "opens": "Home"}
  ]},
  {"name": "Drinks", "grid": "1x6", "buttons": [
    {"row": 1, "column": 1, "words": "Back", "uses": 10, "pinned": true, "opens": "Food"},
    {"row": 1, "column": 2, "words": "water", "uses": 40, "pinned": true},
    {"row": 1, "column": 6, "words": "Home", "uses": 5, "opens": "Home"}
  ]}
]}
