{"pages": [
  {"name": "Home", "grid": "1x4", "buttons": [
    {"row": 1, "column": 1, "words": "Food", "opens": "Food"},
    {"row": 1, "column": 2, "words": "Play", "opens": "Play"},
    {"row": 1, "column": 3, "words": "Games", "opens": "Games"}
  ]},
  {"name": "Food", "grid": "1x4", "buttons": [
    {"row": 1, "column": 1, "words": "Back", "pinned": true, "opens": "Home"},
    {"row": 1, "column": 2, "words": "yes", "pinned": true},
    {"row": 1, "column": 4, "words": "Home", "opens": "Home"}
  ]},
  {"name": "Play", "grid": "1x4", "buttons": [
    {"row": 1, "column": 2, "words": "yes", "pinned": true},
    {"row": 1, "column": 3, "words": "no", "pinned": true},
    {"row": 1, "column": 4, "words": "Home", "opens": "Home"}
  ]},
  {"name": "Games", "grid": "1x4", "buttons": [
    {"row": 1, "column": 1, "words": "Back", "pinned": true, "opens": "Play"},
    {"row": 1, "column": 3, "words": "no", "pinned": true},
    {"row": 1, "column": 4, "words": "Home", "opens": "Home"}
  ]}
]}
