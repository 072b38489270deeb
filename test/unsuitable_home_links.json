{"pages": [
  {"name": "Home", "grid": "2x2", "buttons": [
    {"row": 1, "column": 1, "words": "Food", "opens": "Food", "uses": 9},
    {"row": 1, "column": 2, "words": "People", "opens": "People", "uses": 8},
    {"row": 2, "column": 2, "words": "Games", "symbol": "🎮", "opens": "Home", "uses": 1}
  ]},
  {"name": "Food", "grid": "2x2", "buttons": [
    {"row": 1, "column": 1, "words": "tea", "uses": 6},
    {"row": 2, "column": 2, "words": "\u3164", "opens": "Home", "uses": 2}
  ]},
  {"name": "People", "grid": "2x2", "buttons": [
    {"row": 1, "column": 2, "words": "Mum", "uses": 7}
  ]},
  {"name": "Bin", "grid": "2x2", "buttons": [
    {"row": 1, "column": 1, "words": "Delete", "opens": "Home"}
  ]}
]}
