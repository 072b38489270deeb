{"pages": [
  {"name": "Home", "grid": "2x4", "buttons": [
    {"row": 1, "column": 1, "words": "Food", "uses": 9, "opens": "Food"},
    {"row": 1, "column": 4, "words": "Talk", "uses": 8, "opens": "Talk"},
    {"row": 2, "column": 1, "words": "Next", "uses": 2, "pinned": true, "opens": "Food"},
    {"row": 2, "column": 4, "words": "Next", "uses": 1, "pinned": true, "opens": "Talk"}
  ]},
  {"name": "Food", "grid": "2x4", "buttons": [
    {"row": 1, "column": 1, "words": "tea", "uses": 5},
    {"row": 2, "column": 4, "words": "", "uses": 3, "opens": "Home"}
  ]},
  {"name": "Talk", "grid": "2x4", "buttons": [
    {"row": 1, "column": 1, "words": "I use this board to talk, so please give me time to answer", "uses": 7},
    {"row": 1, "column": 4, "words": "please speak to me, and not to my helper", "uses": 2},
    {"row": 2, "column": 4, "words": "I use this board to talk, so please give it back", "uses": 1}
  ]}
]}
