{"pages": [
  {"name": "Top", "grid": "2x4", "buttons": [
    {"row": 1, "column": 1, "words": "hi", "uses": 3},
    {"row": 1, "column": 2, "words": "more"},
    {"row": 1, "column": 3, "words": "Please ask me, and not the person who is with me", "uses": 1},
    {"row": 1, "column": 4, "words": "eat"},
    {"row": 2, "column": 1, "words": "drink"},
    {"row": 2, "column": 2, "words": "go", "uses": 2},
    {"row": 2, "column": 3, "words": "", "opens": "Top"},
    {"row": 2, "column": 4, "words": "help", "uses": 5}
  ]}
]}
