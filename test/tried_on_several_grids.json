{"pages": [
{"name": "Home", "grid": "2x4", "buttons": [{"row": 1, "column": 1, "words": "yes", "uses": 90, "pinned": true}, {"row": 1, "column": 2, "words": "I want", "uses": 80}, {"row": 1, "column": 3, "words": "stop", "uses": 18}, {"row": 1, "column": 4, "words": "no", "uses": 70, "pinned": true}, {"row": 2, "column": 1, "words": "hello", "uses": 25}, {"row": 2, "column": 2, "words": "Food", "uses": 40, "opens": "Food"}, {"row": 2, "column": 4, "words": "thanks", "uses": 9}]},
{"name": "Food", "grid": "2x4", "buttons": [{"row": 1, "column": 1, "words": "yes", "uses": 10, "pinned": true}, {"row": 1, "column": 2, "words": "water", "uses": 30}, {"row": 1, "column": 4, "words": "no", "uses": 5, "pinned": true}, {"row": 2, "column": 1, "words": "Home", "uses": 40, "opens": "Home"}, {"row": 2, "column": 2, "words": "pizza", "uses": 12}, {"row": 2, "column": 4, "words": "tea", "uses": 6}]}
]}
