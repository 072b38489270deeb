{"pages": [
  {"name": "Home", "grid": "2x3", "buttons": [
    {"row": 1, "column": 1, "words": "water", "symbol": "pictures/arasaac/food-and-drink/color/1.png", "uses": 60},
    {"row": 1, "column": 2, "words": "juice", "symbol": "pictures/arasaac/drinks/orange.png", "uses": 50},
    {"row": 1, "column": 3, "words": "toast", "symbol": "pictures/arasaac/food-and-drink/color/2.png", "uses": 20},
    {"row": 2, "column": 1, "words": "I would like a cup of tea with milk", "symbol": "teacup.png", "uses": 40},
    {"row": 2, "column": 2, "words": "", "symbol": "pictures/arasaac/food-and-drink/color/3.png", "uses": 5},
    {"row": 2, "column": 3, "words": "May I have some more soup, please?", "symbol": "pictures/arasaac/food-and-drink/color/4.png", "uses": 10}
  ]}
]}
