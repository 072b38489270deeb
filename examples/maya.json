{"pages": [
  {"name": "Home", "grid": "4x6", "buttons": [
    {"row": 1, "column": 1, "words": "yes", "symbol": "👍", "uses": 940, "pinned": true},
    {"row": 1, "column": 2, "words": "I want", "symbol": "🙋", "uses": 610},
    {"row": 1, "column": 3, "words": "more", "symbol": "➕", "uses": 420},
    {"row": 1, "column": 4, "words": "stop", "symbol": "🛑", "uses": 380},
    {"row": 1, "column": 5, "words": "Food", "symbol": "🍎", "uses": 300, "opens": "Food"},
    {"row": 1, "column": 6, "words": "no", "symbol": "👎", "uses": 870, "pinned": true},
    {"row": 2, "column": 1, "words": "hello", "symbol": "👋", "uses": 260},
    {"row": 2, "column": 2, "words": "thank you", "symbol": "🙏", "uses": 190},
    {"row": 2, "column": 3, "words": "sorry", "symbol": "😔", "uses": 35},
    {"row": 2, "column": 4, "words": "wait, I'm typing", "symbol": "⏳", "uses": 330},
    {"row": 2, "column": 5, "words": "People", "symbol": "👥", "uses": 210, "opens": "People"},
    {"row": 2, "column": 6, "words": "Feelings", "symbol": "💭", "uses": 170, "opens": "Feelings"},
    {"row": 3, "column": 1, "words": "goodbye", "symbol": "🚪", "uses": 90},
    {"row": 3, "column": 2, "words": "that's funny", "symbol": "😂", "uses": 150},
    {"row": 3, "column": 3, "words": "good morning", "symbol": "🌅", "uses": 40},
    {"row": 3, "column": 4, "words": "good night", "symbol": "🌙", "uses": 45},
    {"row": 3, "column": 5, "words": "I need the toilet", "symbol": "🚽", "uses": 140},
    {"row": 3, "column": 6, "words": "help", "symbol": "🆘", "uses": 120, "pinned": true},
    {"row": 4, "column": 2, "words": "that's not what I meant", "symbol": "🙅", "uses": 75},
    {"row": 4, "column": 3, "words": "ask me, not them", "symbol": "👀", "uses": 28},
    {"row": 4, "column": 4, "words": "turn the music up", "symbol": "🎵", "uses": 60},
    {"row": 4, "column": 5, "words": "move my chair", "symbol": "🦽", "uses": 55}
  ]},
  {"name": "Food", "grid": "4x6", "buttons": [
    {"row": 1, "column": 1, "words": "yes", "symbol": "👍", "uses": 210, "pinned": true},
    {"row": 1, "column": 2, "words": "water", "symbol": "💧", "uses": 240},
    {"row": 1, "column": 3, "words": "pizza", "symbol": "🍕", "uses": 95},
    {"row": 1, "column": 4, "words": "noodles", "symbol": "🍜", "uses": 70},
    {"row": 1, "column": 5, "words": "toast", "symbol": "🍞", "uses": 48},
    {"row": 1, "column": 6, "words": "no", "symbol": "👎", "uses": 180, "pinned": true},
    {"row": 2, "column": 1, "words": "tea", "symbol": "🍵", "uses": 66},
    {"row": 2, "column": 2, "words": "juice", "symbol": "🧃", "uses": 30},
    {"row": 2, "column": 3, "words": "apple", "symbol": "🍏", "uses": 12},
    {"row": 2, "column": 4, "words": "chocolate", "symbol": "🍫", "uses": 88},
    {"row": 2, "column": 5, "words": "soup", "symbol": "🥣", "uses": 9},
    {"row": 2, "column": 6, "words": "ice cream", "symbol": "🍨", "uses": 41},
    {"row": 3, "column": 1, "words": "I'm full", "symbol": "✋", "uses": 110},
    {"row": 3, "column": 2, "words": "too hot", "symbol": "🔥", "uses": 22},
    {"row": 3, "column": 3, "words": "smaller bites, please", "symbol": "🥄", "uses": 37},
    {"row": 3, "column": 6, "words": "help", "symbol": "🆘", "uses": 14, "pinned": true},
    {"row": 4, "column": 1, "words": "Home", "symbol": "🏠", "uses": 280, "opens": "Home"}
  ]},
  {"name": "People", "grid": "3x5", "buttons": [
    {"row": 1, "column": 1, "words": "yes", "symbol": "👍", "uses": 60, "pinned": true},
    {"row": 1, "column": 2, "words": "Mum", "symbol": "👩", "uses": 230},
    {"row": 1, "column": 3, "words": "Dad", "symbol": "👨", "uses": 160},
    {"row": 1, "column": 4, "words": "Priya", "symbol": "👧", "uses": 185},
    {"row": 1, "column": 5, "words": "no", "symbol": "👎", "uses": 44, "pinned": true},
    {"row": 2, "column": 1, "words": "Gran", "symbol": "👵", "uses": 38},
    {"row": 2, "column": 2, "words": "my teacher", "symbol": "🎓", "uses": 52},
    {"row": 2, "column": 3, "words": "call them", "symbol": "📞", "uses": 47},
    {"row": 2, "column": 4, "words": "Feelings", "symbol": "💭", "uses": 25, "opens": "Feelings"},
    {"row": 2, "column": 5, "words": "help", "symbol": "🆘", "uses": 6, "pinned": true},
    {"row": 3, "column": 1, "words": "Home", "symbol": "🏠", "uses": 170, "opens": "Home"}
  ]},
  {"name": "Feelings", "grid": "2x4", "buttons": [
    {"row": 1, "column": 1, "words": "yes", "symbol": "👍", "uses": 40, "pinned": true},
    {"row": 1, "column": 2, "words": "happy", "symbol": "😊", "uses": 77},
    {"row": 1, "column": 3, "words": "bored", "symbol": "🥱", "uses": 64},
    {"row": 1, "column": 4, "words": "no", "symbol": "👎", "uses": 35, "pinned": true},
    {"row": 2, "column": 1, "words": "tired", "symbol": "😴", "uses": 81},
    {"row": 2, "column": 2, "words": "it hurts", "symbol": "🤕", "uses": 58},
    {"row": 2, "column": 3, "words": "leave me alone", "symbol": "😤", "uses": 49},
    {"row": 2, "column": 4, "words": "help", "symbol": "🆘", "uses": 19, "pinned": true}
  ]}
]}
