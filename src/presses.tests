import ./samples { phrase, sketch_board }

fn fewest_presses(board: Board) -> Map<Button, Int> {
  Map.of_pairs(phrases_in_reach(board).map((phrase, nearest) => (phrase, nearest.presses)))
}

test "a phrase takes its shortest route, and one that's cut off has none" {
  fewest = fewest_presses(sketch_board([
    "hi b>1 c>2",
    "tea hi c>2",
    "a>0 d>3 c>2",
    "tea bye b>1",
    "lost hi a>0",
  ]))
  expect fewest == Map.of_pairs([(phrase("hi"), 1), (phrase("tea"), 2), (phrase("bye"), 3)])
}

test "the same words with another symbol are another phrase" {
  var sample = sketch_board(["bat b>1", "bat"])
  if edit sample.pages[1].cells[0] is some(cell) { cell.button.symbol = "🦇" }
  fewest = fewest_presses(sample)
  expect fewest.get(phrase("bat")) == 1
  expect fewest.get(Button { ..phrase("bat"), symbol: "🦇" }) == 2
}
