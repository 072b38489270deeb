import ./samples { phrase, sketch_page }

const one_row = Grid { rows: 1, columns: 3 }

// Every button in the sketches is an anchor.
fn anchors_in(sketches: [Str]) -> List<List<Item>> {
  sketches.map(sketch => placing.ranked_items(sketch_page("A", sketch)))
}

// Returns the positions of the buttons a, b, c and so on.
fn chosen(sketches: [Str], grid: Grid) -> List<Size> {
  choose_positions(anchors_in(sketches), grid)
    .map((button, position) => (button.words, position))
    .sorted()
    .map(entry => entry.1)
}

test "an anchor goes near the place where it's used most" {
  expect chosen(["a:1 . . . .", ". . . . a:5"], one_row) == [2]
}

test "anchors that never meet can share a position" {
  expect chosen(["a . . b", "c . . b"], one_row) == [0, 2, 0]
}

test "neighbors that want one cell stay in order" {
  expect chosen(["a:8 b:9 . . . ."], one_row) == [0, 1]
}

test "an anchor doesn't follow another that has to make way" {
  // a gives the left cell to c, but nothing on b's page wants it.
  expect chosen(["c:90 . a:1 . . . . . .", "a . .", "b . ."], one_row) == [1, 0, 0]
}

test "an anchor settles into a cell that a less used one has just left" {
  var positions: List<Size> = [1, 0]
  settle(gather(anchors_in(["a:9 . b:1"])), one_row, edit positions)
  expect positions == [0, 2]
}

test "a choice that leads to a dead end is undone" {
  // a and b would both stay on the left, but the chain a-c-d-b needs them on different sides.
  pages = ["a:9 c", "a .", "a .", "b:8 d", "b .", "b .", "c d"]
  expect chosen(pages, Grid { rows: 1, columns: 2 }) == [0, 1, 1, 0]
  expect search(gather(anchors_in(pages)), Grid { rows: 1, columns: 2 }, 0) fails :gave_up
}

test "four anchors that all meet can't share three positions" {
  expect chosen(["a b c", "a d .", "b d .", "c d ."], one_row) fails :impossible
}

type Pin = Int where 0 <= it < 5

test "positions are found exactly when there are any" (pairs: List<(Pin, Pin)>, is_wide: Bool) {
  grid = Grid { rows: 1, columns: if is_wide { 3 } else { 2 } }
  meetings = pairs.filter(pair => pair.0 != pair.1)
  sketches = meetings.map(pair => "{pair.0} {pair.1}")

  // Each digit of a trial is one pin's position.
  base = grid.size()
  is_possible = any trial in 0..base.pow(5) {
    meetings.all(pair => trial / base.pow(pair.0) % base != trial / base.pow(pair.1) % base)
  }

  positions = choose_positions(anchors_in(sketches.map(sketch => sketch[..])), grid) catch e {
    expect e == :impossible and not is_possible
    return
  }

  for (a, b) in meetings { expect positions[phrase("{a}")] != positions[phrase("{b}")] }
}
