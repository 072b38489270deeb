import ./samples { sketch_board }

const grid = Grid { rows: 1, columns: 3 }

fn was() -> Board { sketch_board(["yes hi b>1 .", "yes tea . ."], pins: "yes") }

fn broken_by(sketches: [Str], pins: Str = "yes") -> Promise? {
  first_broken(was(), sketch_board(sketches, pins), grid, :chain)
}

test "a fair refit passes" {
  expect broken_by(["hi yes b>1", "tea yes a>0"]) is none
  expect broken_by(["hi yes b>1", "c>2 yes a>0", "tea . a>0"]) is none
}

test "a wrong grid is caught" { expect broken_by(["hi yes b>1", "tea / yes / a>0"]) == :grid }

test "a phrase that's lost, reworded or cut off is caught" {
  expect broken_by(["hi yes b>1", ". yes a>0"]) == :phrases
  expect broken_by(["hi yes b>1", "Tea yes a>0"]) == :phrases
  expect broken_by(["hi yes .", "tea yes a>0"]) == :phrases
}

test "a changed symbol is caught" {
  var now = sketch_board(["hi yes b>1", "tea yes a>0"], pins: "yes")
  if edit now.pages[1].cells[0] is some(cell) { cell.button.symbol = "☕" }
  expect first_broken(was(), now, grid, :chain) == :phrases
}

test "a pin that wanders, leaves a page or is unpinned is caught" {
  expect broken_by(["hi yes b>1", "yes tea a>0"]) == :pins
  expect broken_by(["hi yes b>1", "c>2 yes a>0", "yes tea a>0"]) == :pins
  expect broken_by(["hi yes b>1", "tea . a>0"]) == :pins
  expect broken_by(["hi yes b>1", "tea yes a>0"], pins: "") == :pins
}

test "pinned links that look alike and part ways are caught, unless a page has two" {
  pins = "go>1 go>2 go"
  together = sketch_board(["go>1 . .", "go>2 . a>0", ". go a>0"], pins)
  expect first_broken(together, together, grid, :chain) is none
  apart = sketch_board(["go>1 . .", ". go>2 a>0", ". . a>0"], pins)
  expect first_broken(apart, apart, grid, :chain) == :alike_pins
  doubled = sketch_board(["go>1 . .", ". go>2 a>0", "go>1 go>2 a>0"], pins)
  expect first_broken(doubled, doubled, grid, :chain) is none
  unpinned = Board { ..apart, pins: apart.pins[..1] }
  expect first_broken(unpinned, unpinned, grid, :chain) is none
}

test "a page with no way home is caught" {
  expect broken_by(["hi yes b>1", "tea yes ."]) == :home
  expect broken_by(["hi yes b>1", "c>2 yes a>0", "tea . b>1"]) == :home
}

test "a home button that wanders, changes or has a second place is caught" {
  expect broken_by(["hi yes b>1", "c>2 yes a>0", "a>0 . tea"]) == :home_button
  expect broken_by(["hi yes b>1", "c>2 yes a>0", "tea . top>0"]) == :home_button
  expect broken_by(["hi yes b>1", "c>2 yes a>0", "tea a>0 a>0"]) == :home_button
  expect broken_by(["a>0 yes c>2", "tea yes a>0", "hi b>1 a>0"]) == :home_button
}

test "a phrase that she never had, or couldn't reach, is caught" {
  expect broken_by(["hi yes b>1", "c>2 yes a>0", "tea cake a>0"]) == :new_phrases
  cut_off = sketch_board(["hi . .", "secret . a>0"])
  expect first_broken(cut_off, sketch_board(["hi b>1 .", "secret . a>0"]), grid, :chain)
    == :new_phrases
}

test "a count of uses that's lost is caught" {
  used = sketch_board(["hi:3 . ."])
  expect first_broken(used, used, grid, :chain) is none
  expect first_broken(used, sketch_board(["hi . ."]), grid, :chain) == :buttons
}
