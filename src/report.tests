import ./samples { sketch_board }

test "each phrase has one row, with the uses of all its copies" {
  was = sketch_board(["hi:2 bye:1 b>1:50", "tea:3 hi:4", "lost:9"])
  now = sketch_board(["hi tea b>1", "d>3", "lost", "bye"])
  expect compare(was, now, with_routes: false) == """
    Phrase  Uses  Before  After  Change
    lost       9       -      -
    hi         6       1      1
    tea        3       2      1      -1
    bye        1       1      3      +2

    Pages: 3 before, 4 after.
    Average presses, weighted by use: 1.30 before, 1.20 after.
    Already out of reach from home (-): 1 phrase.

    """
}

test "the routes are on the new board, in a last column" {
  was = sketch_board(["hi:2 bye:1 b>1:50", "tea:3 hi:4", "lost:9"])
  now = sketch_board(["hi . / tea b>1", "d>3", "lost", ". . bye"])
  expect compare(was, now, with_routes: true).starts_with("""
    Phrase  Uses  Before  After  Change  Route
    lost       9       -      -          -
    hi         6       1      1          r1c1
    tea        3       2      1      -1  r2c1
    bye        1       1      3      +2  r2c2 r1c1 r1c3

    Pages: 3 before, 4 after.
    """)
}

test "a long route isn't cut" {
  sketches = List.filled_by(20, i => "{". ".repeat(11)}on>{i + 1}") + ["end"]
  sample = sketch_board(sketches.map(sketch => sketch[..]))
  expect compare(sample, sample, with_routes: true).lines()[1]
    == "end        0      21     21          {"r1c12 ".repeat(20)}r1c1"
}

test "a board that has never been used has no average" {
  unused = sketch_board(["hi"])
  expect compare(unused, unused, with_routes: false).ends_with("\nPages: 1 before, 1 after.\n")
}

test "a phrase can't send escapes to the terminal" {
  hostile = sketch_board(["\u{1b}[2J"])
  expect not compare(hostile, hostile, with_routes: false).contains("\u{1b}")
}
