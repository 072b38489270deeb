import ./samples { sketch_board }

test "each phrase has one row, with the uses of all its copies" {
  was = sketch_board(["hi:2 bye:1 b>1:50", "tea:3 hi:4", "lost:9"])
  now = sketch_board(["hi tea b>1", "d>3", "lost", "bye"])
  expect compare(was, now) == """
    Phrase  Uses  Before  After  Change
    lost       9       -      -
    hi         6       1      1
    tea        3       2      1      -1
    bye        1       1      3      +2

    Pages: 3 before, 4 after.
    Average presses, weighted by use: 1.30 before, 1.20 after.
    Already out of reach from home (-): 1 phrase.

    """
}

test "a board that has never been used has no average" {
  unused = sketch_board(["hi"])
  expect compare(unused, unused).ends_with("\nPages: 1 before, 1 after.\n")
}

test "a phrase can't send escapes to the terminal" {
  hostile = sketch_board(["\u{1b}[2J"])
  expect not compare(hostile, hostile).contains("\u{1b}")
}
