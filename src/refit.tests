import ./samples { sketch_board, sketches_of }

const two_by_two = Grid { rows: 2, columns: 2 }
const two_by_three = Grid { rows: 2, columns: 3 }

fn fitted(sketches: [Str], grid: NewGrid, pins: Str = "") -> List<Text> {
  sketches_of(fit_board(sketch_board(sketches, pins), grid))
}

test "a home page that just fits gets nothing added" {
  expect fitted(["a . b / . . . / c . d"], two_by_two, pins: "a b c d") == ["A: a b / c d"]
}

test "the least used buttons move to a chain of added pages" {
  expect fitted(["a:9 e:5 b:8 / d:6 f:4 g:3 / c:7 h:2 ."], two_by_two) == [
    "A: a:9 b:8 / c:7 A_2>1",
    "A 2: d:6 e:5 / Home_page>0 A_3>2",
    "A 3: f:4 g:3 / Home_page>0 h:2",
  ]
}

test "a page with no way home gets her own home button, in its usual place" {
  expect fitted(["b>1 c>2", "tea top>0:4 / . .", "a . / b c"], two_by_two)[1..]
    == ["B: tea top>0:4 / . .", "C: a top>0 / b c"]
}

test "a pin has one position, even if it had several, and is repeated on added pages" {
  sketches = ["yes:9 a:6 b:5 c:4 / d:3 e:2 . b>1:7", "f . / . yes:1"]
  expect fitted(sketches, two_by_three, pins: "yes") == [
    "A: yes:9 b:5 c:4 / a:6 b>1:7 A_2>2",
    "B: yes:1 f . / Home_page>0 . .",
    "A 2: yes . . / Home_page>0 d:3 e:2",
  ]
}

test "pins aren't repeated if they'd take over half of an added page" {
  expect fitted(["yes no a:3 / . b:2 c:1"], two_by_two, pins: "yes no")[1]
    == "A 2: . c:1 / Home_page>0 b:2"
}

test "an added page doesn't take the name of another" {
  var sample = sketch_board(["a b c d e b>1", "f"])
  sample.pages[1].name = "A 2"
  expect fit_board(sample, two_by_two).pages.map(page => page.name) == ["A", "A 2", "A 3"]
}

test "pins that can't fit are refused" {
  expect fitted(["a b c d e"], two_by_two, pins: "a b c d") fails :crowded("A", 5)
  expect fitted(["b>1", "a b c d"], two_by_two, pins: "a b c d") fails :crowded("B", 5)
  expect fitted(
    ["b>1", "a b", "b c", "a c"],
    Grid { rows: 1, columns: 3 },
    pins: "a b c",
  ) fails :pins_clash
}

test "copies on one page become one button, if the file can hold their count" {
  expect fitted(["a:1 a:2"], Grid { rows: 1, columns: 3 }) == ["A: . . a:3"]
  expect fitted(["a:4294967295 a:1"], two_by_two) fails :too_many_uses("a")
}
