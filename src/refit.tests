// Worked examples of the layout.
import ./board { Button, Cell }
import ./samples { sketch_board, sketches_of, with_buttons }

const one_by_three = Grid { rows: 1, columns: 3 }
const one_by_four = Grid { rows: 1, columns: 4 }
const two_by_two = Grid { rows: 2, columns: 2 }
const two_by_three = Grid { rows: 2, columns: 3 }

fn fitted(sketches: [Str], grid: NewGrid, pins: Str = "") -> List<Text> {
  sketches_of(fit_board(sketch_board(sketches, pins), grid, :chain))
}

// ## Chains

test "a home page that just fits gets nothing added" {
  expect fitted(["a . b / . . . / c . d"], two_by_two, pins: "a b c d") == ["A: a b / c d"]
}

test "the least used buttons move to a chain of added pages" {
  expect fitted(["a:9 e:5 b:8 / d:6 f:4 g:3 / c:7 h:2 ."], two_by_two) == [
    "A: a:9 b:8 / c:7 A_2>1",
    "A 2: d:6 e:5 / Home_page>0 A_3>2",
    "A 3: f:4 g:3 / Home_page>0 h:2",
  ]
}

test "copies on one page become one button, if the file can hold their count" {
  expect fitted(["a:1 a:2"], one_by_three) == ["A: . . a:3"]
  expect fitted(["a:4294967295 a:1"], two_by_two) fails :too_many_uses("a")
}

test "an added page doesn't take the name of another" {
  var sample = sketch_board(["a b c d e b>1", "f"])
  sample.pages[1].name = "A 2"
  expect fit_board(sample, two_by_two, :chain).pages.map(page => page.name) == ["A", "A 2", "A 3"]
}

test "a link to an added page doesn't look like one of her buttons" {
  var sample = sketch_board(["a b c d e b>1", "f top>0"])
  (symbol, words) = each(("⏩", "A 2"), ("", "⏩ A 2"))
  sample.pages[1].cells[1] = Cell { button: Button { words, symbol, action: :open(0) }, uses: 0 }
  now = fit_board(sample, two_by_two, :chain)
  expect now.pages.map(page => page.name) == ["A", "B", "A 3"]
  expect fit_board(now, two_by_two, :chain) == now
}

// ## The home button

test "a page with no way home gets her own home button, in its usual place" {
  expect fitted(["b>1 c>2", "tea top>0:4 / . .", "a . / b c"], two_by_two)[1..]
    == ["B: tea top>0:4 / . .", "C: a top>0 / b c"]
}

test "a home button that's on every page is enough, even if she can also say its word" {
  sketches = ["yes b>1 / no c>2", "yes tea / no home>0:300", "yes home:5 / no home>0:200"]
  expect fitted(sketches, two_by_two, pins: "yes no home>0")[1..]
    == ["B: yes tea / no home>0:300", "C: yes home:5 / no home>0:200"]
}

test "on a board with only a home page, a blank link is an ordinary button" {
  expect fitted(["a:4 b:3 c:2 / d:1 . >0"], two_by_two)
    == ["A: a:4 c:2 / b:3 A_2>1", "A 2: d:1 . / Home_page>0 >0"]
}

test "a link on a page that's out of reach isn't the home button" {
  sketches = ["b>1 c>2 / . games>0:1", "tea . / . .", ". mum / . .", "delete>0:5 . / . ."]
  expect fitted(sketches, two_by_two) == [
    "A: b>1 c>2 / . games>0:1",
    "B: tea . / Home_page>0 .",
    "C: . mum / Home_page>0 .",
    "D: delete>0:5 . / Home_page>0 .",
  ]
}

test "nor is one that only the home page has, even if there's no other page" {
  expect fitted(["b>1 . / . games>0:1", "tea . / . ."], two_by_two)
    == ["A: b>1 . / . games>0:1", "B: tea . / Home_page>0 ."]
  expect fitted(["a:4 b:3 c:2 / d:1 . games>0"], two_by_two)
    == ["A: a:4 c:2 / b:3 A_2>1", "A 2: d:1 . / Home_page>0 games>0"]
}

test "a passed-over link that moved to an added page may be the home button of a second refit" {
  now = fit_board(
    sketch_board(["a:4 b:3 c:2 / d:2 . games>0:1", ". games>0 / . ."]),
    two_by_two,
    :chain,
  )
  expect sketches_of(now)[1..]
    == ["B: . games>0 / Home_page>0 .", "A 2: d:2 . / Home_page>0 games>0:1"]
  expect sketches_of(fit_board(now, two_by_two, :chain))[1] == "B: . . / Home_page>0 games>0"
}

// ## Pins

test "a pin has one position, even if it had several, and is repeated on added pages" {
  sketches = ["yes:9 a:6 b:5 c:4 / d:3 e:2 . b>1:7", "f . / . yes:1"]
  expect fitted(sketches, two_by_three, pins: "yes") == [
    "A: yes:9 b:5 c:4 / a:6 b>1:7 A_2>2",
    "B: yes:1 f . / Home_page>0 . .",
    "A 2: yes . . / Home_page>0 d:3 e:2",
  ]
}

test "pins aren't repeated if they'd take over half of an added page" {
  expect fitted(["yes no a:3 / . b:2 c:1"], two_by_two, pins: "yes no")[1]
    == "A 2: . c:1 / Home_page>0 b:2"
}

test "the home button may have the cell of a pin that it never meets" {
  expect fitted(["a:3 b:2 c:1 / yes:9 . no:9"], two_by_two, pins: "yes no")[1]
    == "A 2: b:2 c:1 / Home_page>0 ."
}

test "a much used pin isn't pushed aside by a little used one that has room elsewhere" {
  sketches = [
    "b>1 . . . / . . a:900 . / . . . .",
    "yes:900 no:900 . . / . b:1 . . / top>0:50 . . .",
  ]
  expect fitted(sketches, two_by_three, pins: "yes no a b")[1]
    == "B: yes:900 no:900 . / top>0:50 b:1 ."
}

test "the home button and a pin don't end up in each other's places" {
  sketches = [
    "b>1 . . . / . a:10 b:1 . / . c:900 . .",
    ". . . . / . a:10 b:1 . / top>0:50 d:10 . .",
  ]
  expect fitted(sketches, two_by_three, pins: "a b c d")[1] == "B: . a:10 . / top>0:50 d:10 b:1"
}

test "pins that can't fit are refused" {
  expect fitted(["a b c d e"], two_by_two, pins: "a b c d") fails :crowded("A", 5)
  expect fitted(["b>1", "a b c d"], two_by_two, pins: "a b c d") fails :crowded("B", 5)
  expect fitted(["b>1", "a b", "b c", "a c"], one_by_three, pins: "a b c") fails :pins_clash
}

test "pins that are on one old page each don't make the search give up" {
  // Each of these pages overflows, so its pin is repeated on an added page.
  singles = List.filled_by(20, i => "p{i}:9 w x y z")
  sketches = ["hi", "a b c", "a b d", "c d"] + singles.map(sketch => sketch[..])
  pins = "a b c d {List.filled_by(20, i => "p{i}").join(" ")}"
  expect fitted(sketches, two_by_two, pins) fails :pins_clash
}

test "a pin that meets three others gets a cell, however many pins are on other pages" {
  // a, b and c want the three cells that the home button leaves, so two must share one for d.
  var sketches: List<Text> = ["hi", "a d / . .", "d b / . .", "d . / . c"]
  others = List.filled_by(12, i => "p{i}")
  for _ in 0..3 {
    sketches.append(["a . / . .", ". b / . .", ". . / . c"])
    sketches.append(others.map(pin => "{pin}:1"))
  }

  pins = "a b c d {others.join(" ")}"
  expect fitted(sketches.map(sketch => sketch[..]), two_by_two, pins) succeeds
}

// ## Pinned links that look alike

test "look-alike pins aim for the page where they're used most, or on a tie the earlier" {
  pins = "back>1 back>2"
  expect fitted(["hi", ". back>2:3 . .", ". . . back>1:4"], one_by_four, pins)[1..]
    == ["B: Home_page>0 . . back>2:3", "C: Home_page>0 . . back>1:4"]
  expect fitted(["hi", ". back>2:3 . .", ". . . back>1:3"], one_by_four, pins)[1..]
    == ["B: Home_page>0 back>2:3 . .", "C: Home_page>0 back>1:3 . ."]
}

test "look-alike pins count with all their uses" {
  sketches = ["hi", ". . . . . . back>2:4 yes:6", ". . . . . . . back>1:5"]
  expect fitted(sketches, one_by_four, pins: "back>1 back>2 yes")[1..]
    == ["B: Home_page>0 . yes:6 back>2:4", "C: Home_page>0 . . back>1:5"]
}

test "look-alike pins have the same position on added pages" {
  sketches = ["hi", ". . . back>0:9", "back>1:1 a:4 b:3 c:2"]
  expect fitted(sketches, one_by_four, pins: "back>0 back>1")[2..]
    == ["C: Home_page>0 a:4 C_2>3 back>1:1", "C 2: Home_page>0 b:3 c:2 back>1"]
}

test "if a page has two look-alike pins, they're all separate" {
  sketches = [". go>1 go>2 .", ". . . go>3", ". go>4 . .", ".", "."]
  expect fitted(sketches, one_by_four, pins: "go>1 go>2 go>3 go>4")[..3]
    == ["A: . go>1 go>2 .", "B: Home_page>0 . . go>3", "C: Home_page>0 go>4 . ."]
}

test "a second copy, a phrase or an unpinned link neither joins them nor parts them" {
  sketches = ["hi", ". go>2:1 go>2:2 .", ". go>0 go go>1:9"]
  expect fitted(sketches, one_by_four, pins: "go go>1 go>2")[1..]
    == ["B: Home_page>0 . . go>2:3", "C: Home_page>0 go>0 go go>1:9"]
}

// Gives "go" the symbol and words of the added home button.
fn as_home(button: Button) -> Button {
  if button.words == "go" { Button { ..button, words: "Home page", symbol: "🏠" } } else { button }
}

test "look-alike pins are separate if one is the home button, and another's page is given it" {
  was = with_buttons(sketch_board(["hi", "go>0 . . .", ". . . go>1"], pins: "go>0 go>1"), as_home)
  expect sketches_of(fit_board(was, one_by_four, :chain))[1..]
    == ["B: Home_page>0 . . .", "C: Home_page>0 . . Home_page>1"]
}

test "the home button is one pin with a link that only the home page has" {
  sketches = ["a:4 b:3 c:2 d:1 go>1:9", "go>0 . . ."]
  was = with_buttons(sketch_board(sketches, pins: "go>0 go>1"), as_home)
  expect sketches_of(fit_board(was, one_by_four, :chain))
    == ["A: a:4 b:3 A_2>2 Home_page>1:9", "B: . . . Home_page>0", "A 2: . c:2 d:1 Home_page>0"]
}

test "links with other symbols don't look alike, even if their labels read the same" {
  var was = sketch_board(["hi", ". a . .", ". . . b"])
  was.pins = [
    Button { words: "back", symbol: "x", action: :open(2) },
    Button { words: "x back", symbol: "", action: :open(1) },
  ]
  was.pages[1].cells[1] = Cell { button: was.pins[0], uses: 0 }
  was.pages[2].cells[3] = Cell { button: was.pins[1], uses: 0 }
  expect sketches_of(fit_board(was, one_by_four, :chain))[1..]
    == ["B: Home_page>0 back>2 . .", "C: Home_page>0 . . x_back>1"]
}

// ## Branches

fn branched(sketches: [Str], grid: NewGrid, pins: Str = "") -> List<Text> {
  sketches_of(fit_board(sketch_board(sketches, pins), grid, :branch))
}

test "added pages are named and saved level by level, and each old page's come together" {
  sketches = ["f:4 b>1 a:9 b:8 c:7 d:6 e:5", "top>0 g:2 h:1 i:1"]
  expect branched(sketches, one_by_three) == [
    "A: A_2:_a>2 A_3:_b>3 A_4:_d>4",
    "B: top>0 g:2 B_2:_h>6",
    "A 2: top>0 A_5:_f>5 a:9",
    "A 3: top>0 b:8 c:7",
    "A 4: top>0 d:6 e:5",
    "A 5: top>0 f:4 b>1",
    "B 2: top>0 h:1 i:1",
  ]
}

test "a link that leads to much of what she says stays, and keeps its own count" {
  expect branched(["b>1:1 a:5 b:4 c:3", "top>0 tea:9 ."], one_by_three)[0]
    == "A: b>1:1 a:5 A_2:_b>2"
}

test "of buttons that weigh the same, the earlier stays, and not the more used" {
  expect branched(["a:9 b:9 b>1 c:5 d:1", "top>0 tea:5 ."], one_by_four)[0]
    == "A: a:9 b:9 b>1 A_2:_c>2"
}

test "a page whose buttons weigh about the same may be left with only pins and added links" {
  expect branched(["p a:5 b:5 c:5 d:5 e:5 f:6"], one_by_four, pins: "p")[0]
    == "A: A_2:_a>1 p A_3:_c>2 A_4:_f>3"
}

test "a page that fits is placed by uses, even if one of its links weighs more" {
  expect branched(["b>1 a:5 . . . . . . .", "top>0 tea:900 ."], one_by_three)[0] == "A: a:5 b>1 ."
}

test "a branch skips a name that a page has, or whose link would look like one of her buttons" {
  var sample = sketch_board(["a:3 b:2 c:1 b>1", "top>0 . ."])
  (symbol, words) = each(("⏩", "A 3: c"), ("", "⏩ A 3: c"))
  sample.pages[1].name = "A 2"
  sample.pages[1].cells[1] = Cell { button: Button { words, symbol, action: :say }, uses: 0 }
  sample.pages[1].cells[2] = Cell {
    button: Button { words: "A 4", symbol: "⏩", action: :say },
    uses: 0,
  }

  expect fit_board(sample, one_by_three, :branch).pages.map(page => page.name)
    == ["A", "A 2", "A 4"]
}

test "a link may weigh more than a file can count, and a refusal names the same button" {
  most = "4294967295"
  expect branched(["a b c b>1", "x:{most} y:{most}"], one_by_three) succeeds
  sketches = ["a b c:{most} c:2 b>1:{most} b>1:1", "x:{most} y:{most}"]
  expect fitted(sketches.map(each => each[..]), one_by_three) fails :too_many_uses("c")
  expect branched(sketches.map(each => each[..]), one_by_three) fails :too_many_uses("c")
}
