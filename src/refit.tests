import random
import ./samples { sketch_board, sketches_of }

const two_by_two = Grid { rows: 2, columns: 2 }
const two_by_three = Grid { rows: 2, columns: 3 }

fn fitted(sketches: [Str], grid: NewGrid, pins: Str = "") -> List<Text> {
  sketches_of(fit_board(sketch_board(sketches, pins), grid))
}

test "a home page that just fits gets nothing added" {
  expect fitted(["a . b / . . . / c . d"], two_by_two, pins: "a b c d") == ["A: a b / c d"]
}

test "the least used buttons move to a chain of added pages" {
  expect fitted(["a:9 e:5 b:8 / d:6 f:4 g:3 / c:7 h:2 ."], two_by_two) == [
    "A: a:9 b:8 / c:7 A_2>1",
    "A 2: d:6 e:5 / Home_page>0 A_3>2",
    "A 3: f:4 g:3 / Home_page>0 h:2",
  ]
}

test "a page with no way home gets her own home button, in its usual place" {
  expect fitted(["b>1 c>2", "tea top>0:4 / . .", "a . / b c"], two_by_two)[1..]
    == ["B: tea top>0:4 / . .", "C: a top>0 / b c"]
}

test "a pin has one position, even if it had several, and is repeated on added pages" {
  sketches = ["yes:9 a:6 b:5 c:4 / d:3 e:2 . b>1:7", "f . / . yes:1"]
  expect fitted(sketches, two_by_three, pins: "yes") == [
    "A: yes:9 b:5 c:4 / a:6 b>1:7 A_2>2",
    "B: yes:1 f . / Home_page>0 . .",
    "A 2: yes . . / Home_page>0 d:3 e:2",
  ]
}

test "pins aren't repeated if they'd take over half of an added page" {
  expect fitted(["yes no a:3 / . b:2 c:1"], two_by_two, pins: "yes no")[1]
    == "A 2: . c:1 / Home_page>0 b:2"
}

test "an added page doesn't take the name of another" {
  var sample = sketch_board(["a b c d e b>1", "f"])
  sample.pages[1].name = "A 2"
  expect fit_board(sample, two_by_two).pages.map(page => page.name) == ["A", "A 2", "A 3"]
}

test "pins that can't fit are refused" {
  expect fitted(["a b c d e"], two_by_two, pins: "a b c d") fails :crowded("A", 5)
  expect fitted(["b>1", "a b c d"], two_by_two, pins: "a b c d") fails :crowded("B", 5)
  expect fitted(
    ["b>1", "a b", "b c", "a c"],
    Grid { rows: 1, columns: 3 },
    pins: "a b c",
  ) fails :pins_clash
}

test "copies on one page become one button, if the file can hold their count" {
  expect fitted(["a:1 a:2"], Grid { rows: 1, columns: 3 }) == ["A: . . a:3"]
  expect fitted(["a:4294967295 a:1"], two_by_two) fails :too_many_uses("a")
}

// ## Random boards
// `fit_board` checks its own promises, so these tests look at what that check leaves out.

// The words come from a short list, so that pages share buttons and some have one twice.
fn random_board(edit rng: random.Rng) -> Board {
  page_count = 1 + rng.below(5)
  var pages = List<Page>(), pins = List<Button>()
  for index in 0..page_count {
    grid = Grid { rows: 1 + rng.below(6), columns: 1 + rng.below(6) }
    var cells = List<Cell?>()
    for _ in 0..grid.size() {
      button = random_button(edit rng, page_count)
      uses = u32(rng.below(4) * rng.below(50))
      cells.push(if rng.below(5) == 0 { none } else { Cell { button, uses } })
    }

    pages.push(Page { name: "P{index}", grid, cells })
  }

  for _ in 0..rng.below(9) { pins.push(random_button(edit rng, page_count)) }
  Board { pins, pages }
}

fn random_button(edit rng: random.Rng, page_count: Size) -> Button {
  if rng.below(6) > 0 {
    return Button { words: "w{rng.below(15)}", symbol: "s{rng.below(2)}", action: :say }
  }

  Button { words: "link {rng.below(6)}", symbol: "", action: :open(rng.below(page_count)) }
}

// Returns a random board and a refit of it, unless its pins don't fit.
fn random_refit(seed: u64) -> (Board, Board)? {
  var rng = random.new(seed)
  was = random_board(edit rng)
  grid = Grid { rows: 1 + rng.below(4), columns: 3 + rng.below(2) }
  now = fit_board(was, grid) catch refusal {
    // There's always room if each pin, the way home and the way onward can have a cell to itself.
    expect was.pins.size + 2 > grid.size()
    expect refusal is :crowded(_, _) | :pins_clash
    return none
  }

  (was, now)
}

fn cells_of(page: Page) -> List<Cell> { page.cells.filter_map(slot => slot) }

// Returns the cells of an old page, and then of each page that was added for it.
fn chain(was: Board, now: Board, index: Size) -> List<List<Cell>> {
  var pages: List<List<Cell>> = [cells_of(now.pages[index])]
  for cell in cells_of(now.pages[index]) {
    if cell.button.action is :open(next) and next >= was.pages.size {
      pages.append(chain(was, now, next))
    }
  }

  pages
}

fn uses_of(cells: [Cell], button: Button) -> Int {
  cells.filter(cell => cell.button == button).sum(cell => Int(cell.uses))
}

test "every button stays with its page and keeps its count, and no phrase is invented" (seed: u64) {
  (was, now) = random_refit(seed) else return
  for index, page in was.pages {
    before = cells_of(page)
    after = chain(was, now, index).flat_map(cells => cells)
    for cell in before {
      expect after.any(other => other.button == cell.button)
      expect uses_of(after, cell.button) == uses_of(before, cell.button)
    }

    for cell in after {
      if before.any(other => other.button == cell.button) { continue }
      expect cell.uses == 0
        and cell.button.action is :open(to)
        and (to == home_page or to >= was.pages.size)
    }
  }
}

test "no phrase is farther than one that she uses less, or moves while there's room" (seed: u64) {
  (was, now) = random_refit(seed) else return
  for index in 0..was.pages.size {
    pages = chain(was, now, index)
    phrases = pages.map(
      cells => cells.filter(cell => cell.button.action is :say and not was.pins.has(cell.button))
    )
    for later in 1..pages.size {
      expect pages[later - 1].size == now.pages[0].grid.size()
      for near in phrases[..later].flat_map(cells => cells) {
        for far in phrases[later] { expect near.uses >= far.uses }
      }
    }
  }
}

test "a second refit to the same grid changes nothing" (seed: u64) {
  (_, now) = random_refit(seed) else return
  expect fit_board(now, now.pages[0].grid) == now
}
