// Random boards for the tests.
import random
import ./board { Action, Board, Button, Cell, Grid, Page, Side }
import ./model { blank_runs }

// A roomy board has large pages and a few pins. A tangled one has many small pages that are mostly
// pins, and gets a grid that they may only just fit. A linked one is full of links that look alike.
pub type Kind = roomy | tangled | linked

// Returns a board, and a grid to refit it to.
pub fn random_case(seed: u64, kind: Kind) -> (Board, Grid) {
  var rng = random.new(seed)
  match kind {
    :roomy => (roomy_board(edit rng), Grid { rows: 1 + rng.below(4), columns: 3 + rng.below(2) })
    :tangled => (tangled_board(edit rng), small_grids[rng.below(small_grids.size)])
    :linked => (linked_board(edit rng), small_grids[rng.below(small_grids.size)])
  }
}

const small_grids = [
  Grid { rows: 1, columns: 3 },
  Grid { rows: 3, columns: 1 },
  Grid { rows: 2, columns: 2 },
  Grid { rows: 1, columns: 4 },
  Grid { rows: 5, columns: 1 },
  Grid { rows: 3, columns: 2 },
]

// The words come from a short list, so that pages share buttons and some have one twice.
fn roomy_board(edit rng: random.Rng) -> Board {
  page_count = 1 + rng.below(5)
  var pages = List<Page>(), pins = List<Button>()
  for index in 0..page_count {
    grid = Grid { rows: 1 + rng.below(6), columns: 1 + rng.below(6) }
    var cells = List<Cell?>()
    for _ in 0..grid.size() {
      button = roomy_button(edit rng, page_count)
      uses = u32(rng.below(4) * rng.below(50))
      cells.push(if rng.below(5) == 0 { none } else { Cell { button, uses } })
    }

    pages.push(Page { name: "P{index}", grid, cells })
  }

  for _ in 0..rng.below(9) { pins.push(roomy_button(edit rng, page_count)) }
  Board { pins, pages }
}

fn roomy_button(edit rng: random.Rng, page_count: Size) -> Button {
  if rng.below(6) > 0 {
    return Button { words: "w{rng.below(15)}", symbol: "s{rng.below(2)}", action: :say }
  }

  Button { words: "link {rng.below(6)}", symbol: "", action: :open(rng.below(page_count)) }
}

// Its pages share names, and have names and labels that a refit would choose for what it adds.
fn tangled_board(edit rng: random.Rng) -> Board {
  page_count = 1 + rng.below(12)
  pins =
    List.filled_by(3 + rng.below(4), i => Button { words: "pin {i}", symbol: "", action: :say })
  others = List.filled_by(5, _ => awkward_button(edit rng, page_count))
  is_worn = rng.below(8) == 0
  var pages = List<Page>()
  for _ in 0..page_count {
    grid = Grid { rows: 1 + rng.below(2), columns: 2 + rng.below(2) }
    var cells = List<Cell?>()
    for position in 0..grid.size() {
      button = if position < 2 {
        pins[rng.below(pins.size)]
      } else {
        others[rng.below(others.size)]
      }

      uses =
        u32(if is_worn and rng.below(2) == 0 { 0xffff_ffff - rng.below(3) } else { rng.below(4) })
      cells.push(Cell { button, uses })
    }

    rng.shuffle(edit cells)
    pages.push(Page { name: ["P", "P 2", "Q"][rng.below(3)], grid, cells })
  }

  Board { pins: pins + others[..rng.below(2)], pages }
}

// Its links are mostly pinned, some look like the added home button, and some pages have two alike.
// A bare one has only pins, so that they can clash before any page is crowded.
fn linked_board(edit rng: random.Rng) -> Board {
  is_bare = rng.below(3) == 0
  page_count = 2 + rng.below(if is_bare { 10 } else { 4 })
  labels = [("", "back"), ("", "x back"), ("x", "back"), ("", "next"), ("🏠", "Home page")]
  var pages = List<Page>(), pins = List<Button>()
  for index in 0..page_count {
    grid = Grid { rows: 1 + rng.below(2), columns: 3 + rng.below(2) }
    var cells = List<Cell?>.filled(grid.size(), none)
    link_count = if is_bare { 2 } else { rng.below(4) }
    for position in 0..if is_bare { link_count } else { grid.size() } {
      var button = Button { words: "w{rng.below(9)}", symbol: "", action: :say }
      if position < link_count {
        (symbol, words) = labels[rng.below(labels.size)]
        action: Action = if rng.below(6) == 0 { :say } else { :open(rng.below(page_count)) }
        button = Button { words, symbol, action }
        if is_bare or rng.below(5) > 0 { pins.push(button) }
      }

      cells[position] = Cell { button, uses: u32(rng.below(4).pow(2)) }
    }

    rng.shuffle(edit cells)
    pages.push(Page { name: "P{index}", grid, cells })
  }

  Board { pins, pages }
}

// Returns a random case in which every page but home has one link to home, whose label no other
// link has. Some pages may have a phrase with that label, or a more used link to home.
pub fn homeward_case(seed: u64, kind: Kind) -> (Board, Grid) {
  (board, grid) = random_case(seed, kind)
  var rng = random.new(~seed), pages = List<Page>()
  link = Button { words: "Home", symbol: "🏠", action: :open(0) }
  rivals = [Button { ..link, action: :say }, Button { ..link, words: "Start" }]
  for index, page in board.pages {
    var cells = copy page.cells
    for button in rivals {
      if rng.below(3) > 0 { cells[rng.below(cells.size)] = Cell { button, uses: 9 } }
    }

    if index > 0 {
      cells[rng.below(cells.size)] = Cell { button: link, uses: 1 }
    }

    pages.push(Page { ..page, cells })
  }

  (Board { ..board, pages }, grid)
}

// Returns a random case in which many pages, and sometimes all, have a much used link to home that
// shows nothing.
pub fn blank_case(seed: u64, kind: Kind) -> (Board, Grid) {
  (board, grid) = random_case(seed, kind)
  var rng = random.new(~seed), pages = List<Page>()
  link = Button { words: blank_text(edit rng), symbol: blank_text(edit rng), action: :open(0) }
  for page in board.pages {
    var cells = copy page.cells
    if rng.below(4) > 0 {
      cells[rng.below(cells.size)] = Cell { button: link, uses: 900 }
    }

    pages.push(Page { ..page, cells })
  }

  (Board { pins: if rng.below(3) == 0 { board.pins + [link] } else { board.pins }, pages }, grid)
}

fn blank_text(edit rng: random.Rng) -> Text {
  var text = ""
  for _ in 0..rng.below(4) {
    (first, last) = blank_runs[rng.below(blank_runs.size)]
    text.push_char(Char.of(u32(first + rng.below(last - first + 1))) else panic("it's a character"))
  }

  text
}

// Returns a board with dozens of pins, and a grid that's sure to fit them: taken in turn, each one
// meets too few of the earlier ones to find every cell taken.
pub fn many_pins_case(seed: u64) -> (Board, Grid) {
  var rng = random.new(seed)
  grid = small_grids[rng.below(small_grids.size)]
  pins =
    List.filled_by(10 + rng.below(50), i => Button { words: "pin {i}", symbol: "", action: :say })
  var pages: List<Page> = [scattered_page(edit rng, [])]
  for turn, pin in pins {
    for _ in 0..rng.below(6) { pages.push(scattered_page(edit rng, [pin])) }
    if turn == 0 { continue }

    // That leaves a cell for the home button, and one for this pin.
    for _ in 0..grid.size() - 2 {
      pages.push(scattered_page(edit rng, [pin, pins[rng.below(turn)]]))
    }
  }

  (Board { pins, pages }, grid)
}

fn scattered_page(edit rng: random.Rng, buttons: [Button]) -> Page {
  grid = Grid { rows: 3, columns: 4 }
  var cells = List<Cell?>.filled(grid.size(), none)
  for i, button in buttons { cells[i] = Cell { button, uses: u32(rng.below(10).pow(3)) } }
  rng.shuffle(edit cells)
  Page { name: "P", grid, cells }
}

fn awkward_button(edit rng: random.Rng, page_count: Size) -> Button {
  (symbol, words) =
    [("🏠", "Home page"), ("⏩", "P 3"), ("", "back"), ("", "top"), ("", "")][rng.below(5)]
  if rng.below(3) == 0 { return Button { words, symbol, action: :say } }
  Button { words, symbol, action: :open(rng.below(2) * rng.below(page_count)) }
}
