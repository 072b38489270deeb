// Small boards for the tests.
import ./board { Board, Button, Cell, Grid, Page, Side }

pub fn phrase(words: Str) -> Button { Button { words, symbol: "", action: :say } }

// Builds a page from a sketch such as "yes:9 food>1 / . tea". A slash ends a row, a dot is an empty
// cell, `>1` links to page 1, and `:9` is a count of uses.
pub fn sketch_page(name: Str, sketch: Str) -> Page {
  rows = sketch.count("/") + 1
  cells = sketch.words().filter(word => word != "/").map(word => sketch_cell(word))
  Page { name, grid: Grid { rows, columns: cells.size / rows }, cells }
}

fn sketch_cell(word: Str) -> Cell? {
  if word == "." { return none }
  (button, uses) = word.cut(':')
  Cell { button: sketch_button(button), uses: u32(number(uses else "0")) }
}

pub fn sketch_button(word: Str) -> Button {
  (words, some(target)) = word.cut('>') else return phrase(word)
  Button { words, symbol: "", action: :open(number(target)) }
}

fn number(digits: Str) -> Int { digits.to_int() else panic("a sketch has a bad number") }

// The pages are named A, B, C and so on.
pub fn sketch_board(sketches: [Str], pins: Str = "") -> Board {
  var pages = List<Page>()
  for index, sketch in sketches { pages.push(sketch_page("{Char(u8('A' + index))}", sketch)) }
  Board { pins: pins.words().map(word => sketch_button(word)), pages }
}

// Returns the board with each button changed, on its pages and among its pins.
pub fn with_buttons(board: Board, change: fn(Button) -> Button) -> Board {
  pages = board.pages.map(page => {
    cells = page.cells.map(slot => slot.map(cell => Cell { ..cell, button: change(cell.button) }))
    Page { ..page, cells }
  })

  Board { pins: board.pins.map(change), pages }
}

// Writes each page as its name and its sketch.
pub fn sketches_of(board: Board) -> List<Text> {
  board.pages.map(page => {
    rows = page.cells.chunks(page.grid.columns).map(row => row.map(cell_word).join(" "))
    "{page.name}: {rows.join(" / ")}"
  })
}

fn cell_word(slot: Cell?) -> Text {
  cell = slot else return "."
  var word = cell.button.words.replace(" ", "_")
  if cell.button.action is :open(page) { word += ">{page}" }
  if cell.uses > 0 { word += ":{cell.uses}" }
  word
}
