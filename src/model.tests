// A slow, plain reading of NOTES.md, for the tests to compare a refit with. It uses none of the
// layout's code, so that one slip can't change both.
import ./board { Action, Board, Button, Cell, Grid, Page }

pub fn cells_of(page: Page) -> List<Cell> { page.cells.filter_map(slot => slot) }

// Each button is listed once, in reading order.
pub fn buttons_of(page: Page) -> List<Button> {
  Set.of(cells_of(page).map(cell => cell.button)).keys()
}

pub fn uses_of(cells: [Cell], button: Button) -> Int {
  cells.filter(cell => cell.button == button).sum(cell => Int(cell.uses))
}

pub fn home_button(board: Board) -> Button {
  cells = board.pages.flat_map(cells_of)
  own = cells.map(cell => cell.button).filter(button => {
    cells.all(
      other => other.button.label() != button.label() or other.button.action == Action.open(0)
    )
  })

  best = own.min_by(
    button => (
      -board.pages.count(page => buttons_of(page).has(button)),
      -uses_of(cells, button),
      button.label(),
    )
  )
  best else Button { words: "Home page", symbol: "🏠", action: :open(0) }
}

// What one old page needs. The anchors are its pins and the home button, and the rest are loose.
pub data Needs { anchors: List<Button>, loose: List<Button>, added_anchors: List<Button> }

pub fn needs_of(board: Board, grid: Grid) -> List<Needs> {
  home = home_button(board)
  var all = List<Needs>()
  for index, page in board.pages {
    buttons = buttons_of(page)
    pins = buttons.filter(button => board.pins.has(button) and button != home)
    loose = buttons.filter(button => not board.pins.has(button) and button != home)
    anchors = if index > 0 or buttons.has(home) { pins + [home] } else { pins }
    added_anchors: List<Button> = if anchors.size + loose.size <= grid.size() {
      []
    } else if pins.size + 1 > grid.size() / 2 {
      [home]
    } else {
      pins + [home]
    }

    all.push(Needs { anchors, loose, added_anchors })
  }

  all
}

// A page with loose buttons needs one more cell, for the only one of them or for a link onward.
pub fn Needs.fewest_cells(self) -> Int { @anchors.size + min(@loose.size, 1) }

// Returns true if each anchor can have one position, with no two alike on any old or added page.
pub fn can_anchor(needs: [Needs], grid: Grid) -> Bool {
  pages = needs.flat_map(each => [each.anchors, each.added_anchors])
  can_finish(pages, Set.of(pages.flat_map(anchors => anchors)).keys(), grid, [])
}

// `chosen` has the positions of the first few anchors.
fn can_finish(pages: [List<Button>], anchors: [Button], grid: Grid, chosen: [Int]) -> Bool {
  next = anchors.get(chosen.size) else return true
  any position in 0..min(grid.size(), chosen.size + 1) {
    is_free = every i, other in chosen {
      other != position or not pages.any(page => page.has(anchors[i]) and page.has(next))
    }

    is_free and can_finish(pages, anchors, grid, chosen + [position])
  }
}

// Returns the words of each button whose copies on one page have too many uses for a file.
pub fn overused_words(board: Board) -> List<Text> {
  board.pages.flat_map(page => {
    buttons_of(page)
      .filter(button => uses_of(cells_of(page), button) > 0xffff_ffff)
      .map(button => button.words)
  })
}
