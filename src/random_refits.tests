// Helpers for the tests that refit random boards. `fit_board` checks its own promises, so those
// tests look at what that check leaves out.
import ./board { Board, Grid, Page }
import ./families { Shape }
import ./model { cells_of }
import ./random_boards { Kind, random_case }
import ./refit { fit_board }
import ./refusals { Refusal }

// Returns a random board and a refit of it, unless that's rightly refused.
pub fn random_refit(seed: u64, kind: Kind, shape: Shape) -> (Board, Board)? {
  (was, grid) = random_case(seed, kind)
  now = fit_board(was, grid, shape) catch _ {
    expect refusal_of(was, grid, shape) is not none
    return none
  }

  (was, now)
}

// Refits the board, and expects a refusal exactly when the model has a reason for one.
pub fn refusal_of(was: Board, grid: Grid, shape: Shape) -> Refusal? {
  needs = model.needs_of(was, grid)
  if needs.find_where(each => each.fewest_cells() > grid.size()) is some(index) {
    crowded = Refusal.crowded(was.pages[index].name, needs[index].fewest_cells())
    expect fit_board(was, grid, shape) fails refusal and refusal == crowded
    return crowded
  }

  if not model.can_anchor(was, grid) {
    expect fit_board(was, grid, shape) fails :pins_clash
    return :pins_clash
  }

  overused = model.overused_words(was)
  if overused.first() is some(first) {
    expect fit_board(was, grid, shape) fails :too_many_uses(words) and overused.has(words)
    return :too_many_uses(first)
  }

  expect fit_board(was, grid, shape) succeeds
  none
}

// Returns the added pages that this one opens.
pub fn opened_by(page: Page, was: Board) -> List<Size> {
  cells_of(page).filter_map(cell => {
    if cell.button.action is :open(to) and to >= was.pages.size { some(to) } else { none }
  })
}

// Returns the indexes of the pages on each level, from the old page down, in the file's order.
pub fn pages_by_level(was: Board, now: Board, index: Size) -> List<List<Size>> {
  var levels = List<List<Size>>(), next: List<Size> = [index]
  while not next.is_empty() {
    levels.push(next)
    next = next.flat_map(at => opened_by(now.pages[at], was)).sorted()
  }

  levels
}

// Returns the refitted page, and then each page that was added for it, level by level.
pub fn family_of(was: Board, now: Board, index: Size) -> List<Page> {
  pages_by_level(was, now, index).flat_map(level => level).map(at => now.pages[at])
}
