// Fits every page of a board to a new grid. Each old page keeps its index, so links need no change,
// and the added pages come after them.
import ./added_pages { AddedPages }
import ./board { Board, Grid, Page }
import ./branches
import ./chains
import ./contents { Contents, sort_out }
import ./families { Shape }
import ./frame { Frame }
import ./promises
import ./refusals { Refusal, is_justified }
import ./way_home
import ./weights

// An added page needs room for the home button, a link to the next page and one of her buttons.
pub type NewGrid = Grid where it.size() >= 3, "must have at least 3 cells"

pub fn fit_board(board: Board, grid: NewGrid, shape: Shape) -> Board fails Refusal {
  claim if succeeds { promises.keeps_promises(board, result, grid, shape) }
  claim if fails refusal {
    last way_home.home_item returned home and is_justified(refusal, board, home.button, grid)
  }

  fitted = lay_out(board, grid, shape)
  if promises.first_broken(board, fitted, grid, shape) is some(promise) {
    panic("the refit broke its promise that {promise.description}")
  }

  fitted
}

fn lay_out(board: Board, grid: NewGrid, shape: Shape) -> Board {
  claim if fails refusal {
    last way_home.home_item returned home and is_justified(refusal, board, home.button, grid)
  }

  home = way_home.home_item(board)
  contents = sort_out(board, home, grid)
  frame = Frame.choose(board, home.button, contents, grid)
  for each in contents { each.refuse_if_overused() }

  Board { pins: board.pins, pages: build_pages(board, contents, frame, shape) }
}

fn build_pages(board: Board, contents: [Contents], frame: Frame, shape: Shape) -> List<Page> {
  behind = if shape == :branch { weights.uses_behind(board) } else { [] }
  var added_pages = AddedPages.after(board)
  var kept = List<Page>(), added = List<Page>()
  for index, each in contents {
    var family = if shape == :branch and each.overflows() {
      weighed = weights.weighed_items(board.pages[index], behind[index])
      branches.build(each, weighed, frame, edit added_pages)
    } else {
      chains.build(each, frame, edit added_pages)
    }

    added.append(family.split_off(1))
    kept.append(family)
  }

  kept + added
}
