// Fits every page of a board to a new grid. Each old page keeps its index, so links need no change,
// and the added pages come after them.
import ./added_pages { AddedPages }
import ./board { Board, Grid, Page }
import ./branches
import ./contents { Contents, sort_out }
import ./families { Shape }
import ./frame { Frame }
import ./levels { Room }
import ./placing { Item }
import ./promises
import ./refusals { Refusal, is_justified }
import ./short_labels
import ./way_home
import ./weights

// An added page needs room for the home button, a link to the next page and one of her buttons.
pub type NewGrid = Grid where it.size() >= 3, "must have at least 3 cells"

pub fn fit_board(board: Board, grid: NewGrid, shape: Shape) -> Board fails Refusal {
  claim if succeeds { promises.keeps_promises(board, result, grid, shape) }
  claim if fails refusal {
    last way_home.home_item returned home and is_justified(refusal, board, home.button, grid)
  }

  fitted = lay_out(board, grid, shape)
  if promises.first_broken(board, fitted, grid, shape) is some(promise) {
    panic("the refit broke its promise that {promise.description}")
  }

  fitted
}

fn lay_out(board: Board, grid: NewGrid, shape: Shape) -> Board {
  claim if fails refusal {
    last way_home.home_item returned home and is_justified(refusal, board, home.button, grid)
  }

  home = way_home.home_item(board)
  contents = sort_out(board, home, grid)
  frame = Frame.choose(board, home.button, contents, grid)
  for each in contents { each.refuse_if_overused() }

  behind = if shape == :branch { weights.uses_behind(board) } else { [] }
  var added_pages = AddedPages.after(board)
  var kept = List<Page>(), added = List<Page>()
  for index, each in contents {
    var pages = if shape == :branch and each.overflows() {
      weighed = weights.weighed_items(board.pages[index], behind[index])
      branch_pages(each, weighed, frame, edit added_pages)
    } else {
      chain_pages(each, frame, edit added_pages)
    }

    added.append(pages.split_off(1))
    kept.append(pages)
  }

  Board { pins: board.pins, pages: kept + added }
}

// Returns the page and then its added pages. Each one links to the next from its last free cell.
fn chain_pages(contents: Contents, frame: Frame, edit added_pages: AddedPages) -> List<Page> {
  var pages = List<Page>(), waiting = contents.loose[..]
  var page = frame.start_page(contents.name, contents.anchors)
  loop {
    var free = page.free_positions()
    if waiting.size <= free.size {
      fill(edit page, free, waiting)
      pages.push(page)
      return pages
    }

    next = added_pages.add(contents.name, hint: "")
    page.cells[free.pop() else panic("a crowded page is refused")] = next.link
    fill(edit page, free, waiting[..free.size])
    pages.push(page)
    waiting = waiting[free.size..]
    page = frame.start_page(next.name, contents.added_anchors)
  }
}

fn fill(edit page: Page, free: [Size], items: [Item]) {
  for i, position in placing.nearest_positions(items.map(item => item.aim()), page.grid, free) {
    page.cells[position] = items[i].cell()
  }
}

// Returns the page and then its added pages, level by level. `weighed` has all of the old page's
// buttons, in reading order.
fn branch_pages(
  contents: Contents,
  weighed: [weights.Weighed],
  frame: Frame,
  edit added_pages: AddedPages,
) -> List<Page> {
  anchors = Set.of(contents.anchors.map(item => item.button))
  loose = weighed.filter(each => not anchors.has(each.item.button))
  first = frame.start_page(contents.name, contents.anchors)
  added = frame.start_page("", contents.added_anchors)
  room = Room { first: first.free_positions().size, added: added.free_positions().size }
  var pages = List<Page>(), waiting = Deque<(Page, List<branches.Entry>)>()
  waiting.push_back((first, branches.arrange(loose, room)))
  while waiting.pop_front() is some((started, entries)) {
    var page = started
    for i, position in branches.positions(entries, loose, page.grid, page.free_positions()) {
      lead = loose[entries[i].lead].item
      if entries[i].behind.is_empty() {
        page.cells[position] = lead.cell()
        continue
      }

      next = added_pages.add(contents.name, hint: ": {short_labels.of(lead.button)}")
      page.cells[position] = next.link
      waiting.push_back((Page { ..added, name: next.name }, entries[i].behind))
    }

    pages.push(page)
  }

  pages
}
