// Fits every page of a board to a new grid. Each old page keeps its index, so links need no change,
// and the added pages come after them.
part proofs/refit

import ./added_pages { AddedPages }
import ./anchors
import ./board { Board, Button, Cell, Grid, Page }
import ./branches
import ./contents { Contents, are_all_contents_of, sort_out }
import ./families { Shape }
import ./levels { Room }
import ./looks { StandIns }
import ./placing { Item }
import ./promises
import ./refusals { Refusal, is_justified }
import ./short_labels
import ./way_home
import ./weights

// An added page needs room for the home button, a link to the next page and one of her buttons.
pub type NewGrid = Grid where it.size() >= 3, "must have at least 3 cells"

pub fn fit_board(board: Board, grid: NewGrid, shape: Shape) -> Board fails Refusal {
  claim if succeeds { promises.keeps_promises(board, result, grid, shape) }
  claim if fails refusal {
    last way_home.home_item returned home and is_justified(refusal, board, home.button, grid)
  }

  fitted = lay_out(board, grid, shape)
  if promises.first_broken(board, fitted, grid, shape) is some(promise) {
    panic("the refit broke its promise that {promise.description}")
  }

  fitted
}

fn lay_out(board: Board, grid: NewGrid, shape: Shape) -> Board {
  claim if fails refusal {
    last way_home.home_item returned home and is_justified(refusal, board, home.button, grid)
  }

  home = way_home.home_item(board)
  contents = sort_out(board, home, grid)
  stand_ins = looks.stand_ins(board, home.button)
  meetings = contents.flat_map(each => anchors_that_meet(each))
  anchors_by_page = meetings.map(met => as_stand_ins(met, stand_ins))
  prove every trial: Map<Button, Size> {
    if refusals.suits(trial, board, home.button, grid) {
      anchors.separates(trial, anchors_by_page, grid)
    }
  } by {
    suiting_separates(
      trial, board, home.button, grid, contents, meetings, stand_ins, anchors_by_page,
    )
  }

  positions = anchors.choose_positions(anchors_by_page, grid) catch e {
    fail if e == :gave_up { Refusal.search_gave_up } else { Refusal.pins_clash }
  }

  for each in contents { each.refuse_if_overused() }

  behind = if shape == :branch { weights.uses_behind(board) } else { [] }
  var added_pages = AddedPages.after(board)
  var kept = List<Page>(), added = List<Page>()
  for index, each in contents {
    var pages = if shape == :branch and each.overflows() {
      weighed = weights.weighed_items(board.pages[index], behind[index])
      branch_page(each, weighed, grid, positions, stand_ins, edit added_pages)
    } else {
      fit_page(each, grid, positions, stand_ins, edit added_pages)
    }

    added.append(pages.split_off(1))
    kept.append(pages)
  }

  Board { pins: board.pins, pages: kept + added }
}

// If the pins are repeated, they meet the home button, and the whole chain counts as one page.
// Otherwise the home button is the only anchor on the added pages.
fn anchors_that_meet(contents: Contents) -> List<List<Item>> {
  claim every items in result { are_anchors_of(items, contents) }

  if contents.added_anchors.size > 1 {
    return [placing.merged(contents.anchors + contents.added_anchors)]
  }

  [contents.anchors, contents.added_anchors]
}

fn as_stand_ins(items: [Item], stand_ins: StandIns) -> List<Item> {
  items.map(item => Item { ..item, button: stand_ins.of(item.button) })
}

// Returns the page and then its added pages. Each one links to the next from its last free cell.
fn fit_page(
  contents: Contents,
  grid: NewGrid,
  positions: Map<Button, Size>,
  stand_ins: StandIns,
  edit added_pages: AddedPages,
) -> List<Page> {
  var pages = List<Page>(), name = copy contents.name, waiting = contents.loose[..]
  loop {
    anchored = if pages.is_empty() { contents.anchors[..] } else { contents.added_anchors[..] }
    var cells = anchored_cells(anchored, grid, positions, stand_ins)
    var free = free_positions(cells, grid)
    if waiting.size <= free.size {
      fill(edit cells, grid, free, waiting)
      pages.push(Page { name, grid, cells })
      return pages
    }

    next = added_pages.add(contents.name, hint: "")
    cells[free.pop() else panic("a crowded page is refused")] = next.link
    fill(edit cells, grid, free, waiting[..free.size])
    pages.push(Page { name, grid, cells })
    waiting = waiting[free.size..]
    name = next.name
  }
}

// Returns the page and then its added pages, level by level. `weighed` has the old page's buttons
// in reading order, with their weights.
fn branch_page(
  contents: Contents,
  weighed: [weights.Weighed],
  grid: NewGrid,
  positions: Map<Button, Size>,
  stand_ins: StandIns,
  edit added_pages: AddedPages,
) -> List<Page> {
  first = anchored_cells(contents.anchors, grid, positions, stand_ins)
  added = anchored_cells(contents.added_anchors, grid, positions, stand_ins)

  anchored = Set.of(contents.anchors.map(item => item.button))
  loose = weighed.filter(each => not anchored.has(each.item.button))
  room = Room { first: free_positions(first, grid).size, added: free_positions(added, grid).size }
  var pages = List<Page>(), waiting = Deque<(Text, List<branches.Entry>)>()
  waiting.push_back((contents.name, branches.arrange(loose, room)))
  while waiting.pop_front() is some((name, entries)) {
    var cells = if pages.is_empty() { copy first } else { copy added }
    for i, position in branches.positions(entries, loose, grid, free_positions(cells, grid)) {
      lead = loose[entries[i].lead].item
      if entries[i].behind.is_empty() {
        cells[position] = lead.cell()
        continue
      }

      next = added_pages.add(contents.name, hint: ": {short_labels.of(lead.button)}")
      cells[position] = next.link
      waiting.push_back((next.name, entries[i].behind))
    }

    pages.push(Page { name, grid, cells })
  }

  pages
}

// Returns the cells of a page that has only these anchors.
fn anchored_cells(
  items: [Item],
  grid: Grid,
  positions: Map<Button, Size>,
  stand_ins: StandIns,
) -> List<Cell?> {
  var cells = List<Cell?>.filled(grid.size(), none)
  for item in items { cells[positions[stand_ins.of(item.button)]] = item.cell() }

  cells
}

fn free_positions(cells: [Cell?], grid: Grid) -> List<Size> {
  grid.positions().filter(position => cells[position] is none)
}

fn fill(edit cells: [Cell?], grid: Grid, free: [Size], items: [Item]) {
  for i, position in placing.nearest_positions(items.map(item => item.aim()), grid, free) {
    cells[position] = items[i].cell()
  }
}
