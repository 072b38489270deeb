// Fits every page of a board to a new grid. Each old page keeps its index, so links need no change,
// and the added pages come after them.
part proofs/refit

import ./added_pages { AddedPages }
import ./anchors
import ./board { Board, Button, Cell, Grid, Page, has_button, home_page }
import ./branches
import ./families { Shape }
import ./levels { Room }
import ./looks { StandIns }
import ./placing { Item }
import ./promises
import ./refusals { Refusal, has_loose_button, holds_position, is_justified, must_be_on }
import ./short_labels
import ./usage { uses_on }
import ./way_home
import ./weights

// An added page needs room for the home button, a link to the next page and one of her buttons.
pub type NewGrid = Grid where it.size() >= 3, "must have at least 3 cells"

// The buttons of one old page, sorted by what may happen to them.
data Contents {
  name: Text,
  anchors: List<Item>,        // These stay on the page, in their anchors' positions.
  added_anchors: List<Item>,  // These anchors go on each of its added pages.
  loose: List<Item>,          // These go wherever there's room, with the most used first.
}

// Every added page has at least the home button.
fn Contents.overflows(self) -> Bool { not @added_anchors.is_empty() }

pub fn fit_board(board: Board, grid: NewGrid, shape: Shape) -> Board fails Refusal {
  claim if succeeds { promises.keeps_promises(board, result, grid, shape) }
  claim if fails refusal {
    last way_home.home_item returned home and is_justified(refusal, board, home.button, grid)
  }

  fitted = lay_out(board, grid, shape)
  if promises.first_broken(board, fitted, grid, shape) is some(promise) {
    panic("the refit broke its promise that {promise.description}")
  }

  fitted
}

fn lay_out(board: Board, grid: NewGrid, shape: Shape) -> Board {
  claim if fails refusal {
    last way_home.home_item returned home and is_justified(refusal, board, home.button, grid)
  }

  items = board.pages.map(page => placing.ranked_items(page))
  home = way_home.home_item(board)
  pins = Set.of(board.pins)
  var contents = List<Contents>()
  for index in 0..board.pages.size {
    // This ties the anchors back to the board, so that a clash among them is a true reason.
    invariant every done, each in contents { are_contents_of(each, board, home.button, done) }

    contents.push(sort_out(board, index, items[index], pins, home, grid))
  }

  stand_ins = looks.stand_ins(board, home.button)
  meetings = contents.flat_map(each => anchors_that_meet(each))
  anchors_by_page = meetings.map(met => as_stand_ins(met, stand_ins))
  prove every trial: Map<Button, Size> {
    if refusals.suits(trial, board, home.button, grid) {
      anchors.separates(trial, anchors_by_page, grid)
    }
  } by {
    suiting_separates(
      trial, board, home.button, grid, contents, meetings, stand_ins, anchors_by_page,
    )
  }

  positions = anchors.choose_positions(anchors_by_page, grid) catch e {
    fail if e == :gave_up { Refusal.search_gave_up } else { Refusal.pins_clash }
  }

  behind = if shape == :branch { weights.uses_behind(board) } else { [] }
  var added_pages = AddedPages.after(board)
  var kept = List<Page>(), added = List<Page>()
  for index, each in contents {
    var pages = if shape == :branch and each.overflows() {
      weighed = weights.weighed_items(board.pages[index], behind[index])
      branch_page(each, weighed, grid, positions, stand_ins, edit added_pages)
    } else {
      fit_page(each, grid, positions, stand_ins, edit added_pages)
    }

    added.append(pages.split_off(1))
    kept.append(pages)
  }

  Board { pins: board.pins, pages: kept + added }
}

// `items` has the buttons of the page with this index.
fn sort_out(
  board: Board,
  index: Size,
  items: [Item],
  pins: Set<Button>,
  home: Item,
  grid: Grid,
) -> Contents {
  proved require index < board.pages.size and placing.are_items_of(items, board.pages[index])
  proved require every button: Button { pins.has(button) == board.pins.has(button) }
  proved require home.uses == 0
  claim if succeeds { are_contents_of(result, board, home.button, index) }
  claim if fails refusal { is_justified(refusal, board, home.button, grid) }

  name = board.pages[index].name
  var own_anchors = items.filter(item => pins.has(item.button) or item.button == home.button)
  loose = items.filter(item => not pins.has(item.button) and item.button != home.button)
  if index != home_page and not own_anchors.any(item => item.button == home.button) {
    own_anchors.push(home)
  }

  prove own_anchors.all_distinct(item => item.button)
  prove if loose.size > 0 {
    has_button(board.pages[index], loose[0].button) and has_loose_button(board, home.button, index)
  }

  if own_anchors.size + loose.size <= grid.size() {
    return Contents { name, anchors: own_anchors, added_anchors: [], loose }
  }

  needed = if loose.is_empty() { own_anchors.size } else { own_anchors.size + 1 }
  proof cells_are_needed(board, home.button, index, own_anchors, needed)
  if needed > grid.size() { fail Refusal.crowded(name, needed) }
  Contents {
    name,
    anchors: own_anchors,
    added_anchors: added_anchors(own_anchors, home, grid),
    loose,
  }
}

// If the pins are repeated, they meet the home button, and the whole chain counts as one page.
// Otherwise the home button is the only anchor on the added pages.
fn anchors_that_meet(contents: Contents) -> List<List<Item>> {
  claim every items in result { are_anchors_of(items, contents) }

  if contents.added_anchors.size > 1 {
    return [placing.merged(contents.anchors + contents.added_anchors)]
  }

  [contents.anchors, contents.added_anchors]
}

fn as_stand_ins(items: [Item], stand_ins: StandIns) -> List<Item> {
  items.map(item => Item { ..item, button: stand_ins.of(item.button) })
}

// Her pins follow her onto the added pages, unless they'd crowd out the buttons that moved there.
// The counts of use stay with the originals. The home button comes last, so that it takes the cell
// of any link that's one pin with it.
fn added_anchors(own_anchors: [Item], home: Item, grid: Grid) -> List<Item> {
  pins =
    own_anchors.filter(item => item.button != home.button).map(item => Item { ..item, uses: 0 })
  if 2 * (pins.size + 1) <= grid.size() { pins + [home] } else { [home] }
}

// Returns the page and then its added pages. Each one links to the next from its last free cell.
fn fit_page(
  contents: Contents,
  grid: NewGrid,
  positions: Map<Button, Size>,
  stand_ins: StandIns,
  edit added_pages: AddedPages,
) -> List<Page> {
  claim if fails refusal {
    is_overused(refusal, contents.anchors)
      or is_overused(refusal, contents.added_anchors)
      or is_overused(refusal, contents.loose)
  }

  var pages = List<Page>(), name = copy contents.name, waiting = contents.loose[..]
  loop {
    anchored = if pages.is_empty() { contents.anchors[..] } else { contents.added_anchors[..] }
    var cells = anchored_cells(anchored, grid, positions, stand_ins)
    var free = free_positions(cells, grid)
    if waiting.size <= free.size {
      fill(edit cells, grid, free, waiting)
      pages.push(Page { name, grid, cells })
      return pages
    }

    next = added_pages.add(contents.name, hint: "")
    cells[free.pop() else panic("a crowded page is refused")] = next.link
    fill(edit cells, grid, free, waiting[..free.size])
    pages.push(Page { name, grid, cells })
    waiting = waiting[free.size..]
    name = next.name
  }
}

// Returns the page and then its added pages, level by level. `weighed` has the old page's buttons
// in reading order, with their weights.
fn branch_page(
  contents: Contents,
  weighed: [weights.Weighed],
  grid: NewGrid,
  positions: Map<Button, Size>,
  stand_ins: StandIns,
  edit added_pages: AddedPages,
) -> List<Page> {
  claim if fails refusal {
    is_overused(refusal, contents.anchors)
      or is_overused(refusal, contents.added_anchors)
      or is_overused(refusal, contents.loose)
  }

  first = anchored_cells(contents.anchors, grid, positions, stand_ins)
  added = anchored_cells(contents.added_anchors, grid, positions, stand_ins)

  // The most used come first, so a refusal names the same button as it does for a chain.
  var own_cells = Map<Button, Cell>()
  for item in contents.loose { own_cells[item.button] = to_cell(item) }

  loose = weighed.filter(each => own_cells.has(each.item.button))
  room = Room { first: free_positions(first, grid).size, added: free_positions(added, grid).size }
  var pages = List<Page>(), waiting = Deque<(Text, List<branches.Entry>)>()
  waiting.push_back((contents.name, branches.arrange(loose, room)))
  while waiting.pop_front() is some((name, entries)) {
    var cells = if pages.is_empty() { copy first } else { copy added }
    for i, position in branches.positions(entries, loose, grid, free_positions(cells, grid)) {
      lead = loose[entries[i].lead].item.button
      if entries[i].behind.is_empty() {
        cells[position] = own_cells[lead]
        continue
      }

      next = added_pages.add(contents.name, hint: ": {short_labels.of(lead)}")
      cells[position] = next.link
      waiting.push_back((next.name, entries[i].behind))
    }

    pages.push(Page { name, grid, cells })
  }

  pages
}

// Returns the cells of a page that has only these anchors.
fn anchored_cells(
  items: [Item],
  grid: Grid,
  positions: Map<Button, Size>,
  stand_ins: StandIns,
) -> List<Cell?> {
  claim if fails refusal { is_overused(refusal, items) }

  var cells = List<Cell?>.filled(grid.size(), none)
  for item in items { cells[positions[stand_ins.of(item.button)]] = to_cell(item) }

  cells
}

fn free_positions(cells: [Cell?], grid: Grid) -> List<Size> {
  grid.positions().filter(position => cells[position] is none)
}

fn fill(edit cells: [Cell?], grid: Grid, free: [Size], items: [Item]) {
  claim if fails refusal { is_overused(refusal, items) }

  for i, position in placing.nearest_positions(items.map(item => item.aim()), grid, free) {
    cells[position] = to_cell(items[i])
  }
}

fn to_cell(item: Item) -> Cell {
  uses = u32.of(item.uses) else fail Refusal.too_many_uses(item.button.words)
  Cell { button: item.button, uses }
}
