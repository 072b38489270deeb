// Fits every page of a board to a new grid. Each old page keeps its index, so links need no change,
// and the added pages come after them.
part proofs/refit

import ./anchors
import ./board { Board, Button, Cell, Grid, Page, home_page }
import ./looks { StandIns }
import ./placing { Item }
import ./presses { has_button }
import ./promises
import ./refusals { Refusal, has_loose_button, holds_position, is_justified, must_be_on }
import ./usage { uses_on }
import ./way_home

// An added page needs room for the home button, a link to the next page and one of her buttons.
pub type NewGrid = Grid where it.size() >= 3, "must have at least 3 cells"

const next_page_symbol = "⏩"

// The buttons of one old page, sorted by what may happen to them.
data Contents {
  name: Text,
  fixed: List<Item>,     // These stay on the page, in their anchors' positions.
  repeated: List<Item>,  // These anchors go on each of its added pages.
  movable: List<Item>,   // These go wherever there's room, with the most used first.
}

pub fn fit_board(board: Board, grid: NewGrid) -> Board fails Refusal {
  claim if succeeds { promises.keeps_promises(board, result, grid, :chain) }
  claim if fails refusal {
    last way_home.home_item returned home and is_justified(refusal, board, home.button, grid)
  }

  fitted = lay_out(board, grid)
  if promises.first_broken(board, fitted, grid) is some(promise) {
    panic("the refit broke its promise that {promise.description}")
  }

  fitted
}

fn lay_out(board: Board, grid: NewGrid) -> Board {
  claim if fails refusal {
    last way_home.home_item returned home and is_justified(refusal, board, home.button, grid)
  }

  items = board.pages.map(page => placing.ranked_items(page))
  home = way_home.home_item(items)
  pins = Set.of(board.pins)
  var contents = List<Contents>()
  for index in 0..board.pages.size {
    // This ties the anchors back to the board, so that a clash among them is a true reason.
    invariant every done, each in contents { are_contents_of(each, board, home.button, done) }

    contents.push(sort_out(board, index, items[index], pins, home, grid))
  }

  stand_ins = looks.stand_ins(board, home.button)
  meetings = contents.flat_map(each => anchors_that_meet(each))
  anchors_by_page = meetings.map(met => as_stand_ins(met, stand_ins))
  prove every trial: Map<Button, Size> {
    if refusals.suits(trial, board, home.button, grid) {
      anchors.separates(trial, anchors_by_page, grid)
    }
  } by {
    suiting_separates(
      trial, board, home.button, grid, contents, meetings, stand_ins, anchors_by_page,
    )
  }

  positions = anchors.choose_positions(anchors_by_page, grid) catch e {
    fail if e == :gave_up { Refusal.search_gave_up } else { Refusal.pins_clash }
  }

  var names = PageNames { used: names_in_use(board) }
  var kept = List<Page>(), added = List<Page>()
  for each in contents {
    first_added = board.pages.size + added.size
    var pages = fit_page(each, grid, positions, stand_ins, first_added, edit names)
    added.append(pages.split_off(1))
    kept.append(pages)
  }

  Board { pins: board.pins, pages: kept + added }
}

// `items` has the buttons of the page with this index.
fn sort_out(
  board: Board,
  index: Size,
  items: [Item],
  pins: Set<Button>,
  home: Item,
  grid: Grid,
) -> Contents {
  proved require index < board.pages.size and placing.are_items_of(items, board.pages[index])
  proved require every button: Button { pins.has(button) == board.pins.has(button) }
  proved require home.uses == 0
  claim if succeeds { are_contents_of(result, board, home.button, index) }
  claim if fails refusal { is_justified(refusal, board, home.button, grid) }

  name = board.pages[index].name
  var fixed = items.filter(item => pins.has(item.button) or item.button == home.button)
  movable = items.filter(item => not pins.has(item.button) and item.button != home.button)
  if index != home_page and not fixed.any(item => item.button == home.button) { fixed.push(home) }
  prove fixed.all_distinct(item => item.button)
  prove if movable.size > 0 {
    has_button(board.pages[index], movable[0].button)
      and has_loose_button(board, home.button, index)
  }

  if fixed.size + movable.size <= grid.size() {
    return Contents { name, fixed, repeated: [], movable }
  }

  needed = if movable.is_empty() { fixed.size } else { fixed.size + 1 }
  proof cells_are_needed(board, home.button, index, fixed, needed)
  if needed > grid.size() { fail Refusal.crowded(name, needed) }
  Contents { name, fixed, repeated: repeated_anchors(fixed, home, grid), movable }
}

// If the pins are repeated, they meet the home button, and the whole chain counts as one page.
// Otherwise the home button is the only anchor on the added pages.
fn anchors_that_meet(contents: Contents) -> List<List<Item>> {
  claim every items in result { are_anchors_of(items, contents) }

  if contents.repeated.size > 1 { return [placing.merged(contents.fixed + contents.repeated)] }
  [contents.fixed, contents.repeated]
}

fn as_stand_ins(items: [Item], stand_ins: StandIns) -> List<Item> {
  items.map(item => Item { ..item, button: stand_ins.of(item.button) })
}

// Her pins follow her onto the added pages, unless they'd crowd out the buttons that moved there.
// The counts of use stay with the originals. The home button comes last, so that it takes the cell
// of any link that's one pin with it.
fn repeated_anchors(fixed: [Item], home: Item, grid: Grid) -> List<Item> {
  pins = fixed.filter(item => item.button != home.button).map(item => Item { ..item, uses: 0 })
  if 2 * (pins.size + 1) <= grid.size() { pins + [home] } else { [home] }
}

// Returns the page and then its added pages, of which the first will have the index `first_added`.
// Each one links to the next from its last free cell.
fn fit_page(
  contents: Contents,
  grid: NewGrid,
  positions: Map<Button, Size>,
  stand_ins: StandIns,
  first_added: Size,
  edit names: PageNames,
) -> List<Page> {
  claim if fails refusal {
    is_overused(refusal, contents.fixed)
      or is_overused(refusal, contents.repeated)
      or is_overused(refusal, contents.movable)
  }

  var pages = List<Page>(), name = copy contents.name, waiting = contents.movable[..]
  loop {
    invariant waiting.size <= contents.movable.size
      and waiting == contents.movable[contents.movable.size - waiting.size..]

    var cells = List<Cell?>.filled(grid.size(), none)
    anchored = if pages.is_empty() { contents.fixed[..] } else { contents.repeated[..] }
    for item in anchored { cells[positions[stand_ins.of(item.button)]] = to_cell(item) }

    var free = grid.positions().filter(position => cells[position] is none)
    if waiting.size <= free.size {
      fill(edit cells, grid, free, waiting)
      pages.push(Page { name, grid, cells })
      return pages
    }

    next_name = names.next(contents.name)
    link = Button {
      words: next_name,
      symbol: next_page_symbol,
      action: :open(first_added + pages.size),
    }

    cells[free.pop() else panic("a crowded page is refused")] = Cell { button: link, uses: 0 }
    fill(edit cells, grid, free, waiting[..free.size])
    pages.push(Page { name, grid, cells })
    waiting = waiting[free.size..]
    name = next_name
  }
}

fn fill(edit cells: [Cell?], grid: Grid, free: [Size], items: [Item]) {
  claim if fails refusal { is_overused(refusal, items) }

  for i, position in placing.nearest_positions(items, grid, free) {
    cells[position] = to_cell(items[i])
  }
}

fn to_cell(item: Item) -> Cell {
  uses = u32.of(item.uses) else fail Refusal.too_many_uses(item.button.words)
  Cell { button: item.button, uses }
}

// Names the added pages "Food 2", "Food 3" and so on, and skips any name that's in use.
type PageNames { used: Set<Text>, last_numbers: Map<Text, Int> = Map() }

// A name is also in use if a link to it would look like one of her buttons.
fn names_in_use(board: Board) -> Set<Text> {
  var used = Set.of(board.pages.map(page => page.name))
  for page in board.pages {
    for slot in page.cells {
      if slot is some(cell) and name_in_label(cell.button) is some(name) { used.add(name) }
    }
  }

  used
}

fn name_in_label(button: Button) -> Text? {
  start = if button.symbol.is_empty() { button.words[..] } else { button.symbol[..] }
  if not start.starts_with(next_page_symbol) { return none }
  copy try button.label().strip_prefix("{next_page_symbol} ")
}

fn PageNames.next(edit self, base: Str) -> Text {
  edit number = @last_numbers.get_or_insert(base, 1)
  loop {
    number += 1
    name = "{base} {number}"
    if @used.add(name) { return name }
  }
}
