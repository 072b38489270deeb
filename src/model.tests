// A slow, plain reading of NOTES.md, for the tests to compare a refit with. It uses none of the
// layout's code, so that one slip can't change both.
import ./board { Action, Board, Button, Cell, Grid, Page }

pub fn cells_of(page: Page) -> List<Cell> { page.cells.filter_map(slot => slot) }

// Each button is listed once, in reading order.
pub fn buttons_of(page: Page) -> List<Button> {
  Set.of(cells_of(page).map(cell => cell.button)).keys()
}

// Returns the page's cells, with any that has none of these buttons emptied.
pub fn only(page: Page, buttons: [Button]) -> List<Cell?> {
  page.cells.map(slot => if slot is some(cell) and buttons.has(cell.button) { slot } else { none })
}

pub fn uses_of(cells: [Cell], button: Button) -> Int {
  cells.filter(cell => cell.button == button).sum(cell => Int(cell.uses))
}

// The first and last code point of each run that's blank, from Unicode's own lists.
pub const blank_runs: List<(Int, Int)> = [
  // Control characters, and spaces.
  (0, 0x20),
  (0x7f, 0xa0),
  (0x1680, 0x1680),
  (0x2000, 0x200a),
  (0x2028, 0x2029),
  (0x202f, 0x202f),
  (0x205f, 0x205f),
  (0x3000, 0x3000),
  // The Braille blank.
  (0x2800, 0x2800),
  // Default ignorable characters.
  (0xad, 0xad),
  (0x34f, 0x34f),
  (0x61c, 0x61c),
  (0x115f, 0x1160),
  (0x17b4, 0x17b5),
  (0x180b, 0x180f),
  (0x200b, 0x200f),
  (0x202a, 0x202e),
  (0x2060, 0x206f),
  (0x3164, 0x3164),
  (0xfe00, 0xfe0f),
  (0xfeff, 0xfeff),
  (0xffa0, 0xffa0),
  (0xfff0, 0xfff8),
  (0x1bca0, 0x1bca3),
  (0x1d173, 0x1d17a),
  (0xe0000, 0xe0fff),
]

pub fn shows_something(button: Button) -> Bool {
  (button.words + button.symbol).char_list()
    .any(c => not blank_runs.any(((first, last)) => first <= Int(c) <= last))
}

pub const added_home_button = Button { words: "Home page", symbol: "🏠", action: :open(0) }

// Some page that she can reach, besides home, has this link to home.
pub fn can_go_home_by(board: Board, button: Button) -> Bool {
  button.action == Action.open(0) and any index in 1..board.pages.size {
    buttons_of(board.pages[index]).has(button)
      and route_to(board, link => link.action == Action.open(index)) is not none
  }
}

pub fn home_button(board: Board) -> Button {
  cells = board.pages.flat_map(cells_of)
  away = board.pages[1..]
  ranked = board.pages.flat_map(
    page => buttons_of(page).sorted_by(button => -uses_of(cells_of(page), button))
  )
  own = ranked.filter(button => {
    is_everywhere = away.all(page => buttons_of(page).has(button))
    is_findable = is_everywhere or shows_something(button)
    can_go_home_by(board, button) and is_findable and cells.all(other => {
      other.button.label() != button.label()
        or other.button.action == Action.open(0)
        or (other.button.action is :say and is_everywhere)
    })
  })

  best = own.min_by(
    button => (
      -away.count(page => buttons_of(page).has(button)),
      -uses_of(cells, button),
      button.label(),
    )
  )
  best else added_home_button
}

// The refit moved a passed-over link from the home page to an added page, where she can go home by
// it, and a second refit would choose it.
pub fn uncovers_home_button(was: Board, now: Board) -> Bool {
  next = home_button(now)
  home_button(was) == added_home_button
    and next != added_home_button
    and buttons_of(was.pages[0]).has(next)
    and not can_go_home_by(was, next)
}

// Returns the button, or if it's one pin with other links, the same one of them for each.
pub fn pin_of(board: Board, button: Button) -> Button {
  if button.action is :say or not board.pins.has(button) { return button }
  alike = board.pins.filter(pin => {
    pin.action is :open(_) and pin.words == button.words and pin.symbol == button.symbol
  })

  home = home_button(board)
  for index, page in board.pages {
    there = alike.filter(pin => buttons_of(page).has(pin) or (index > 0 and pin == home))
    if Set.of(there).size > 1 { return button }
  }

  alike[0]
}

// What one old page needs. The anchors are its pins and the home button, and the rest are loose.
pub data Needs { anchors: List<Button>, loose: List<Button>, added_anchors: List<Button> }

pub fn needs_of(board: Board, grid: Grid) -> List<Needs> {
  home = home_button(board)
  var all = List<Needs>()
  for index, page in board.pages {
    buttons = buttons_of(page)
    pins = buttons.filter(button => board.pins.has(button) and button != home)
    loose = buttons.filter(button => not board.pins.has(button) and button != home)
    anchors = if index > 0 or buttons.has(home) { pins + [home] } else { pins }
    added_anchors: List<Button> = if anchors.size + loose.size <= grid.size() {
      []
    } else if pins.size + 1 > grid.size() / 2 {
      [home]
    } else {
      pins + [home]
    }

    all.push(Needs { anchors, loose, added_anchors })
  }

  all
}

// A page with loose buttons needs one more cell, for the only one of them or for a link onward.
pub fn Needs.fewest_cells(self) -> Int { @anchors.size + min(@loose.size, 1) }

// Returns true if each anchor can have one position, with no two alike on any old or added page.
pub fn can_anchor(board: Board, grid: Grid) -> Bool {
  pages = needs_of(board, grid)
    .flat_map(each => [each.anchors, each.added_anchors])
    .map(anchors => anchors.map(anchor => pin_of(board, anchor)))
  can_finish(pages, Set.of(pages.flat_map(anchors => anchors)).keys(), grid, [])
}

// `chosen` has the positions of the first few anchors.
fn can_finish(pages: [List<Button>], anchors: [Button], grid: Grid, chosen: [Int]) -> Bool {
  next = anchors.get(chosen.size) else return true
  any position in 0..min(grid.size(), chosen.size + 1) {
    is_free = every i, other in chosen {
      other != position or not pages.any(page => page.has(anchors[i]) and page.has(next))
    }

    is_free and can_finish(pages, anchors, grid, chosen + [position])
  }
}

// Returns the words of each button whose copies on one page have too many uses for a file.
pub fn overused_words(board: Board) -> List<Text> {
  board.pages.flat_map(page => {
    buttons_of(page)
      .filter(button => uses_of(cells_of(page), button) > 0xffff_ffff)
      .map(button => button.words)
  })
}

// ## Routes

// A cell to press, by row and column from 1, with the page that it's on and its button.
pub data Step { row: Int, column: Int, page: Int, button: Button }

// Returns the route whose last press is a wanted button, by trying longer and longer ones in
// reading order. No shortest route opens a page twice.
pub fn route_to(board: Board, is_wanted: fn(Button) -> Bool) -> List<Step>? {
  var routes = steps_on(board, 0).map(step => List.filled(1, step))
  while not routes.is_empty() {
    if routes.first_where(route => is_wanted(route[route.size - 1].button)) is some(found) {
      return found
    }

    var longer = List<List<Step>>(), opened = Set<Int>()
    for route in routes {
      :open(page) = route[route.size - 1].button.action else continue
      if route.any(step => step.page == page) or not opened.add(page) { continue }
      for step in steps_on(board, page) { longer.push(route + [step]) }
    }

    routes = longer
  }

  none
}

fn steps_on(board: Board, index: Int) -> List<Step> {
  page = board.pages[index]
  var steps = List<Step>()
  for row, slots in page.cells.chunks(page.grid.columns).list() {
    for column, slot in slots {
      cell = slot else continue
      steps.push(Step { row: row + 1, column: column + 1, page: index, button: cell.button })
    }
  }

  steps
}

// ## Branches

pub fn weight_of(board: Board, index: Int, button: Button) -> Int {
  own = uses_of(cells_of(board.pages[index]), button)
  if button.action is :say { return own }
  var behind = 0
  for target in 1..board.pages.size {
    route = route_to(board, link => link.action == Action.open(target)) else continue
    if route.any(step => step.page == index and step.button == button) {
      phrases = cells_of(board.pages[target]).filter(cell => cell.button.action is :say)
      behind += phrases.sum(cell => Int(cell.uses))
    }
  }

  max(own, behind)
}

// Returns the least total of weight times level, and then of levels, by Huffman's method: put the
// lightest on one page, until what's left fits on the first. Empty cells make the pages come out
// even.
pub fn least_totals(weights: [Int], first_room: Int, added_room: Int) -> (Int, Int) {
  var waiting = weights.map(weight => (weight, 1)), totals = (0, 0)
  while (waiting.size - first_room) % (added_room - 1) != 0 { waiting.push((0, 0)) }
  while waiting.size > first_room {
    waiting = waiting.sorted().reversed()
    page = waiting.split_off(waiting.size - added_room)
    link = (page.sum(each => each.0), page.sum(each => each.1))
    waiting.push(link)
    totals = (totals.0 + link.0, totals.1 + link.1)
  }

  totals
}

// ## Nearness

// A place on a screen that's 960 wide and high. It's exact for the random boards' grids.
pub data Place { x: Int, y: Int }

pub fn place_of(grid: Grid, position: Int) -> Place {
  width = 960 / grid.columns
  height = 960 / grid.rows
  Place {
    x: position % grid.columns * width + width / 2,
    y: position / grid.columns * height + height / 2,
  }
}

// Where her hand expects a button, and its uses, or on a branched page its weight.
pub data Habit { place: Place, priority: Int }

// Returns the squared distance from the expected place to a cell.
pub fn Habit.reach(self, grid: Grid, position: Int) -> Int {
  to = place_of(grid, position)
  (to.x - @place.x).pow(2) + (to.y - @place.y).pow(2)
}

// Returns how much less the button's move counts if it has the cell `to` in place of `from`.
pub fn Habit.saving(self, grid: Grid, from: Int, to: Int, highest: Int) -> Int {
  pull = 1 + 2000 * @priority / max(highest, 1)
  pull * (@reach(grid, from) - @reach(grid, to))
}

pub fn positions_of(page: Page, button: Button) -> List<Int> {
  List.filled_by(page.cells.size, at => Int(at)).filter(at => page.cells[at]?.button == button)
}

// Returns none if the button is on none of the pages.
pub fn habit_of(pages: [Page], button: Button) -> Habit? {
  page = try pages
    .filter(each => buttons_of(each).has(button))
    .max_by(each => uses_of(cells_of(each), button))
  position = try positions_of(page, button).max_by(at => page.cells[at]?.uses else 0)
  Habit {
    place: place_of(page.grid, position),
    priority: uses_of(pages.flat_map(cells_of), button),
  }
}

// A cell of a new page, with the habit for its button unless it's empty.
pub data Seat { position: Int, habit: Habit? }

// Returns a seat for each cell that's empty, or whose button has a habit.
pub fn seats_among(cells: [Cell?], habit_for: fn(Button) -> Habit?) -> List<Seat> {
  var seats = List<Seat>()
  for position, slot in cells {
    if slot is not some(cell) {
      seats.push(Seat { position, habit: none })
    } else if habit_for(cell.button) is some(habit) {
      seats.push(Seat { position, habit })
    }
  }

  seats
}

// Returns true if no exchange among the seats, of any length, moves the buttons less in all.
pub fn is_nearest(seats: [Seat], grid: Grid) -> Bool {
  highest = seats.filter_map(seat => seat.habit?.priority).max() else 0

  // This is the cheapest run of moves that starts at one seat and ends at another.
  var costs = seats.map(from => seats.map(to => {
    habit = from.habit else return 0
    -habit.saving(grid, from.position, to.position, highest)
  }))

  for via in 0..seats.size {
    for from in 0..seats.size {
      for to in 0..seats.size {
        costs[from][to] = min(costs[from][to], costs[from][via] + costs[via][to])
      }

      if costs[from][from] < 0 { return false }
    }
  }

  true
}
