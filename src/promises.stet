// What every refit promises her, and the check that decides whether a new board keeps it. The check
// shares no unproved code with the layout, which is free to change.
import ./board { Action, Board, Button, Grid, Page, has_button, has_link, home_page }
import ./families { Shape, keeps_buttons }
import ./looks { Look, are_alike, is_doubled, look_of }
import ./presses { can_say }

pub table Promise | description: Str {
  grid            | "every page has the new grid"
  phrases         | "every phrase stays within reach"
  pins            | "every pinned button stays on its pages, in one position"
  alike_pins      | "pinned links that look alike have one position"
  home            | "every page has a way home"
  home_button     | "the home button has one position on every page"
  new_phrases     | "she can say nothing that she couldn't before"
  buttons         | "each page's buttons, links and counts of use stay with it, and no others are added"
}

pub spec fn has_grid(board: Board, grid: Grid) -> Bool {
  every page in board.pages { page.grid == grid }
}

// She can still say each phrase that she could, with the same words and symbol.
pub spec fn keeps_phrases(was: Board, now: Board) -> Bool {
  every phrase: Button, count: Int {
    if can_say(was, phrase, count) {
      any new_count: Int { can_say(now, phrase, new_count) }
    }
  }
}

// She can't say anything new, even a phrase that was on a page that she couldn't reach.
pub spec fn adds_no_phrases(was: Board, now: Board) -> Bool { keeps_phrases(now, was) }

// Each pinned button is still pinned, and is still on each page that had it.
pub spec fn keeps_pins(was: Board, now: Board) -> Bool {
  now.pins == was.pins and was.pages.size <= now.pages.size and every index in 0..was.pages.size {
    every pin in was.pins {
      if has_button(was.pages[index], pin) { has_button(now.pages[index], pin) }
    }
  }
}

// Wherever a pinned button appears twice, it's at the same position.
pub spec fn has_steady_pins(board: Board) -> Bool {
  every pin in board.pins {
    every one: Size, other: Size {
      if is_ever_at(board.pages, pin, one) and is_ever_at(board.pages, pin, other) { one == other }
    }
  }
}

// So are pinned links that look alike, wherever they lead, unless a page has two of them.
pub spec fn has_steady_looks(board: Board) -> Bool {
  every one: Button, other: Button, here: Size, there: Size {
    if are_alike(board, one, other)
        and is_ever_at(board.pages, one, here)
        and is_ever_at(board.pages, other, there) {
      here == there or is_doubled(board, look_of(one))
    }
  }
}

pub spec fn is_ever_at(pages: [Page], button: Button, position: Size) -> Bool {
  any page in pages { is_at(page, button, position) }
}

pub spec fn is_at(page: Page, button: Button, position: Size) -> Bool {
  position < page.cells.size and page.cells[position] is some(cell) and cell.button == button
}

// Every other page has a button that opens the home page.
pub spec fn has_ways_home(board: Board) -> Bool {
  every index in 0..board.pages.size {
    index == home_page or has_link(board.pages[index], home_page)
  }
}

// It's the same button on all of those pages, and no page has it at another position.
pub spec fn has_steady_home(board: Board) -> Bool {
  board.pages.size == 1
    or any button: Button, position: Size { is_home_button(board, button, position) }
}

pub spec fn is_home_button(board: Board, button: Button, position: Size) -> Bool {
  button.action == Action.open(home_page) and every index in 0..board.pages.size {
    (index == home_page or is_at(board.pages[index], button, position)) and every other: Size {
      if is_at(board.pages[index], button, other) { other == position }
    }
  }
}

pub spec fn keeps_promises(was: Board, now: Board, grid: Grid, shape: Shape) -> Bool {
  has_grid(now, grid)
    and keeps_phrases(was, now)
    and keeps_pins(was, now)
    and has_steady_pins(now)
    and has_steady_looks(now)
    and has_ways_home(now)
    and has_steady_home(now)
    and adds_no_phrases(was, now)
    and keeps_buttons(was, now, shape)
}

// Returns a promise that the new board breaks, if there is one.
pub fn first_broken(was: Board, now: Board, grid: Grid, shape: Shape) -> Promise? {
  claim if result is none { keeps_promises(was, now, grid, shape) }

  if not now.pages.all(page => page.grid == grid) { return :grid }
  if broken_by_phrases(was, now) is some(promise) { return promise }
  if not check_pins_kept(was, now) { return :pins }
  positions = steady_positions(now) else return :pins
  if not check_looks_steady(now, positions) { return :alike_pins }
  if not check_ways_home(now) { return :home }
  if not check_home_steady(now) { return :home_button }
  if not families.check_buttons_kept(was, now, shape) { return :buttons }
  none
}

fn broken_by_phrases(was: Board, now: Board) -> Promise? {
  claim if result is none { keeps_phrases(was, now) and adds_no_phrases(was, now) }

  before = presses.phrases_in_reach(was)
  after = presses.phrases_in_reach(now)
  if not before.all((phrase, _) => after.has(phrase)) { return :phrases }
  if after.size != before.size { return :new_phrases }
  proof pigeonhole(before.keys(), phrase => phrase, after.keys())
  none
}

fn check_pins_kept(was: Board, now: Board) -> Bool {
  claim if result { keeps_pins(was, now) }

  if now.pins != was.pins or now.pages.size < was.pages.size { return false }
  pins = Set.of(was.pins)
  every index in 0..was.pages.size { check_page_pins(was.pages[index], now.pages[index], pins) }
}

fn check_page_pins(was: Page, now: Page, pins: Set<Button>) -> Bool {
  claim if result {
    every pin: Button {
      if pins.has(pin) and has_button(was, pin) { has_button(now, pin) }
    }
  }

  for slot in was.cells {
    cell = slot else continue
    if not pins.has(cell.button) { continue }
    if not now.cells.any(other => other?.button == cell.button) { return false }
  }

  true
}

spec fn locates_pins(positions: Map<Button, Size>, board: Board) -> Bool {
  every pin: Button, position: Size {
    if board.pins.has(pin) and is_ever_at(board.pages, pin, position) {
      positions.get(pin) == position
    }
  }
}

// Returns each pin's position, or none if a pin has more than one.
fn steady_positions(board: Board) -> Map<Button, Size>? {
  claim if result is some(positions) { has_steady_pins(board) and locates_pins(positions, board) }

  pins = Set.of(board.pins)
  var positions = Map<Button, Size>()
  for done, page in board.pages {
    invariant every pin: Button, position: Size {
      if pins.has(pin) and is_ever_at(board.pages[..done], pin, position) {
        positions.get(pin) == position
      }
    }

    if not record_pins(edit positions, page, pins) { return none }
  }

  positions
}

// Records where the page's pins are. Returns false if one of them has been seen somewhere else.
fn record_pins(edit positions: Map<Button, Size>, page: Page, pins: Set<Button>) -> Bool {
  claim every pin, position in old positions { positions.get(pin) == position }
  claim if result {
    every pin: Button, position: Size {
      if pins.has(pin) and is_at(page, pin, position) { positions.get(pin) == position }
    }
  }

  for position, slot in page.cells {
    invariant every pin: Button, done: Size {
      if done < position and pins.has(pin) and is_at(page, pin, done) { positions.get(pin) == done }
    }

    if slot is some(cell) and pins.has(cell.button) {
      if positions.get_or_insert(cell.button, position) != position { return false }
    }
  }

  true
}

fn check_looks_steady(board: Board, positions: Map<Button, Size>) -> Bool {
  proved require locates_pins(positions, board)
  claim if result { has_steady_looks(board) }

  doubled = looks.doubled_looks(board)
  var by_look = Map<Look, Size>()
  for pin, position in positions {
    invariant every done, at in positions {
      _rest.has(done)
        or done.action is :say
        or doubled.has(look_of(done))
        or by_look.get(look_of(done)) == at
    }

    if pin.action is :say or doubled.has(look_of(pin)) { continue }
    if by_look.get_or_insert(look_of(pin), position) != position { return false }
  }

  true
}

fn check_ways_home(board: Board) -> Bool {
  claim if result { has_ways_home(board) }

  every index in 0..board.pages.size {
    index == home_page
      or board.pages[index].cells.any(slot => slot?.button.action == Action.open(home_page))
  }
}

// Any page but home has the home button, so each link to home on the last page is tried.
fn check_home_steady(board: Board) -> Bool {
  claim if result { has_steady_home(board) }

  if board.pages.size == 1 { return true }
  for position, slot in board.pages[board.pages.size - 1].cells {
    if slot is some(cell) and check_home_button(board, cell.button, position) { return true }
  }

  false
}

fn check_home_button(board: Board, button: Button, position: Size) -> Bool {
  claim if result { is_home_button(board, button, position) }

  if button.action != Action.open(home_page) { return false }
  every index, page in board.pages {
    (index == home_page or holds(page, position, button))
      and every other in 0..page.cells.size { other == position or not holds(page, other, button) }
  }
}

fn holds(page: Page, position: Size, button: Button) -> Bool {
  page.cells.get(position) is some(some(cell)) and cell.button == button
}
