// Finds the cells to press, starting from home, to say each phrase.
import ./board { Board, Button, Page, has_button, home_page }
import ./presses { Spot, Walk, are_ways_in, depth_of, is_by_depth, is_fewest }

// A cell of whichever page is open. Rows and columns count from 1.
pub data Press { row: Int, column: Int }

// If this page is open, pressing those cells in turn says the phrase, and nothing before it.
pub spec fn says(board: Board, page: Int, route: [Press], phrase: Button) -> Bool {
  decreases route.size

  if route.size == 0 or not 0 <= page < board.pages.size { return false }
  button = button_at(board.pages[page], route[0]) else return false
  match button.action {
    :say => route.size == 1 and button == phrase
    :open(next) => says(board, next, route[1..], phrase)
  }
}

spec fn button_at(page: Page, press: Press) -> Button? {
  if not (1 <= press.row <= page.grid.rows and 1 <= press.column <= page.grid.columns) {
    return none
  }

  (try page.cells.get((press.row - 1) * page.grid.columns + press.column - 1))?.button
}

// Returns the route to each phrase that she can reach. Of equally short ones, it's the one whose
// first differing press comes first in reading order.
pub fn phrase_routes(board: Board) -> Map<Button, List<Press>> {
  claim every phrase: Button {
    if result.get(phrase) is some(route) {
      says(board, home_page, route, phrase) and is_fewest(board, phrase, route.size)
    } else {
      is_fewest(board, phrase, none)
    }
  }

  walk = presses.walk(board)
  var routes = Map<Button, List<Press>>()
  for phrase, spot in nearest_spots(board, walk) { routes[phrase] = route_to(board, walk, spot) }

  routes
}

// Returns the last press of each phrase's route.
fn nearest_spots(board: Board, walk: Walk) -> Map<Button, Spot> {
  proved require walk.depths.size == board.pages.size and is_by_depth(walk.order, walk.depths)
  claim every phrase, spot in result {
    is_phrase_at(board, spot, phrase) and walk.order.has(spot.page)
  }

  claim every phrase: Button, page: Size {
    if walk.order.has(page) and phrase.action is :say and has_button(board.pages[page], phrase) {
      result.get(phrase) is some(spot)
        and depth_of(walk.depths, spot.page) <= depth_of(walk.depths, page)
    }
  }

  var spots = Map<Button, Spot>()
  for done, page in walk.order {
    invariant every phrase, spot in spots {
      is_phrase_at(board, spot, phrase) and walk.order[..done].has(spot.page)
    }

    invariant every phrase: Button, i: Size {
      if i < done and phrase.action is :say and has_button(board.pages[walk.order[i]], phrase) {
        spots.get(phrase) is some(spot)
          and depth_of(walk.depths, spot.page) <= depth_of(walk.depths, walk.order[i])
      }
    }

    record_spots(edit spots, board, page)
  }

  spots
}

// Records where each phrase first is on the page, unless it has a spot already.
fn record_spots(edit spots: Map<Button, Spot>, board: Board, page: Size) {
  require page < board.pages.size
  claim every phrase, spot in old spots { spots.get(phrase) == spot }
  claim every phrase, spot in spots {
    (old spots).has(phrase) or (spot.page == page and is_phrase_at(board, spot, phrase))
  }

  claim every phrase: Button {
    if phrase.action is :say and has_button(board.pages[page], phrase) { spots.has(phrase) }
  }

  for position, slot in board.pages[page].cells {
    if slot is some(cell) and cell.button.action is :say and not spots.has(cell.button) {
      spots[cell.button] = Spot { page, position }
    }
  }
}

spec fn is_phrase_at(board: Board, spot: Spot, phrase: Button) -> Bool {
  phrase.action is :say and button_in(board, spot) == phrase
}

spec fn button_in(board: Board, spot: Spot) -> Button? {
  (try (try board.pages.get(spot.page)).cells.get(spot.position))?.button
}

// Returns the presses that open the spot's page, and then its own.
fn route_to(board: Board, walk: Walk, last: Spot) -> List<Press> {
  proved require are_ways_in(board, walk.depths, walk.ways_in)
  proved require last.page < walk.depths.size and walk.depths[last.page] is not none
  claim result.size == depth_of(walk.depths, last.page) + 1
  claim every phrase: Button {
    if is_phrase_at(board, last, phrase) { says(board, home_page, result, phrase) }
  }

  var spot = last, route: List<Press> = [press_of(board, last)]
  while walk.ways_in[spot.page] is some(earlier) {
    invariant route.size + depth_of(walk.depths, spot.page) == depth_of(walk.depths, last.page) + 1
    invariant every phrase: Button {
      if is_phrase_at(board, last, phrase) { says(board, spot.page, route.reversed(), phrase) }
    }

    route.push(press_of(board, earlier))
    spot = earlier
  }

  route.reversed()
}

fn press_of(board: Board, spot: Spot) -> Press {
  claim if button_in(board, spot) is some(button) {
    button_at(board.pages[spot.page], result) == button
  }

  columns = board.pages[spot.page].grid.columns
  Press { row: spot.position / columns + 1, column: spot.position % columns + 1 }
}
