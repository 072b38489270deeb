// Finds the cells to press, starting from home, to say each phrase.
import ./board { Board, Button, Page, home_page }
import ./presses { Spot, Walk, are_ways_in, button_in, depth_of, is_fewest, is_phrase_at }

// A cell of whichever page is open. Rows and columns count from 1.
pub data Press { row: Int, column: Int }

// If this page is open, pressing those cells in turn says the phrase, and nothing before it.
pub spec fn says(board: Board, page: Int, route: [Press], phrase: Button) -> Bool {
  decreases route.size

  if route.size == 0 or not 0 <= page < board.pages.size { return false }
  button = button_at(board.pages[page], route[0]) else return false
  match button.action {
    :say => route.size == 1 and button == phrase
    :open(next) => says(board, next, route[1..], phrase)
  }
}

spec fn button_at(page: Page, press: Press) -> Button? {
  if not (1 <= press.row <= page.grid.rows and 1 <= press.column <= page.grid.columns) {
    return none
  }

  (try page.cells.get((press.row - 1) * page.grid.columns + press.column - 1))?.button
}

// Returns the route to each phrase that she can reach. Of equally short ones, it's the one whose
// first differing press comes first in reading order.
pub fn phrase_routes(board: Board) -> Map<Button, List<Press>> {
  claim every phrase: Button {
    if result.get(phrase) is some(route) {
      says(board, home_page, route, phrase) and is_fewest(board, phrase, route.size)
    } else {
      is_fewest(board, phrase, none)
    }
  }

  walk = presses.walk(board)
  var routes = Map<Button, List<Press>>()
  for phrase, nearest in presses.nearest_copies(board, walk) {
    routes[phrase] = route_to(board, walk, nearest.spot)
  }

  routes
}

// Returns the presses that open the spot's page, and then its own.
fn route_to(board: Board, walk: Walk, last: Spot) -> List<Press> {
  proved require are_ways_in(board, walk.depths, walk.ways_in)
  proved require last.page < walk.depths.size and walk.depths[last.page] is not none
  claim result.size == depth_of(walk.depths, last.page) + 1
  claim every phrase: Button {
    if is_phrase_at(board, last, phrase) { says(board, home_page, result, phrase) }
  }

  var spot = last, route: List<Press> = [press_of(board, last)]
  while walk.ways_in[spot.page] is some(earlier) {
    invariant route.size + depth_of(walk.depths, spot.page) == depth_of(walk.depths, last.page) + 1
    invariant every phrase: Button {
      if is_phrase_at(board, last, phrase) { says(board, spot.page, route.reversed(), phrase) }
    }

    route.push(press_of(board, earlier))
    spot = earlier
  }

  route.reversed()
}

fn press_of(board: Board, spot: Spot) -> Press {
  claim if button_in(board, spot) is some(button) {
    button_at(board.pages[spot.page], result) == button
  }

  columns = board.pages[spot.page].grid.columns
  Press { row: spot.position / columns + 1, column: spot.position % columns + 1 }
}
