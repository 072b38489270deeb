// Finds the cells to press, starting from home, to say each phrase.
import ./board { Board, Button }
import ./presses { Spot, Walk }

// A cell of whichever page is open. Rows and columns count from 1.
pub data Press { row: Int, column: Int }

// Returns the route to each phrase that she can reach. Of equally short ones, it's the one whose
// first differing press comes first in reading order.
pub fn phrase_routes(board: Board) -> Map<Button, List<Press>> {
  walk = presses.walk(board)
  var routes = Map<Button, List<Press>>()
  for phrase, spot in nearest_spots(board, walk) { routes[phrase] = route_to(board, walk, spot) }

  routes
}

// Returns the last press of each phrase's route.
fn nearest_spots(board: Board, walk: Walk) -> Map<Button, Spot> {
  var spots = Map<Button, Spot>()
  for page in walk.order {
    for position, slot in board.pages[page].cells {
      if slot is some(cell) and cell.button.action is :say and not spots.has(cell.button) {
        spots[cell.button] = Spot { page, position }
      }
    }
  }

  spots
}

// Returns the presses that open the spot's page, and then its own.
fn route_to(board: Board, walk: Walk, last: Spot) -> List<Press> {
  var spot = last, route: List<Press> = [press_of(board, last)]
  while walk.ways_in[spot.page] is some(earlier) {
    route.push(press_of(board, earlier))
    spot = earlier
  }

  route.reversed()
}

fn press_of(board: Board, spot: Spot) -> Press {
  columns = board.pages[spot.page].grid.columns
  Press { row: spot.position / columns + 1, column: spot.position % columns + 1 }
}
