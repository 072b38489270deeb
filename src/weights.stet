// Weighs the buttons of a page that's to be branched. A link may have few uses of its own, or none
// that were counted, and still be her only way to much of what she says.
import ./board { Board, Button, Page }
import ./placing { Item }
import ./presses

pub data Weighed { item: Item, weight: Size }

// For each page, returns the links that routes to pages press there, each with the uses of the
// phrases on those pages.
pub fn uses_behind(board: Board) -> List<Map<Button, Size>> {
  walk = presses.walk(board)
  var totals = board.pages.map(phrase_uses)
  var behind = List.filled(board.pages.size, Map<Button, Size>())

  // The farthest pages come first, so a page's total is complete before it's passed on.
  for _, page in reverse walk.order {
    spot = walk.ways_in[page] else continue
    link = board.pages[spot.page].cells[spot.position] else panic("a route presses a link")
    behind[spot.page][link.button] = totals[page]
    totals[spot.page] += totals[page]
  }

  behind
}

fn phrase_uses(page: Page) -> Size {
  page.cells.sum(slot => {
    if slot is some(cell) and cell.button.action is :say { Int(cell.uses) } else { 0 }
  })
}

// Returns the page's buttons in reading order.
pub fn weighed_items(page: Page, behind: Map<Button, Size>) -> List<Weighed> {
  placing.items_of(page)
    .map(item => Weighed { item, weight: max(item.uses, behind.get(item.button) else 0) })
}
