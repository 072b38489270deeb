// Adds up how often she has pressed each button.
import ./board { Button, Cell, Page, has_button }

// The uses of all the button's copies on the page.
pub spec fn uses_on(page: Page, button: Button) -> Int {
  page.cells.sum(slot => uses_in(slot, button))
}

pub spec fn uses_in(slot: Cell?, button: Button) -> Int {
  if slot is some(cell) and cell.button == button { Int(cell.uses) } else { 0 }
}

// Returns the total for each button that's on any of the pages, in the order that they first
// appear.
pub fn total_uses(pages: [Page]) -> Map<Button, Int> {
  claim every button: Button {
    result.has(button) == any page in pages { has_button(page, button) }
  }

  claim every button: Button {
    (result.get(button) else 0) == pages.sum(page => uses_on(page, button))
  }

  var totals = Map<Button, Int>()
  for page in pages { add_uses(edit totals, page) }

  totals
}

pub fn add_uses(edit totals: Map<Button, Int>, page: Page) {
  claim every button: Button {
    totals.has(button) == ((old totals).has(button) or has_button(page, button))
  }

  claim every button: Button {
    (totals.get(button) else 0) == ((old totals).get(button) else 0) + uses_on(page, button)
  }

  for at, slot in page.cells {
    invariant every button: Button {
      totals.has(button)
        == ((old totals).has(button)
          or any i in 0..at { page.cells[i] is some(cell) and cell.button == button })
    }

    if slot is some(cell) { totals.get_or_insert(cell.button, 0) += Int(cell.uses) }
  }
}
