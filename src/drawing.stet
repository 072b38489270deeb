// Draws a board's pages as text.
import printf
import unicode
import ./board { Board, Button, Cell }

pub fn draw(board: Board) -> Text {
  pins = Set.of(board.pins)
  var drawn_pages = List<Text>()
  for page in board.pages {
    rows = page.cells.chunks(page.grid.columns).map(row => row.map(slot => caption(slot, pins)))
    title = "{printf.replace_control_chars(page.name)} ({page.grid})"
    drawn_pages.push("{title}\n{unicode.format_table(rows, [])}")
  }

  drawn_pages.join("\n")
}

// A link is in brackets, and a pinned button has a star.
fn caption(slot: Cell?, pins: Set<Button>) -> Text {
  cell = slot else return "."
  label = cell.button.label()
  shown = if cell.button.action is :say { label } else { "[{label}]" }
  if pins.has(cell.button) { "{shown}*" } else { shown }
}
