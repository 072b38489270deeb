// The reasons for refusing a refit, and what each one says about the board.
import ./board { Board, Button, Grid, has_button, home_page }
import ./looks { are_one_pin }
import ./usage { uses_on }

pub type Refusal =
  | crowded(page: Text, needed: Size)
  | pins_clash
  | search_gave_up
  | too_many_uses(words: Text)

// The reason is true of the board, if `home` is its home button. Giving up says nothing about it.
pub spec fn is_justified(refusal: Refusal, board: Board, home: Button, grid: Grid) -> Bool {
  match refusal {
    :crowded(name, needed) => needed > grid.size() and any index, page in board.pages {
      page.name == name and needs_cells(board, home, index, needed)
    }
    :pins_clash => every positions: Map<Button, Size> { not suits(positions, board, home, grid) }
    :search_gave_up => true
    :too_many_uses(words) => any page in board.pages {
      any button: Button {
        button.words == words and uses_on(page, button) > u32.max_value()
      }
    }
  }
}

// The button is one of the page's pins, or its home button.
pub spec fn must_be_on(board: Board, home: Button, index: Int, button: Button) -> Bool {
  0 <= index < board.pages.size
    and if button == home {
      index != home_page or has_button(board.pages[index], home)
    } else {
      board.pins.has(button) and has_button(board.pages[index], button)
    }
}

pub spec fn has_loose_button(board: Board, home: Button, index: Int) -> Bool {
  0 <= index < board.pages.size and any button: Button {
    has_button(board.pages[index], button) and button != home and not board.pins.has(button)
  }
}

// The page needs a cell for each button that must be on it, and one for the way to any others.
pub spec fn needs_cells(board: Board, home: Button, index: Int, needed: Int) -> Bool {
  any staying: List<Button> {
    staying.all_distinct(button => button)
      and (every button in staying { must_be_on(board, home, index, button) })
      and needed <= staying.size + Int(has_loose_button(board, home, index))
  }
}

// The links of one pin share a position. On each page, the pins and the home button have different
// positions on the grid.
pub spec fn suits(positions: Map<Button, Size>, board: Board, home: Button, grid: Grid) -> Bool {
  (every one: Button, other: Button {
    if are_one_pin(board, home, one, other) { positions.get(one) == positions.get(other) }
  })
    and every index: Size, one: Button {
      if holds_position(board, home, index, one) {
        positions.get(one) is some(position) and position < grid.size() and every other: Button {
          if holds_position(board, home, index, other)
              and not are_one_pin(board, home, one, other) {
            positions.get(other) != position
          }
        }
      }
    }
}

// Loose buttons may move to added pages, so even on the home page, they bring the home button.
pub spec fn holds_position(board: Board, home: Button, index: Int, button: Button) -> Bool {
  must_be_on(board, home, index, button)
    or (button == home and has_loose_button(board, home, index))
}
