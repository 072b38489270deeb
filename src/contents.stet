// Sorts each old page's buttons into anchors, which are its pins and the home button, and loose
// buttons, which may move to added pages.
part proofs/contents

import ./board { Board, Button, Grid, Page, has_button, home_page }
import ./placing { Item }
import ./refusals { Refusal, has_loose_button, holds_position, is_justified, must_be_on }
import ./usage { uses_on }

pub data Contents {
  name: Text,
  anchors: List<Item>,        // These stay on the page, each in its one position.
  added_anchors: List<Item>,  // These go on each of its added pages.
  loose: List<Item>,          // These go wherever there's room, with the most used first.
}

// Every added page has at least the home button.
pub fn Contents.overflows(self) -> Bool { not @added_anchors.is_empty() }

// Returns the contents of each page, unless one is too crowded for the grid.
pub fn sort_out(board: Board, home: Item, grid: Grid) -> List<Contents> fails Refusal {
  proved require home.uses == 0
  claim if succeeds { are_all_contents_of(result, board, home.button) }
  claim if fails refusal { is_justified(refusal, board, home.button, grid) }

  pins = Set.of(board.pins)
  var all = List<Contents>()
  for index in 0..board.pages.size { all.push(sort_out_page(board, index, pins, home, grid)) }

  all
}

fn sort_out_page(board: Board, index: Size, pins: Set<Button>, home: Item, grid: Grid) -> Contents {
  proved require index < board.pages.size
  proved require every button: Button { pins.has(button) == board.pins.has(button) }
  proved require home.uses == 0
  claim if succeeds { are_contents_of(result, board, home.button, index) }
  claim if fails refusal { is_justified(refusal, board, home.button, grid) }

  name = board.pages[index].name
  items = placing.ranked_items(board.pages[index])
  var anchors = items.filter(item => pins.has(item.button) or item.button == home.button)
  loose = items.filter(item => not pins.has(item.button) and item.button != home.button)
  if index != home_page and not anchors.any(item => item.button == home.button) {
    anchors.push(home)
  }

  prove anchors.all_distinct(item => item.button)
  prove if loose.size > 0 {
    has_button(board.pages[index], loose[0].button) and has_loose_button(board, home.button, index)
  }

  if anchors.size + loose.size <= grid.size() {
    return Contents { name, anchors, added_anchors: [], loose }
  }

  needed = if loose.is_empty() { anchors.size } else { anchors.size + 1 }
  proof cells_are_needed(board, home.button, index, anchors, needed)
  if needed > grid.size() { fail Refusal.crowded(name, needed) }
  Contents { name, anchors, added_anchors: added_anchors(anchors, home, grid), loose }
}

// Her pins follow her onto the added pages, unless they'd crowd out the buttons that moved there.
// The counts of use stay with the originals. The home button comes last, so that it takes the cell
// of any link that's one pin with it.
fn added_anchors(anchors: [Item], home: Item, grid: Grid) -> List<Item> {
  pins = anchors.filter(item => item.button != home.button).map(item => Item { ..item, uses: 0 })
  if 2 * (pins.size + 1) <= grid.size() { pins + [home] } else { [home] }
}

// A button's copies become one cell, whose count has to fit in the file.
pub fn Contents.refuse_if_overused(self) fails Refusal {
  claim if fails refusal {
    is_overused(refusal, @anchors) or is_overused(refusal, @loose)
  }

  refuse_if_any_overused(@anchors)
  refuse_if_any_overused(@loose)
}

fn refuse_if_any_overused(items: [Item]) {
  claim if fails refusal { is_overused(refusal, items) }

  for item in items {
    if item.uses > u32.max_value() { fail Refusal.too_many_uses(item.button.words) }
  }
}
