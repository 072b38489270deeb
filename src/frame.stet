// What all the new pages share: their grid, and the one position of each anchor.
part proofs/frame

import ./anchors
import ./board { Board, Button, Cell, Grid, Page }
import ./contents { Contents, are_all_contents_of }
import ./looks { StandIns }
import ./placing { Item }
import ./refusals { Refusal, is_justified }

// An anchor has the position of its stand-in.
pub type Frame { grid: Grid, positions: Map<Button, Size>, stand_ins: StandIns }

// `contents` has the contents of each of the board's pages.
pub fn Frame.choose(board: Board, home: Button, contents: [Contents], grid: Grid) -> Frame
    fails Refusal {
  proved require are_all_contents_of(contents, board, home)
  claim if fails refusal { is_justified(refusal, board, home, grid) }

  stand_ins = looks.stand_ins(board, home)
  meetings = contents.flat_map(each => anchors_that_meet(each))
  anchors_by_page = meetings.map(met => as_stand_ins(met, stand_ins))
  prove every trial: Map<Button, Size> {
    if refusals.suits(trial, board, home, grid) { anchors.separates(trial, anchors_by_page, grid) }
  } by {
    suiting_separates(trial, board, home, grid, contents, meetings, stand_ins, anchors_by_page)
  }

  positions = anchors.choose_positions(anchors_by_page, grid) catch e {
    fail if e == :gave_up { Refusal.search_gave_up } else { Refusal.pins_clash }
  }

  Frame { grid, positions, stand_ins }
}

// Returns a page that has only these anchors so far.
pub fn Frame.start_page(self, name: Str, items: [Item]) -> Page {
  var cells = List<Cell?>.filled(@grid.size(), none)
  for item in items { cells[@positions[@stand_ins.of(item.button)]] = item.cell() }

  Page { name, grid: @grid, cells }
}

// If the pins are repeated, they meet the home button, and a page and its added pages count as one.
// Otherwise the home button is the only anchor on the added pages.
fn anchors_that_meet(contents: Contents) -> List<List<Item>> {
  claim every items in result { are_anchors_of(items, contents) }

  if contents.added_anchors.size > 1 {
    return [placing.merged(contents.anchors + contents.added_anchors)]
  }

  [contents.anchors, contents.added_anchors]
}

fn as_stand_ins(items: [Item], stand_ins: StandIns) -> List<Item> {
  items.map(item => Item { ..item, button: stand_ins.of(item.button) })
}
