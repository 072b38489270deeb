// Ties each page's contents back to the board, so that a refusal's reason is true of it.
part of contents

pub spec fn are_all_contents_of(all: [Contents], board: Board, home: Button) -> Bool {
  every index, contents in all { are_contents_of(contents, board, home, index) }
}

spec fn are_contents_of(contents: Contents, board: Board, home: Button, index: Int) -> Bool {
  0 <= index < board.pages.size
    and hold_positions(contents.anchors, board, home, index)
    and hold_positions(contents.added_anchors, board, home, index)
    and have_true_uses(contents.anchors, board.pages[index])
    and have_true_uses(contents.added_anchors, board.pages[index])
    and have_true_uses(contents.loose, board.pages[index])
}

spec fn hold_positions(items: [Item], board: Board, home: Button, index: Int) -> Bool {
  every item in items { holds_position(board, home, index, item.button) }
}

spec fn have_true_uses(items: [Item], page: Page) -> Bool {
  every item in items { item.uses == 0 or item.uses == uses_on(page, item.button) }
}

spec fn is_overused(refusal: Refusal, items: [Item]) -> Bool {
  refusal is :too_many_uses(words)
    and any item in items { item.button.words == words and item.uses > u32.max_value() }
}

proof fn cells_are_needed(board: Board, home: Button, index: Int, anchors: [Item], needed: Int) {
  require anchors.size <= 1 << 48
  require anchors.all_distinct(item => item.button)
  require every item in anchors { must_be_on(board, home, index, item.button) }
  require needed <= anchors.size + Int(has_loose_button(board, home, index))
  claim refusals.needs_cells(board, home, index, needed)

  staying = anchors.map(item => item.button)
  prove staying.all_distinct(button => button)
  prove every button in staying { must_be_on(board, home, index, button) }
}
