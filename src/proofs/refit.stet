// Why each refusal is justified.
part of refit

spec fn are_contents_of(contents: Contents, board: Board, home: Button, index: Int) -> Bool {
  0 <= index < board.pages.size
    and hold_positions(contents.anchors, board, home, index)
    and hold_positions(contents.added_anchors, board, home, index)
    and have_true_uses(contents.anchors, board.pages[index])
    and have_true_uses(contents.added_anchors, board.pages[index])
    and have_true_uses(contents.loose, board.pages[index])
}

spec fn hold_positions(items: [Item], board: Board, home: Button, index: Int) -> Bool {
  every item in items { holds_position(board, home, index, item.button) }
}

spec fn are_anchors_of(items: [Item], contents: Contents) -> Bool {
  every item in items {
    (any own in contents.anchors { own.button == item.button })
      or any own in contents.added_anchors { own.button == item.button }
  }
}

spec fn have_true_uses(items: [Item], page: Page) -> Bool {
  every item in items { item.uses == 0 or item.uses == uses_on(page, item.button) }
}

spec fn is_overused(refusal: Refusal, items: [Item]) -> Bool {
  refusal is :too_many_uses(words)
    and any item in items { item.button.words == words and item.uses > u32.max_value() }
}

proof fn cells_are_needed(
  board: Board,
  home: Button,
  index: Int,
  own_anchors: [Item],
  needed: Int,
) {
  require own_anchors.size <= 1 << 48
  require own_anchors.all_distinct(item => item.button)
  require every item in own_anchors { must_be_on(board, home, index, item.button) }
  require needed <= own_anchors.size + Int(has_loose_button(board, home, index))
  claim refusals.needs_cells(board, home, index, needed)

  staying = own_anchors.map(item => item.button)
  prove staying.all_distinct(button => button)
  prove every button in staying { must_be_on(board, home, index, button) }
}

proof fn suiting_separates(
  positions: Map<Button, Size>,
  board: Board,
  home: Button,
  grid: Grid,
  contents: [Contents],
  meetings: [List<Item>],
  stand_ins: StandIns,
  pages: [List<Item>],
) {
  require refusals.suits(positions, board, home, grid)
  require every index, each in contents { are_contents_of(each, board, home, index) }
  require every items in meetings {
    any each in contents { are_anchors_of(items, each) }
  }

  require looks.are_stand_ins(stand_ins, board, home)
  require pages.size == meetings.size and every i, items in pages {
    items.size == meetings[i].size
      and every j, item in items { item.button == stand_ins.of(meetings[i][j].button) }
  }

  claim anchors.separates(positions, pages, grid)
}
