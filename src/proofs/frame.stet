// Why a clash among the anchors is a true reason to refuse.
part of frame

spec fn are_anchors_of(items: [Item], contents: Contents) -> Bool {
  every item in items {
    (any own in contents.anchors { own.button == item.button })
      or any own in contents.added_anchors { own.button == item.button }
  }
}

proof fn suiting_separates(
  positions: Map<Button, Size>,
  board: Board,
  home: Button,
  grid: Grid,
  contents: [Contents],
  meetings: [List<Item>],
  stand_ins: StandIns,
  pages: [List<Item>],
) {
  require refusals.suits(positions, board, home, grid)
  require are_all_contents_of(contents, board, home)
  require every items in meetings {
    any each in contents { are_anchors_of(items, each) }
  }

  require looks.are_stand_ins(stand_ins, board, home)
  require pages.size == meetings.size and every i, items in pages {
    items.size == meetings[i].size
      and every j, item in items { item.button == stand_ins.of(meetings[i][j].button) }
  }

  claim anchors.separates(positions, pages, grid)
}
