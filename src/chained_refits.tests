// Compares what's on each page of a chain with the model, on random boards.
import ./board { home_page }
import ./model { buttons_of, cells_of, pin_of, uses_of }
import ./random_boards { Kind }
import ./random_refits { family_of, random_refit }

test "every button stays with its page and keeps its count, and no phrase is invented" (
  seed: u64,
  kind: Kind,
) {
  (was, now) = random_refit(seed, kind, :chain) else return
  for index, page in was.pages {
    before = cells_of(page)
    after = family_of(was, now, index).flat_map(cells_of)
    for cell in before {
      expect after.any(other => other.button == cell.button)
      expect uses_of(after, cell.button) == uses_of(before, cell.button)
    }

    for cell in after {
      if before.any(other => other.button == cell.button) { continue }
      expect cell.uses == 0
        and cell.button.action is :open(to)
        and (to == home_page or to >= was.pages.size)
    }
  }
}

test "no phrase is farther than one that she uses less, or moves while there's room" (
  seed: u64,
  kind: Kind,
) {
  (was, now) = random_refit(seed, kind, :chain) else return
  for index in 0..was.pages.size {
    pages = family_of(was, now, index).map(cells_of)
    phrases = pages.map(
      cells => cells.filter(cell => cell.button.action is :say and not was.pins.has(cell.button))
    )
    for later in 1..pages.size {
      expect pages[later - 1].size == now.pages[0].grid.size()
      for near in phrases[..later].flat_map(cells => cells) {
        for far in phrases[later] { expect near.uses >= far.uses }
      }
    }
  }
}

test "each page has its anchors, and as many of the most used buttons as fit" (
  seed: u64,
  kind: Kind,
) {
  (was, now) = random_refit(seed, kind, :chain) else return
  grid = now.pages[0].grid
  for index, needs in model.needs_of(was, grid) {
    cells = cells_of(was.pages[index])
    var waiting = needs.loose.sorted_by(button => -uses_of(cells, button))
    pages = family_of(was, now, index)
    for step, page in pages {
      var expected = if step == 0 { copy needs.anchors } else { copy needs.added_anchors }

      // A link that's one pin with the home button leaves its cell to it.
      home = model.home_button(was)
      if step > 0 {
        expected.retain(each => each == home or pin_of(was, each) != pin_of(was, home))
      }

      room = grid.size() - expected.size
      if pages.get(step + 1) is some(next) {
        expect waiting.size > room
        last_free =
          page.cells.last_where(slot => not expected.any(anchor => slot?.button == anchor))
        some(some(link)) = last_free else panic("the last free cell has no link")
        expect link.button.action is :open(to) and now.pages[to] == next
        expect link.button.label() == "⏩ {next.name}"
        expected.append([link.button] + waiting[..room - 1])
        waiting.remove_range(0, room - 1)
      } else {
        expected.extend(waiting)
      }

      expect Set.of(buttons_of(page)) == Set.of(expected) and cells_of(page).size == expected.size
    }
  }
}
