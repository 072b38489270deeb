// Checks that buttons stay near their old places, on random boards.
import ./board { Board, Button, Page }
import ./model { Habit, Seat, buttons_of, habit_of, only, pin_of, positions_of, seats_among }
import ./random_boards { Kind, many_pins_case }
import ./random_refits { family_of, random_refit }
import ./refit { fit_board }
import ./samples { with_buttons }

// ## Loose buttons

// Returns the cells of a new page that are empty, or have one of the old page's loose buttons.
fn loose_seats(page: Page, old_page: Page, loose: [Button]) -> List<Seat> {
  seats_among(page.cells, button => if loose.has(button) {
    habit_of([old_page], button)
  } else {
    none
  })
}

test "no other arrangement of a page's loose buttons moves them less" (seed: u64, kind: Kind) {
  (was, now) = random_refit(seed, kind, :chain) else return
  for index, needs in model.needs_of(was, now.pages[0].grid) {
    for page in family_of(was, now, index) {
      expect model.is_nearest(loose_seats(page, was.pages[index], needs.loose), page.grid)
    }
  }
}

// This doesn't depend on how much a move counts in the layout.
test "no button gives up a nearer cell to an empty one, or to a less used button that gains less" (
  seed: u64,
  kind: Kind,
) {
  (was, now) = random_refit(seed, kind, :chain) else return
  grid = now.pages[0].grid
  for index, needs in model.needs_of(was, grid) {
    for page in family_of(was, now, index) {
      seats = loose_seats(page, was.pages[index], needs.loose)
      for seat in seats {
        habit = seat.habit else continue
        for nearer in seats {
          loss = habit.reach(grid, seat.position) - habit.reach(grid, nearer.position)
          if loss <= 0 { continue }
          rival = nearer.habit else panic("a nearer cell is empty")
          gain = rival.reach(grid, seat.position) - rival.reach(grid, nearer.position)
          expect gain > 0 and (rival.priority > habit.priority or gain >= loss)
        }
      }
    }
  }
}

// ## Anchors

// A home button that the refit adds aims for the bottom left corner.
fn anchor_habit(was: Board, anchor: Button) -> Habit {
  habit_of(was.pages, anchor) else Habit { place: model.Place { x: 0, y: 960 }, priority: 0 }
}

// Returns both boards with the links of each pin made into one button, and then their anchors.
fn anchored(was: Board, now: Board) -> (Board, Board, List<Button>) {
  home = model.home_button(was)
  anchors = now.pages.flat_map(buttons_of).filter(button => button == home or was.pins.has(button))
  pins = Map.of(Set.of(anchors).keys(), anchor => (anchor, pin_of(was, anchor)))
  (
    with_buttons(was, button => pins.get(button) else button),
    with_buttons(now, button => pins.get(button) else button),
    Set.of(pins.values()).keys(),
  )
}

fn position_on(pages: [Page], anchor: Button) -> Int {
  pages.flat_map(page => positions_of(page, anchor))[0]
}

test "an anchor is kept from a nearer cell only by another anchor on its pages" (
  seed: u64,
  kind: Kind,
) {
  (before, after) = random_refit(seed, kind, :chain) else return
  (was, now, anchors) = anchored(before, after)
  grid = now.pages[0].grid
  for anchor in anchors {
    habit = anchor_habit(was, anchor)
    pages = now.pages.filter(page => buttons_of(page).has(anchor))
    reach = habit.reach(grid, position_on(pages, anchor))
    for position in 0..grid.size() {
      if habit.reach(grid, position) >= reach { continue }
      expect pages.any(page => page.cells[position] is some(cell) and anchors.has(cell.button))
    }
  }
}

// Expects that the anchors would move no less in all if one of them took a nearer cell, and those
// in its way went to any cells that were then free on their pages.
fn expect_no_better_move(before: Board, after: Board) {
  (was, now, anchors) = anchored(before, after)
  grid = now.pages[0].grid
  habits = Map.of(anchors, anchor => (anchor, anchor_habit(was, anchor)))
  positions = Map.of(anchors, anchor => (anchor, position_on(now.pages, anchor)))
  most_uses = habits.values().map(habit => habit.priority).max() else return
  pages = now.pages.map(page => buttons_of(page).filter(button => positions.has(button)))
  met = Map.of(anchors, anchor => {
    shared = pages.filter(page => page.has(anchor)).flat_map(page => page)
    (anchor, Set.of(shared.filter(other => other != anchor)).keys())
  })

  for anchor, position in positions {
    for cell in 0..grid.size() {
      var saving = habits[anchor].saving(grid, position, cell, most_uses)
      if saving <= 0 { continue }
      for rival in met[anchor].filter(other => positions[other] == cell) {
        taken = met[rival].map(other => if other == anchor { cell } else { positions[other] })
        free = grid.positions().filter(to => not taken.has(to))
        best = free.map(to => habits[rival].saving(grid, cell, to, most_uses)).max()
        saving = if best is some(more) { saving + more } else { 0 }
        if best is none { break }
      }

      expect saving <= 0
    }
  }
}

test "an anchor is kept from a nearer cell only if those in its way would lose as much" (
  seed: u64,
  kind: Kind,
) {
  (was, now) = random_refit(seed, kind, :chain) else return
  expect_no_better_move(was, now)
}

test "among dozens of pins, none is kept from a nearer cell by those that would lose less" (
  seed: u64,
) {
  (was, grid) = many_pins_case(seed)
  expect_no_better_move(was, fit_board(was, grid, :chain))
}

test "if the anchors all meet on a page, no other arrangement moves them less" (
  seed: u64,
  kind: Kind,
) {
  (before, after) = random_refit(seed, kind, :chain) else return
  (was, now, anchors) = anchored(before, after)
  page =
    now.pages.first_where(each => anchors.all(anchor => buttons_of(each).has(anchor))) else return
  seats = seats_among(only(page, anchors), anchor => some(anchor_habit(was, anchor)))
  expect model.is_nearest(seats, page.grid)
}
