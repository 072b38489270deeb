// Compares refits that branch with the model, on random boards.
import ./board { Action, Board, Button, Cell, Page }
import ./model { Habit, buttons_of, cells_of, habit_of, only, seats_among, uses_of }
import ./random_boards { Kind, blank_case, random_case }
import ./random_refits { opened_by, pages_by_level, random_refit }
import ./refit { fit_board }
import ./report
import ./samples { with_buttons }

test "refusals, anchors and the pages that fit are the same as for chains" (seed: u64, kind: Kind) {
  (was, grid) = if each(true, false) { random_case(seed, kind) } else { blank_case(seed, kind) }
  chained = fit_board(was, grid, :chain) catch refusal {
    expect fit_board(was, grid, :branch) fails other and other == refusal
    return
  }

  now = fit_board(was, grid, :branch)
  for index, needs in model.needs_of(was, grid) {
    [next] = opened_by(chained.pages[index], was) else {
      expect now.pages[index] == chained.pages[index]
      continue
    }

    anchors = needs.anchors + needs.added_anchors
    expect only(now.pages[index], anchors) == only(chained.pages[index], anchors)
    for at in pages_by_level(was, now, index)[1..].flat_map(pages => pages) {
      expect only(now.pages[at], anchors) == only(chained.pages[next], anchors)
    }
  }
}

test "one link opens each added page, and they're saved and named level by level" (
  seed: u64,
  kind: Kind,
) {
  (was, now) = random_refit(seed, kind, :branch) else return
  var next = was.pages.size, names = was.pages.map(page => page.name)
  for index, page in was.pages {
    for at in pages_by_level(was, now, index)[1..].flat_map(pages => pages) {
      var number = 2
      while names.has("{page.name} {number}") { number += 1 }
      names.push("{page.name} {number}")
      expect at == next
      next += 1
    }
  }

  expect now.pages.map(page => page.name) == names
}

// A button that a new page should have. It stands for the old page's buttons with these ranks.
data Expected { cell: Cell, ranks: List<Int>, habit: Habit }

// Expects an old page's buttons to be on the best levels, in the pages and cells that those imply.
fn expect_branches(was: Board, now: Board, index: Size, needs: model.Needs) {
  old_page = was.pages[index]
  grid = now.pages[0].grid
  pages = pages_by_level(was, now, index)
  ranked = needs.loose.sorted_by(button => -model.weight_of(was, index, button))
  weights = ranked.map(button => model.weight_of(was, index, button))
  places = ranked.map(button => habit_of([old_page], button)?.place else panic("it's on the page"))
  levels = ranked.map(button => {
    pages.find_where(level => level.any(at => buttons_of(now.pages[at]).has(button)))
      else panic("a button is lost")
  })

  anchors = needs.anchors + needs.added_anchors
  rooms = pages.map(level => only(now.pages[level[0]], anchors).count(slot => slot is none))
  expect levels.is_sorted()
  expect (List.filled_by(ranked.size, i => weights[i] * levels[i]).sum(), levels.sum())
    == model.least_totals(weights, rooms[0], rooms[1])

  var links = List<Expected>()
  for level in reverse 0..pages.size {
    var waiting = replace(edit links, [])
    for rank, button in ranked {
      if levels[rank] != level { continue }
      cell = Cell { button, uses: u32(uses_of(cells_of(old_page), button)) }
      habit = Habit { place: places[rank], priority: weights[rank] }
      waiting.push(Expected { cell, ranks: [rank], habit })
    }

    waiting.sort_by(each => (each.habit.place.y, each.habit.place.x))
    expect waiting.size.ceil_div(rooms[level]) == pages[level].size
    for i, expected in waiting.chunks(rooms[level]).list() {
      at = pages[level][i]
      expect_page(now.pages[at], anchors, expected)
      ranks = expected.flat_map(each => each.ranks).sorted()
      words = "{now.pages[at].name}: {ranked[ranks[0]].label()}"
      links.push(Expected {
        cell: Cell { button: Button { words, symbol: "⏩", action: :open(at) }, uses: 0 },
        ranks,
        habit: Habit { place: places[ranks[0]], priority: ranks.sum(rank => weights[rank]) },
      })
    }
  }
}

fn expect_page(page: Page, anchors: [Button], expected: [Expected]) {
  cells = cells_of(page).filter(cell => not anchors.has(cell.button))
  expect cells.size == expected.size and expected.all(each => cells.has(each.cell))
  seats = seats_among(
    page.cells,
    button => expected.first_where(each => each.cell.button == button)?.habit,
  )
  expect model.is_nearest(seats, page.grid)
}

test "each branched page has the model's levels, pages, links and nearness" (
  seed: u64,
  kind: Kind,
) {
  (was, now) = random_refit(seed, kind, :branch) else return
  for index, needs in model.needs_of(was, now.pages[0].grid) {
    if not needs.added_anchors.is_empty() { expect_branches(was, now, index, needs) }
  }
}

test "the random boards often branch widely and deeply" {
  var wide = 0, deep = 0
  for seed in 0..200 {
    (was, now) = random_refit(u64(seed), :roomy, :branch) else continue
    for index in 0..was.pages.size {
      levels = pages_by_level(was, now, index)
      wide += Int(levels.any(pages => pages.size > 2))
      deep += Int(levels.size > 3)
    }
  }

  expect wide >= 10 and deep >= 10
}

// Presses the cells of a route such as "r2c3 r1c1", and returns the last one's button.
fn pressed(board: Board, route: [Str]) -> Button {
  var button = Button { words: "", symbol: "", action: :open(0) }
  for press in route {
    :open(at) = button.action else panic("a route goes on after a phrase")
    (row, some(column)) = press[1..].cut('c') else panic("a press has a column")
    page = board.pages[at]
    rows = page.cells.chunks(page.grid.columns).list()
    slot = rows[(row.to_int() else 0) - 1][(column.to_int() else 0) - 1]
    button = slot?.button else panic("a route presses an empty cell")
  }

  button
}

test "pressing a route in the report says its phrase, in the presses that it shows" (seed: u64) {
  (was, now) = random_refit(seed, :roomy, :branch) else return
  (table, _) = report.compare(was, now, with_routes: true).cut_text("\n\n")
  for line in table.lines()[1..] {
    // A phrase on these boards is a symbol and one word.
    [symbol, words, _, _, after, ..] = line.words().list() else panic("a line is too short")
    route = line.words().filter(word => word.starts_with("r"))
    if after == "-" {
      expect route.is_empty() and line.ends_with("  -")
    } else {
      expect after == "{route.size}"
      expect pressed(now, route) == Button { words, symbol, action: :say }
    }
  }
}

test "however long its lead's symbol is, an added link shows the lead's words" (
  seed: u64,
  symbol: Text,
  times: u8,
) {
  (plain, grid) = random_case(seed, :roomy)
  was = with_buttons(plain, button => Button { ..button, symbol: symbol.repeat(times) })
  now = fit_board(was, grid, :branch) catch _ { return }
  for cell in now.pages.flat_map(cells_of) {
    if cell.button.action is :open(to) and to >= was.pages.size {
      // The lead is on that page, or is the lead of a link there. Its words end the label.
      last_word = cell.button.words.cut_last(' ').1 else panic("a link has a hint")
      expect cells_of(now.pages[to]).any(behind => {
        " {behind.button.words}".ends_with(" {last_word}") and not last_word.ends_with("…")
      })
    }
  }
}
