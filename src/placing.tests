import ./samples { sketch_page }

// Returns the positions that the sketch's buttons get on an empty grid, from the most used down.
fn placed(sketch: Str, grid: Grid) -> List<Size> {
  aims = ranked_items(sketch_page("A", sketch)).map(item => item.aim())
  nearest_positions(aims, grid, grid.positions())
}

test "buttons are ranked by use, then in reading order, and copies become one" {
  items = ranked_items(sketch_page("A", "a:1 b:3 c:2 / d:3 . c:5"))
  expect items.map(item => "{item.button.words}:{item.uses}").join(" ") == "c:7 b:3 d:3 a:1"
  expect items[0].place == Point { x: 800, y: 720 }
}

test "corners stay corners" {
  sketch = "a:4 . . b:3 / . . . . / . . . . / c:2 . . d:1"
  expect placed(sketch, Grid { rows: 2, columns: 2 }) == [0, 1, 2, 3]
  expect placed(sketch, Grid { rows: 3, columns: 3 }) == [0, 2, 6, 8]
}

test "of two buttons that want one cell, the more used gets it" {
  expect placed("a:1 b:90 . . . . . . .", Grid { rows: 1, columns: 3 }) == [0, 1]
  expect placed("a:90 b:1 . . . . . . .", Grid { rows: 1, columns: 3 }) == [0, 1]
}

test "the farthest move of the most used button has a cost that fits" {
  grid = Grid { rows: 32, columns: 32 }

  // A link may weigh as much as the uses of a whole board.
  priority: Size = each(0xffff_ffff, 1 << 56)
  expect nearest_positions([Aim { place: bottom_left, priority }], grid, [31]) == [31]
}

type Position = Int where 0 <= it < 35
type Uses = Int where 1 <= it <= 10

// One button has 2,000 uses, so that each pull is exactly one more than the uses.
test "no other arrangement moves the buttons less" (places: [Position; 3], uses: [Uses; 2]) {
  from = Grid { rows: 5, columns: 7 }
  to = Grid { rows: 2, columns: 3 }
  counts: [Size; 3] = [2000, 200 * uses[0], 20 * uses[1]]
  aims = List.filled_by(3, i => Aim { place: center(from, places[i]), priority: counts[i] })
  free: List<Size> = [0, 1, 3, 5]
  best = movement(aims, to, nearest_positions(aims, to, free))
  for a in free {
    for b in free {
      for c in free {
        if a != b and b != c and a != c { expect best <= movement(aims, to, [a, b, c]) }
      }
    }
  }
}

fn movement(aims: [Aim], grid: Grid, positions: [Size]) -> Int {
  expect Set.of(positions).size == aims.size
  var total = 0
  for i, aim in aims {
    total += (aim.priority + 1) * squared_distance(aim.place, center(grid, positions[i]))
  }

  total
}
