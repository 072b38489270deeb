// Chooses how deep each button of a branched page goes. A button's level is the number of added
// links between its old page and it.
part proofs/levels

// The cells that no anchor has, on the old page and on each page that's added for it.
pub data Room { first: Size, added: Size } where first >= 1 and added >= 2

// The total of weight times level, and then the total of levels, which breaks a tie.
type Cost = (Int, Int)

// No level has more buttons than cells.
pub spec fn fits(levels: [Size], room: Room) -> Bool {
  every level: Size { count_on(levels, level) <= cells_on(levels, room, level) }
}

// The most cells that a level can have, which is when each one that's left above it opens a page.
pub spec fn cells_on(levels: [Size], room: Room, level: Int) -> Int {
  decreases level

  if level <= 0 { return room.first }
  (cells_on(levels, room, level - 1) - count_on(levels, level - 1)) * room.added
}

pub spec fn count_on(levels: [Size], level: Int) -> Int { levels.count(each => each == level) }

pub spec fn totals(weights: [Size], levels: [Size]) -> (Int, Int) {
  (range_list(0, min(weights.size, levels.size)).sum(i => weights[i] * levels[i]), levels.sum())
}

pub spec fn is_no_more(one: (Int, Int), other: (Int, Int)) -> Bool {
  one.0 < other.0 or (one.0 == other.0 and one.1 <= other.1)
}

pub spec fn is_heaviest_first(weights: [Size]) -> Bool {
  every j in 0..weights.size {
    every i in 0..j { weights[i] >= weights[j] }
  }
}

// Returns each button's level, given their weights from the heaviest down.
pub fn choose(weights: [Size], room: Room) -> List<Size> {
  proved require is_heaviest_first(weights)
  claim result.size == weights.size and fits(result, room)
  claim every j in 0..result.size {
    every i in 0..j { result[i] <= result[j] }
  }

  claim every other: List<Size> {
    if other.size == weights.size and fits(other, room) {
      is_no_more(totals(weights, result), totals(weights, other))
    }
  } by {
    nothing_costs_less(weights, room, other)
  }

  costs = least_costs(weights, room)
  var levels = List<Size>(), level: Size = 0, cells = room.first
  while levels.size < weights.size {
    invariant levels.size <= weights.size and every each in levels { each <= level }
    invariant fits(levels, room)
    invariant cells == cells_on(levels, room, level) - count_on(levels, level)
    invariant cells >= 1 or levels.size == weights.size
    invariant is_on_course(weights, room, levels, level, cells)

    waiting = weights.size - levels.size
    if cells >= waiting or (cells > 1 and costs[waiting][cells] == costs[waiting - 1][cells - 1]) {
      proof still_fits(levels, room, level)
      proof placing_keeps_course(weights, room, levels, level, cells)
      levels.push(level)
      cells -= 1
    } else {
      level += 1
      cells *= room.added
    }
  }

  levels
}

// `result[waiting][cells]` is the least that it costs to place that many of the lightest buttons,
// on or below a level with that many cells left. Either the heaviest of them takes a cell, or every
// cell becomes a link and they all go a level deeper.
fn least_costs(weights: [Size], room: Room) -> List<List<Cost>> {
  claim result.size == weights.size + 1
  claim every waiting, row in result { are_least(row, weights, room, waiting) }

  var costs = List<List<Cost>>()
  for waiting in 0..weights.size + 1 {
    invariant costs.size == waiting
    invariant every done, row in costs { are_least(row, weights, room, done) }

    weight = weights[weights.size - waiting..].sum()
    var row = List<Cost>.filled(waiting + 1, (0, 0))
    for cells in reverse 1..waiting {
      invariant row.size == waiting + 1 and row[0] == (0, 0)
      invariant every done in cells..row.size { row[done] == least(weights, room, waiting, done) }

      below = row[min(cells * room.added, waiting)]
      deeper = (below.0 + weight, below.1 + waiting)
      row[cells] = if cells == 1 { deeper } else { min(deeper, costs[waiting - 1][cells - 1]) }
    }

    costs.push(row)
  }

  costs
}
