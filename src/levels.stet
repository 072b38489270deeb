// Chooses how deep each button of a branched page goes. A button's level is the number of added
// links between its old page and it.

// The cells that no anchor has, on the old page and on each page that's added for it.
pub data Room { first: Size, added: Size } where first >= 1 and added >= 2

// The total of weight times level, and then the total of levels, which breaks a tie.
type Cost = (Int, Int)

// Returns each button's level, given their weights from the heaviest down.
pub fn choose(weights: [Size], room: Room) -> List<Size> {
  costs = least_costs(weights, room)
  var levels = List<Size>(), level: Size = 0, cells = room.first
  while levels.size < weights.size {
    waiting = weights.size - levels.size
    if cells >= waiting or (cells > 1 and costs[waiting][cells] == costs[waiting - 1][cells - 1]) {
      levels.push(level)
      cells -= 1
    } else {
      level += 1
      cells *= room.added
    }
  }

  levels
}

// `result[waiting][cells]` is the least that it costs to place that many of the lightest buttons,
// on or below a level with that many cells left. Either the heaviest of them takes a cell, or every
// cell becomes a link and they all go a level deeper.
fn least_costs(weights: [Size], room: Room) -> List<List<Cost>> {
  var costs = List<List<Cost>>()
  for waiting in 0..=weights.size {
    weight = weights[weights.size - waiting..].sum()
    var row = List<Cost>.filled(waiting + 1, (0, 0))
    for cells in reverse 1..waiting {
      below = row[min(cells * room.added, waiting)]
      deeper = (below.0 + weight, below.1 + waiting)
      row[cells] = if cells == 1 { deeper } else { min(deeper, costs[waiting - 1][cells - 1]) }
    }

    costs.push(row)
  }

  costs
}
