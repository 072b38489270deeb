// Why no other levels cost less.
part of levels

// The least cost of the `waiting` lightest buttons, from a level with that many cells left.
spec fn least(weights: [Size], room: Room, waiting: Int, cells: Int) -> (Int, Int) {
  decreases (waiting, waiting - cells)

  if not 1 <= cells < waiting <= weights.size { return (0, 0) }
  below = least(weights, room, waiting, cells * room.added)
  deeper = (below.0 + lightest(weights, waiting), below.1 + waiting)
  if cells == 1 { return deeper }
  here = least(weights, room, waiting - 1, cells - 1)
  if is_no_more(here, deeper) { here } else { deeper }
}

spec fn lightest(weights: [Size], count: Int) -> Int {
  claim result >= 0

  if 0 <= count <= weights.size { weights[weights.size - count..].sum() } else { 0 }
}

spec fn are_least(row: [Cost], weights: [Size], room: Room, waiting: Int) -> Bool {
  row.size == waiting + 1
    and every cells in 0..row.size { row[cells] == least(weights, room, waiting, cells) }
}

// ## No levels that fit cost less than `least`

// The part of the totals that comes from going deeper than this level.
spec fn cost_below(weights: [Size], levels: [Size], level: Int) -> (Int, Int) {
  claim result.0 >= 0 and result.1 >= 0
  decreases levels.size

  if levels.size == 0 or weights.size != levels.size { return (0, 0) }
  rest = cost_below(weights[1..], levels[1..], level)
  extra = max(levels[0] - level, 0)
  (rest.0 + weights[0] * extra, rest.1 + extra)
}

spec fn count_from(levels: [Size], level: Int) -> Int { levels.count(each => each >= level) }

// The buttons that go deeper weigh at least as much as that many of the lightest.
proof fn going_deeper_costs(weights: [Size], levels: [Size], level: Int) {
  require weights.size == levels.size and is_heaviest_first(weights)
  claim cost_below(weights, levels, level).0
    >= cost_below(weights, levels, level + 1).0 + lightest(weights, count_from(levels, level + 1))
  claim cost_below(weights, levels, level).1
    == cost_below(weights, levels, level + 1).1 + count_from(levels, level + 1)
  decreases levels.size

  if levels.size > 0 { going_deeper_costs(weights[1..], levels[1..], level) }
}

// Giving cells to the heaviest buttons is one of the choices that `least` tries.
proof fn placing_is_tried(weights: [Size], room: Room, waiting: Int, cells: Int, placed: Int) {
  require 0 <= placed < cells < waiting <= weights.size
  claim is_no_more(
    least(weights, room, waiting, cells),
    least(weights, room, waiting - placed, cells - placed),
  )
  decreases placed

  if placed > 0 {
    placing_is_tried(weights, room, waiting - 1, cells - 1, placed - 1)
  }
}

proof fn counts_split(levels: [Size], level: Int) {
  claim count_from(levels, level) == count_on(levels, level) + count_from(levels, level + 1)
}

proof fn least_is_a_bound(weights: [Size], room: Room, levels: [Size], level: Int) {
  require weights.size == levels.size and is_heaviest_first(weights)
  require fits(levels, room) and level >= 0
  claim count_from(levels, level) == 0 or cells_on(levels, room, level) >= 1
  claim is_no_more(
    least(weights, room, count_from(levels, level), cells_on(levels, room, level)),
    cost_below(weights, levels, level),
  )
  decreases cost_below(weights, levels, level).1

  spec waiting = count_from(levels, level)
  spec cells = cells_on(levels, room, level)
  spec placed = count_on(levels, level)
  counts_split(levels, level)
  going_deeper_costs(weights, levels, level)
  if waiting > placed {
    least_is_a_bound(weights, room, levels, level + 1)

    // Some buttons go deeper, so a cell is left for a link to them.
    prove placed < cells
    if cells < waiting { placing_is_tried(weights, room, waiting, cells, placed) }
  }
}

proof fn totals_are_cost_below(weights: [Size], levels: [Size], from: Int) {
  require weights.size == levels.size and 0 <= from <= levels.size
  claim cost_below(weights[from..], levels[from..], 0).0
    == range_list(from, levels.size).sum(i => weights[i] * levels[i])
  claim cost_below(weights[from..], levels[from..], 0).1 == levels[from..].sum()
  decreases levels.size - from

  if from < levels.size { totals_are_cost_below(weights, levels, from + 1) }
}

proof fn nothing_costs_less(weights: [Size], room: Room, levels: [Size]) {
  require weights.size == levels.size and is_heaviest_first(weights) and fits(levels, room)
  claim is_no_more(least(weights, room, weights.size, room.first), totals(weights, levels))

  least_is_a_bound(weights, room, levels, 0)
  totals_are_cost_below(weights, levels, 0)
}

// ## The chosen levels fit, and cost `least`

// What's been spent, and the least that the rest will cost, add up to the least for them all.
spec fn is_on_course(weights: [Size], room: Room, levels: [Size], level: Int, cells: Int) -> Bool {
  waiting = weights.size - levels.size
  spent = totals(weights, levels)
  rest = least(weights, room, waiting, cells)
  least(weights, room, weights.size, room.first)
    == (spent.0 + level * lightest(weights, waiting) + rest.0, spent.1 + level * waiting + rest.1)
}

proof fn placing_keeps_course(
  weights: [Size],
  room: Room,
  levels: [Size],
  level: Size,
  cells: Int,
) {
  require levels.size < weights.size and is_on_course(weights, room, levels, level, cells)
  require least(weights, room, weights.size - levels.size, cells)
    == least(weights, room, weights.size - levels.size - 1, cells - 1)
  claim is_on_course(weights, room, levels + [level], level, cells - 1)

  spec waiting = weights.size - levels.size
  spec more = levels + [level]
  sum_same(range_list(0, levels.size), i => weights[i] * more[i], i => weights[i] * levels[i])
  prove totals(weights, more).0 == totals(weights, levels).0 + weights[levels.size] * level
  prove totals(weights, more).1 == totals(weights, levels).1 + level
  prove lightest(weights, waiting) == lightest(weights, waiting - 1) + weights[levels.size]
}

// A level's cells don't depend on the buttons that are on it or deeper.
proof fn cells_are_kept(levels: [Size], room: Room, added: Size, level: Int) {
  require level <= added
  claim cells_on(levels + [added], room, level) == cells_on(levels, room, level)
  decreases level

  if level > 0 { cells_are_kept(levels, room, added, level - 1) }
}

proof fn still_fits(levels: [Size], room: Room, level: Size) {
  require fits(levels, room) and every each in levels { each <= level }
  require count_on(levels, level) < cells_on(levels, room, level)
  claim fits(levels + [level], room)
  claim cells_on(levels + [level], room, level) == cells_on(levels, room, level)

  cells_are_kept(levels, room, level, level)
  prove every each: Size {
    count_on(levels + [level], each) <= cells_on(levels + [level], room, each)
  } by {
    if each > level { deeper_is_free(levels + [level], room, level, each) }
  }
}

proof fn deeper_is_free(levels: [Size], room: Room, level: Size, deeper: Int) {
  require deeper >= level and every each in levels { each <= level }
  require count_on(levels, level) <= cells_on(levels, room, level)
  claim count_on(levels, deeper) <= cells_on(levels, room, deeper)
  decreases deeper - level

  if deeper > level { deeper_is_free(levels, room, level, deeper - 1) }
}
