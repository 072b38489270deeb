// Why the search for positions says "impossible" only when there are none.
//
// A plan has a position for each anchor. If some plan starts with the positions that have been
// chosen, then one starts with those and one of the next anchor's options. So the search never
// discards the last of the plans.
part of anchors

spec fn is_on_its_pages(anchor: Anchor, pages: [List<Item>]) -> Bool {
  are_pages_of(anchor.item.button, anchor.pages, pages)
}

spec fn are_pages_of(button: Button, indexes: [Size], pages: [List<Item>]) -> Bool {
  indexes.size > 0 and every index in indexes {
    index < pages.size and any item in pages[index] { item.button == button }
  }
}

spec fn meet(one: Anchor, other: Anchor) -> Bool {
  any page in one.pages { other.pages.has(page) }
}

// These positions for the first few anchors are on the grid, and don't clash.
spec fn is_fair(anchors: [Anchor], grid: Grid, start: [Size]) -> Bool {
  start.size <= anchors.size and every i in 0..start.size {
    start[i] < grid.size()
      and every j in 0..i { start[j] != start[i] or not meet(anchors[j], anchors[i]) }
  }
}

spec fn is_plan(anchors: [Anchor], grid: Grid, start: [Size], plan: [Size]) -> Bool {
  plan.size == anchors.size and start.is_prefix_of(plan) and is_fair(anchors, grid, plan)
}

spec fn can_complete(anchors: [Anchor], grid: Grid, start: [Size]) -> Bool {
  opaque
  any plan: List<Size> { is_plan(anchors, grid, start, plan) }
}

// The next anchor may take this position.
spec fn is_open(anchors: [Anchor], grid: Grid, chosen: [Size], position: Size) -> Bool {
  chosen.size < anchors.size and position < grid.size() and every i in 0..chosen.size {
    chosen[i] != position or not meet(anchors[i], anchors[chosen.size])
  }
}

spec fn are_enough(anchors: [Anchor], grid: Grid, chosen: [Size], options: [Size]) -> Bool {
  if can_complete(anchors, grid, chosen) {
    any option in options { can_complete(anchors, grid, chosen + [option]) }
  } else {
    true
  }
}

// At each step, the choice and the untried positions are open, and between them are enough.
spec fn loses_nothing(
  anchors: [Anchor],
  grid: Grid,
  chosen: [Size],
  untried: [List<Size>],
) -> Bool {
  untried.size == chosen.size and every step in 0..chosen.size {
    (every option in untried[step] { is_open(anchors, grid, chosen[..step], option) })
      and (can_complete(anchors, grid, chosen[..step + 1])
        or are_enough(anchors, grid, chosen[..step], untried[step]))
  }
}

spec fn records(taken: [Set<Size>], anchors: [Anchor], grid: Grid, chosen: [Size]) -> Bool {
  taken.size == grid.size() and is_fair(anchors, grid, chosen) and every position in 0..taken.size {
    every page: Size {
      taken[position].has(page)
        == any i in 0..chosen.size { chosen[i] == position and anchors[i].pages.has(page) }
    }
  }
}

spec fn is_free(anchor: Anchor, taken: [Set<Size>], position: Int) -> Bool {
  0 <= position < taken.size and every page in anchor.pages { not taken[position].has(page) }
}

// The options are the free positions, except that one unused position may stand for the others.
spec fn lists_open(options: [Size], anchor: Anchor, taken: [Set<Size>]) -> Bool {
  (every option in options { is_free(anchor, taken, option) }) and every position: Size {
    if is_free(anchor, taken, position) {
      options.has(position)
        or (taken[position].is_empty() and any option in options { taken[option].is_empty() })
    }
  }
}

proof fn options_are_enough(
  anchors: [Anchor],
  grid: Grid,
  chosen: [Size],
  taken: [Set<Size>],
  options: [Size],
) {
  require chosen.size < anchors.size and records(taken, anchors, grid, chosen)
  require lists_open(options, anchors[chosen.size], taken)
  claim every option in options { is_open(anchors, grid, chosen, option) }
  claim are_enough(anchors, grid, chosen, options)

  prove every plan: List<Size> {
    if is_plan(anchors, grid, chosen, plan) {
      any option in options { can_complete(anchors, grid, chosen + [option]) }
    }
  } by {
    next = plan[chosen.size]
    prove is_free(anchors[chosen.size], taken, next)
    if not options.has(next)
        and options.first_where(option => taken[option].is_empty()) is some(unused) {
      unused_positions_can_swap(anchors, grid, chosen, taken, plan, unused)
    }
  }
}

// No anchor so far has either position, so the rest of a plan can have them the other way around.
proof fn unused_positions_can_swap(
  anchors: [Anchor],
  grid: Grid,
  chosen: [Size],
  taken: [Set<Size>],
  plan: [Size],
  unused: Size,
) {
  require chosen.size < anchors.size and records(taken, anchors, grid, chosen)
  require is_plan(anchors, grid, chosen, plan)
  require unused < taken.size and taken[unused].is_empty() and taken[plan[chosen.size]].is_empty()
  claim can_complete(anchors, grid, chosen + [unused])

  next = plan[chosen.size]
  swapped = chosen + plan[chosen.size..].map(at => if at == next {
    unused
  } else if at == unused {
    next
  } else {
    at
  })

  prove is_plan(anchors, grid, chosen + [unused], swapped)
}

proof fn positions_make_a_plan(
  positions: Map<Button, Size>,
  pages: [List<Item>],
  anchors: [Anchor],
  grid: Grid,
) {
  require separates(positions, pages, grid)
  require anchors.all_distinct(anchor => anchor.item.button)
  require every anchor in anchors { is_on_its_pages(anchor, pages) }
  claim can_complete(anchors, grid, [])

  plan = anchors.map(anchor => positions.get(anchor.item.button) else 0)
  prove every i in 0..anchors.size {
    anchors[i].pages[0] < pages.size
      and positions.get(anchors[i].item.button) is some(position)
      and position < grid.size()
  }

  prove is_plan(anchors, grid, [], plan)
}
