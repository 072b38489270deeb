// Chooses a position for each anchor, which is a button that has the same position on every page:
// a pinned button, or the home button.
//
// Anchors that share a page need different positions, while others may have the same one. That's
// graph coloring, so the search may have to undo its choices, and in the end may have to give up.
part proofs/anchors

import ./board { Button, Grid }
import ./placing { Item, center, nearest_positions, squared_distance }

// Only a tangle, in which each anchor meets as many others as there are cells, takes any.
const max_retries = 100_000

pub type NoPositions = impossible | gave_up

data Anchor { item: Item, pages: List<Size> }

// Each anchor has a position on the grid, and no page has two of them in one position.
pub spec fn separates(positions: Map<Button, Size>, pages: [List<Item>], grid: Grid) -> Bool {
  every items in pages {
    every one in items {
      positions.get(one.button) is some(position)
        and position < grid.size()
        and every other in items {
          other.button == one.button or positions.get(other.button) != position
        }
    }
  }
}

// `pages` has the anchors on each page.
pub fn choose_positions(pages: [List<Item>], grid: Grid) -> Map<Button, Size> fails NoPositions {
  claim if fails :impossible {
    every positions: Map<Button, Size> { not separates(positions, pages, grid) }
  }

  anchors = easiest_last(gather(pages), grid)
  prove every positions: Map<Button, Size> {
    if separates(positions, pages, grid) { can_complete(anchors, grid, []) }
  } by {
    positions_make_a_plan(positions, pages, anchors, grid)
  }

  var positions = traded(anchors, grid, search(anchors, grid, max_retries))
  settle(anchors, grid, edit positions)
  Map.of_pairs(List.filled_by(anchors.size, i => (anchors[i].item.button, positions[i])))
}

// The search serves the first anchors best. Anchors that share a position can move together without
// a clash, so those groups now trade positions for the good of all.
fn traded(anchors: [Anchor], grid: Grid, found: [Size]) -> List<Size> {
  var sharing = Map<Size, List<Item>>()
  for i, position in found { sharing.get_or_insert(position, []).push(anchors[i].item) }

  groups = sharing.values().map(group => placing.combined(group).aim())
  nearest = nearest_positions(groups, grid, grid.positions())
  var trades = Map<Size, Size>()
  for i, position in sharing.keys() { trades[position] = nearest[i] }

  found.map(position => trades[position])
}

// A trade can drag an anchor along with its group, for a reason that isn't on its own pages. So
// anchors move to nearer cells, the most used first, until no move saves anything.
fn settle(anchors: [Anchor], grid: Grid, edit positions: List<Size>) {
  neighbors = neighbors_of(anchors)
  pulls = placing.pulls(anchors.map(anchor => anchor.item.aim()))
  by_use = List.filled_by(anchors.size, i => i).sorted_by(i => -anchors[i].item.uses)
  var is_settled = false
  while not is_settled {
    is_settled = true
    for i in by_use {
      for cell in anchors[i].nearer_cells(grid, positions[i]) {
        moves = moves_to(cell, i, anchors, neighbors, grid, positions) else continue
        saving = moves.sum(((moved, to)) => {
          anchor = anchors[moved]
          pulls[moved] * (anchor.distance_to(grid, positions[moved]) - anchor.distance_to(grid, to))
        })

        if saving <= 0 { continue }
        for (moved, to) in moves { positions[moved] = to }
        is_settled = false
        break
      }
    }
  }
}

// Returns the moves that give a cell to the anchor `mover`, each as an anchor and its new position.
// Those in its way go to their nearest free cells, and it's none if one of them has nowhere to go.
// They share that cell now, so they never meet, and can't clash with each other.
fn moves_to(
  cell: Size,
  mover: Size,
  anchors: [Anchor],
  neighbors: [List<Size>],
  grid: Grid,
  positions: [Size],
) -> List<(Size, Size)>? {
  var moves: List<(Size, Size)> = [(mover, cell)]
  for rival in neighbors[mover].filter(other => positions[other] == cell) {
    var is_free = List.filled(grid.size(), true)
    for other in neighbors[rival] {
      is_free[if other == mover { cell } else { positions[other] }] = false
    }

    free = grid.positions().filter(position => is_free[position])
    moves.push((rival, try free.min_by(position => anchors[rival].distance_to(grid, position))))
  }

  moves
}

// The nearest comes first.
fn Anchor.nearer_cells(self, grid: Grid, position: Size) -> List<Size> {
  distance = @distance_to(grid, position)
  grid.positions()
    .filter(cell => @distance_to(grid, cell) < distance)
    .sorted_by(cell => @distance_to(grid, cell))
}

// `taken` has the pages on which a position is in use.
fn Anchor.fits(self, taken: Set<Size>) -> Bool { not @pages.any(page => taken.has(page)) }

fn Anchor.distance_to(self, grid: Grid, position: Size) -> Int {
  squared_distance(@item.place, center(grid, position))
}

// Returns each anchor once, starting with those on the most pages, and then the most used.
fn gather(pages: [List<Item>]) -> List<Anchor> {
  claim result.all_distinct(anchor => anchor.item.button)
  claim every anchor in result { is_on_its_pages(anchor, pages) }

  pages_of = pages_by_button(pages)
  placing.merged(pages.flat_map(items => items))
    .map(item => Anchor { item, pages: pages_of[item.button] })
    .sorted_by(anchor => (-anchor.pages.size, -anchor.item.uses))
}

fn pages_by_button(pages: [List<Item>]) -> Map<Button, List<Size>> {
  claim every button: Button {
    if result.get(button) is some(found) { are_pages_of(button, found, pages) }
  }

  var pages_of = Map<Button, List<Size>>()
  for index, items in pages {
    invariant every button: Button {
      if pages_of.get(button) is some(found) { are_pages_of(button, found, pages) }
    }

    for item in items {
      invariant every button: Button {
        if pages_of.get(button) is some(found) { are_pages_of(button, found, pages) }
      }

      pages_of.get_or_insert(item.button, []).push(index)
    }
  }

  pages_of
}

// An anchor that meets fewer others than there are cells finds a position wherever they go. So it
// can go last, and the rest then meet one fewer. If that orders them all, the search never has to
// retry. Otherwise it starts with the tightest tangle, so that its retries are spent there.
fn easiest_last(anchors: [Anchor], grid: Grid) -> List<Anchor> {
  claim is_permutation(result, anchors)

  neighbors = neighbors_of(anchors)
  var counts = neighbors.map(others => Int(others.size))
  var waiting = List.filled_by(anchors.size, i => i), turns = Map<Button, Size>()
  loop {
    easy = waiting.find_last_where(i => counts[i] < grid.size())
    at = easy else waiting.find_min_by(i => (counts[i], -i)) else break
    last = waiting.remove(at)
    turns[anchors[last].item.button] = waiting.size
    for other in neighbors[last] { counts[other] -= 1 }
  }

  anchors.sorted_by(anchor => turns[anchor.item.button])
}

// For each anchor, returns the indexes of the others that it meets on some page.
fn neighbors_of(anchors: [Anchor]) -> List<List<Size>> {
  var by_page = Map<Size, List<Size>>()
  for i, anchor in anchors {
    for page in anchor.pages { by_page.get_or_insert(page, []).push(i) }
  }

  List.filled_by(anchors.size, i => {
    var met = Set<Size>()
    for page in anchors[i].pages { met.extend(by_page[page]) }
    met.keys().filter(other => other != i)
  })
}

// Returns a position for each anchor.
fn search(anchors: [Anchor], grid: Grid, retry_limit: Size) -> List<Size> {
  claim if fails :impossible { not can_complete(anchors, grid, []) }

  // For each position, these are the pages on which an anchor has it.
  var taken = List.filled(grid.size(), Set<Size>())

  // The position that each anchor has for now, and the farther ones that it has yet to try.
  var chosen = List<Size>(), untried = List<List<Size>>(), retries = 0
  while chosen.size < anchors.size {
    invariant loses_nothing(anchors, grid, chosen, untried)

    var options = open_positions(anchors[chosen.size], grid, taken)
    proof options_are_enough(anchors, grid, chosen, taken, options)
    while options.is_empty() {
      invariant chosen.size < anchors.size and untried.size == chosen.size
      invariant records(taken, anchors, grid, chosen)
      invariant loses_nothing(anchors, grid, chosen, untried)
      invariant are_enough(anchors, grid, chosen, options)
      invariant every option in options { is_open(anchors, grid, chosen, option) }

      dead_end = chosen.pop() else fail NoPositions.impossible
      if retries == retry_limit { fail NoPositions.gave_up }
      retries += 1
      release(edit taken[dead_end], anchors[chosen.size])
      options = untried.pop() else panic("each choice has its untried positions")
    }

    position = options.remove(0)
    taken[position].extend(anchors[chosen.size].pages)
    chosen.push(position)
    untried.push(options)
  }

  chosen
}

// Frees a position on the anchor's pages.
fn release(edit pages: Set<Size>, anchor: Anchor) {
  claim every page: Size {
    pages.has(page) == ((old pages).has(page) and not anchor.pages.has(page))
  }

  for page in anchor.pages { _ = pages.swap_remove(page) }
}

// Returns the positions to try for the anchor, nearest first. If one that's free on every page
// leads to a dead end then so do all the others, so only the nearest of those is listed.
fn open_positions(anchor: Anchor, grid: Grid, taken: [Set<Size>]) -> List<Size> {
  require taken.size == grid.size()
  claim lists_open(result, anchor, taken)

  open = grid.positions()
    .filter(position => anchor.fits(taken[position]))
    .sorted_by(position => anchor.distance_to(grid, position))
  prove every position in open { is_free(anchor, taken, position) }
  prove every position: Size {
    if is_free(anchor, taken, position) { open.has(position) }
  }

  nearest_unused = open.first_where(position => taken[position].is_empty())
  open.filter(position => not taken[position].is_empty() or position == nearest_unused)
}
