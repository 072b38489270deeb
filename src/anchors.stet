// Chooses a position for each anchor, which is a button that has the same position on every page:
// a pinned button, or the home button.
//
// Anchors that share a page need different positions, while others may have the same one. That's
// graph coloring, so the search may have to undo its choices, and in the end may have to give up.
import ./board { Button, Grid }
import ./placing { Item, center, nearest_positions, squared_distance }

// Only a tangle of many pins on a crowded grid takes more than a few.
const max_retries = 100_000

pub type NoPositions = impossible | gave_up

data Anchor { item: Item, pages: List<Size> }

// The position that an anchor has for now, and how many nearer ones it has tried.
data Choice { position: Size, rank: Size }

// `pages` has the anchors on each page.
pub fn choose_positions(pages: [List<Item>], grid: Grid) -> Map<Button, Size> fails NoPositions {
  anchors = hardest_first(pages)
  var positions = traded(anchors, grid, search(anchors, grid, max_retries))
  settle(anchors, grid, edit positions)
  positions
}

// The search serves the first anchors best. Anchors that share a position can move together without
// a clash, so those groups now trade positions for the good of all.
fn traded(anchors: [Anchor], grid: Grid, choices: [Choice]) -> Map<Button, Size> {
  var sharing = Map<Size, List<Item>>()
  for i, choice in choices {
    sharing.get_or_insert(choice.position, []).push(anchors[i].item)
  }

  groups = sharing.values()
  nearest = nearest_positions(groups.map(group => placing.combined(group)), grid, grid.positions())

  var positions = Map<Button, Size>()
  for i, group in groups {
    for item in group { positions[item.button] = nearest[i] }
  }

  positions
}

// A trade can drag an anchor along with its group, away from a cell that's free on its own pages.
// So anchors move to nearer cells, the most used first, until none can.
fn settle(anchors: [Anchor], grid: Grid, edit positions: Map<Button, Size>) {
  var taken = List.filled(grid.size(), Set<Size>())
  for anchor in anchors { taken[positions[anchor.item.button]].extend(anchor.pages) }

  by_use = anchors.sorted_by(anchor => -anchor.item.uses)
  var is_settled = false
  while not is_settled {
    is_settled = true
    for anchor in by_use {
      edit position = positions[anchor.item.button]
      nearest = open_positions(anchor, grid, taken).first() else continue
      if anchor.distance_to(grid, nearest) >= anchor.distance_to(grid, position) { continue }
      for page in anchor.pages { _ = taken[position].swap_remove(page) }
      taken[nearest].extend(anchor.pages)
      position = nearest
      is_settled = false
    }
  }
}

fn Anchor.distance_to(self, grid: Grid, position: Size) -> Int {
  squared_distance(@item.place, center(grid, position))
}

// An anchor on many pages has the fewest positions to choose from. One that's on a single page
// always finds room there, so it can go last.
fn hardest_first(pages: [List<Item>]) -> List<Anchor> {
  var pages_of = Map<Button, List<Size>>()
  for index, items in pages {
    for item in items { pages_of.get_or_insert(item.button, []).push(index) }
  }

  placing.merged(pages.flat_map(items => items))
    .map(item => Anchor { item, pages: pages_of[item.button] })
    .sorted_by(anchor => (-anchor.pages.size, -anchor.item.uses))
}

fn search(anchors: [Anchor], grid: Grid, retry_limit: Size) -> List<Choice> {
  // For each position, these are the pages on which an anchor has it.
  var taken = List.filled(grid.size(), Set<Size>())
  var choices = List<Choice>(), rank = 0, retries = 0
  while anchors.get(choices.size) is some(anchor) {
    if open_positions(anchor, grid, taken).get(rank) is some(position) {
      taken[position].extend(anchor.pages)
      choices.push(Choice { position, rank })
      rank = 0
      continue
    }

    last = choices.pop() else fail NoPositions.impossible
    if retries == retry_limit { fail NoPositions.gave_up }
    retries += 1
    for page in anchors[choices.size].pages { _ = taken[last.position].swap_remove(page) }
    rank = last.rank + 1
  }

  choices
}

// Returns the positions to try for the anchor, nearest first. If one that's free on every page
// leads to a dead end then so do all the others, so only the nearest of those is listed.
fn open_positions(anchor: Anchor, grid: Grid, taken: [Set<Size>]) -> List<Size> {
  open = grid.positions()
    .filter(position => not anchor.pages.any(page => taken[position].has(page)))
    .sorted_by(position => anchor.distance_to(grid, position))
  nearest_unused = open.first_where(position => taken[position].is_empty())
  open.filter(position => not taken[position].is_empty() or position == nearest_unused)
}
