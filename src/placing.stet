// Finds cells on the new grid that are near where buttons used to be.
import graph
import ./board { Button, Grid, Page, has_button }
import ./usage { uses_in, uses_on }

// Grids of any size fill the same screen, so places are compared on one that's this wide and high.
const screen_size = 960

// The most used button counts this much more than an unused one. It's as high as keeps a cost,
// which is a weight times a squared distance, within the u32 that the solver takes.
const max_extra_weight = 2000

type Coordinate = Int where 0 <= it <= screen_size

// A place on the screen, measured from its top left.
pub data Point { x: Coordinate, y: Coordinate }

pub const bottom_left = Point { x: 0, y: screen_size }

// A button that needs a cell, with the place where her hand expects it.
pub data Item { button: Button, uses: Size, place: Point }

pub fn center(grid: Grid, position: Size) -> Point {
  require position < grid.size()

  Point {
    x: (2 * (position % grid.columns) + 1) * screen_size / (2 * grid.columns),
    y: (2 * (position / grid.columns) + 1) * screen_size / (2 * grid.rows),
  }
}

pub fn squared_distance(a: Point, b: Point) -> Int { (a.x - b.x).pow(2) + (a.y - b.y).pow(2) }

// Each item is a different button of the page, with the uses of all its copies there.
pub spec fn are_items_of(items: [Item], page: Page) -> Bool {
  items.all_distinct(item => item.button) and every item in items {
    has_button(page, item.button) and item.uses == uses_on(page, item.button)
  }
}

spec fn uses_among(items: [Item], button: Button) -> Int {
  items.filter(item => item.button == button).sum(item => item.uses)
}

// Returns the page's buttons, with the most used first and ties in reading order.
pub fn ranked_items(page: Page) -> List<Item> {
  claim are_items_of(result, page)

  items_of(page).sorted_by(item => -item.uses)
}

// Returns the page's buttons in reading order, by their first copies.
pub fn items_of(page: Page) -> List<Item> {
  claim are_items_of(result, page)

  var items = List<Item>()
  for position, slot in page.cells {
    invariant every item in items { has_button(page, item.button) }
    invariant every button: Button {
      uses_among(items, button) == page.cells[..position].sum(each => uses_in(each, button))
    }

    cell = slot else continue
    items.push(Item { button: cell.button, uses: cell.uses, place: center(page.grid, position) })
  }

  merged(items)
}

// Makes one item of each button's copies.
pub fn merged(items: [Item]) -> List<Item> {
  claim result.all_distinct(item => item.button)
  claim every item in result { item.uses == uses_among(items, item.button) }
  claim every item in result {
    any original in items { original.button == item.button }
  }

  items.group_by(item => item.button).map((_, copies) => combined(copies))
}

// Returns the most used of the items, with the uses of them all.
pub fn combined(items: [Item]) -> Item {
  claim any item in items { item.button == result.button }
  claim result.uses == items.sum(item => item.uses)

  favorite = items.min_by(item => -item.uses) else panic("there's an item to combine")
  Item { ..favorite, uses: items.sum(item => item.uses) }
}

// Returns how much each item's move counts, which is more the more that its button is used.
pub fn weights(items: [Item]) -> List<Int> {
  most_uses = items.map(item => item.uses).max() else return []
  items.map(item => 1 + Int(i128(item.uses) * max_extra_weight / max(most_uses, 1)))
}

// Gives each item one of the free positions, so that the items move as little as they can in all,
// by their weights. Distances are squared, so two short moves beat one long one, and neighbors tend
// to stay in order.
pub fn nearest_positions(items: [Item], grid: Grid, free: [Size]) -> List<Size> {
  require items.size <= free.size

  centers = free.map(position => center(grid, position))
  var costs = List<u32>()
  for i, weight in weights(items) {
    for place in centers {
      costs.push(u32(weight * squared_distance(items[i].place, place)))
    }
  }

  graph.min_cost_assignment(items.size, free.size, costs)
    .map(column => free[column else panic("there's a free position for each item")])
}
