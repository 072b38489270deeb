// Finds cells on the new grid that are near where buttons used to be.
import graph
import ./board { Button, Cell, Grid, Page, has_button }
import ./usage { uses_in, uses_on }

// Grids of any size fill the same screen, so places are compared on one that's this wide and high.
const screen_size = 960

// The highest priority counts this much more than a priority of 0. It's as high as keeps a cost,
// which is a pull times a squared distance, within the u32 that the solver takes.
const max_extra_pull = 2000

type Coordinate = Int where 0 <= it <= screen_size

// A place on the screen, measured from its top left.
pub data Point { x: Coordinate, y: Coordinate }

pub const bottom_left = Point { x: 0, y: screen_size }

// A button that needs a cell, with the place where her hand expects it.
pub data Item { button: Button, uses: Size, place: Point }

// A place to be near, and how much that matters: a button's uses, or on a branched page its weight.
pub data Aim { place: Point, priority: Size }

pub fn Item.aim(self) -> Aim { Aim { place: @place, priority: @uses } }

pub fn center(grid: Grid, position: Size) -> Point {
  require position < grid.size()

  Point {
    x: (2 * (position % grid.columns) + 1) * screen_size / (2 * grid.columns),
    y: (2 * (position / grid.columns) + 1) * screen_size / (2 * grid.rows),
  }
}

pub fn squared_distance(a: Point, b: Point) -> Int { (a.x - b.x).pow(2) + (a.y - b.y).pow(2) }

// Each item is a different button of the page, with the uses of all its copies there.
pub spec fn are_items_of(items: [Item], page: Page) -> Bool {
  items.all_distinct(item => item.button) and every item in items {
    has_button(page, item.button) and item.uses == uses_on(page, item.button)
  }
}

spec fn uses_among(items: [Item], button: Button) -> Int {
  items.filter(item => item.button == button).sum(item => item.uses)
}

// Returns the page's buttons, with the most used first and ties in reading order.
pub fn ranked_items(page: Page) -> List<Item> {
  claim are_items_of(result, page)

  items_of(page).sorted_by(item => -item.uses)
}

// Returns the page's buttons in reading order, by their first copies.
pub fn items_of(page: Page) -> List<Item> {
  claim are_items_of(result, page)

  var items = List<Item>()
  for position, slot in page.cells {
    invariant every item in items { has_button(page, item.button) }
    invariant every button: Button {
      uses_among(items, button) == page.cells[..position].sum(each => uses_in(each, button))
    }

    cell = slot else continue
    items.push(item_at(page.grid, position, cell))
  }

  merged(items)
}

pub fn item_at(grid: Grid, position: Size, cell: Cell) -> Item {
  Item { button: cell.button, uses: cell.uses, place: center(grid, position) }
}

// A refit refuses a button with more uses than this before it builds any page.
pub fn Item.cell(self) -> Cell {
  require @uses <= u32.max_value()

  Cell { button: @button, uses: u32(@uses) }
}

// Makes one item of each button's copies.
pub fn merged(items: [Item]) -> List<Item> {
  claim result.all_distinct(item => item.button)
  claim every item in result { item.uses == uses_among(items, item.button) }
  claim every item in result {
    any original in items { original.button == item.button }
  }

  items.group_by(item => item.button).map((_, copies) => combined(copies))
}

// Returns the most used of the items, with the uses of them all.
pub fn combined(items: [Item]) -> Item {
  claim any item in items { item.button == result.button }
  claim result.uses == items.sum(item => item.uses)

  favorite = items.min_by(item => -item.uses) else panic("there's an item to combine")
  Item { ..favorite, uses: items.sum(item => item.uses) }
}

// Returns each aim's pull, which is how much its move counts.
pub fn pulls(aims: [Aim]) -> List<Int> {
  highest = aims.map(aim => aim.priority).max() else return []
  aims.map(aim => 1 + Int(i128(aim.priority) * max_extra_pull / max(highest, 1)))
}

// Gives each aim one of the free positions, so that they move as little as they can in all, by
// their pulls. Distances are squared, so two short moves beat one long one, and neighbors tend to
// stay in order.
pub fn nearest_positions(aims: [Aim], grid: Grid, free: [Size]) -> List<Size> {
  require aims.size <= free.size

  centers = free.map(position => center(grid, position))
  var costs = List<u32>()
  for i, pull in pulls(aims) {
    for place in centers {
      costs.push(u32(pull * squared_distance(aims[i].place, place)))
    }
  }

  graph.min_cost_assignment(aims.size, free.size, costs)
    .map(column => free[column else panic("there's a free position for each aim")])
}
