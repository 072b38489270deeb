// A talking board: linked pages of buttons.

// She starts on this page.
pub const home_page = 0

// The number of rows or columns in a grid, as the file format limits it.
pub type Side = Int where 1 <= it <= 32, "must be 1 to 32"

pub data Grid { rows: Side, columns: Side }

// A button either speaks its words, or silently opens the page with that index.
pub type Action = say | open(page: Size)

// Two buttons with the same words, symbol and action are the same button, wherever they appear.
// The symbol is an emoji, or the name of a picture on her device.
pub data Button { words: Text, symbol: Text, action: Action }

// A button on a page, and how many times she has pressed it there.
pub data Cell { button: Button, uses: u32 }

// The cells are in reading order, and an empty one is none. A position is an index into them.
pub data Page { name: Text, grid: Grid, cells: List<Cell?> }
  where cells.size == grid.rows * grid.columns

// A button in `pins` is pinned on every page that has it.
pub data Board { pins: List<Button>, pages: List<Page> } where is_complete(pages)

pub Grid is Shown {
  fn text(self) -> Text { "{@rows}x{@columns}" }
}

pub Grid is FromText {
  misfit = "must be ROWSxCOLUMNS, each from 1 to 32, as in 3x4"

  fn read(text: Str) -> Grid? {
    (rows, some(columns)) = text.cut('x') else return none
    Grid { rows: try read_side(rows), columns: try read_side(columns) }
  }
}

fn read_side(digits: Str) -> Side? { Side.of(try digits.parse_digits(10)) }

pub fn Grid.size(self) -> Size { @rows * @columns }

pub fn Grid.positions(self) -> List<Size> { List.filled_by(@size(), position => position) }

pub fn Page.free_positions(self) -> List<Size> {
  @grid.positions().filter(position => @cells[position] is none)
}

pub fn Button.label(self) -> Text {
  if @symbol.is_empty() { @words } else { "{@symbol} {@words}" }
}

pub spec fn has_button(page: Page, button: Button) -> Bool {
  any slot in page.cells { slot is some(cell) and cell.button == button }
}

pub spec fn has_link(page: Page, target: Int) -> Bool {
  any slot in page.cells {
    slot is some(cell) and cell.button.action is :open(to) and to == target
  }
}

// Returns true if there's a home page, and every link leads to a page.
pub fn is_complete(pages: [Page]) -> Bool {
  pages.size > 0 and pages.all(page => page.cells.all(slot => leads_within(slot, pages.size)))
}

fn leads_within(slot: Cell?, page_count: Size) -> Bool {
  if slot is some(cell) and cell.button.action is :open(page) { page < page_count } else { true }
}
