// Makes a board from a description in JSON, which a person can write.
import json { Json }
import ./board { Action, Board, Button, Cell, Grid, Page, Side }

data Description is Json { pages: List<PageEntry> }
data PageEntry { name: Text, grid: Grid, buttons: List<ButtonEntry> }

// Rows and columns are counted from 1 here. `opens` is the name of a page.
data ButtonEntry {
  row: Side,
  column: Side,
  words: Text,
  symbol: Text = "",
  uses: u32 = 0,
  pinned: Bool = false,
  opens: Text? = none,
}

pub data InvalidDescription { message: Text }

pub fn to_board(source: [u8]) -> Board fails InvalidDescription {
  description = json.decode_strict<Description>(source) catch e { fail invalid("{e}") }
  if description.pages.is_empty() { fail invalid("there are no pages") }

  var page_indexes = Map<Text, Size>()
  for index, page in description.pages {
    if page_indexes.has(page.name) { fail invalid("two pages are named \"{page.name}\"") }
    page_indexes[page.name] = index
  }

  var pins = Set<Button>(), pages = List<Page>()
  for page in description.pages { pages.push(to_page(page, page_indexes, edit pins)) }
  Board { pins: pins.keys(), pages }
}

fn to_page(page: PageEntry, page_indexes: Map<Text, Size>, edit pins: Set<Button>) -> Page {
  var cells = List<Cell?>.filled(page.grid.size(), none)
  for entry in page.buttons {
    subject = "\"{entry.words}\" on page \"{page.name}\""
    if entry.row > page.grid.rows or entry.column > page.grid.columns {
      fail invalid("{subject} is outside the {page.grid} grid")
    }

    position = (entry.row - 1) * page.grid.columns + entry.column - 1
    if cells[position] is not none { fail invalid("{subject} is on top of another button") }

    action: Action = if entry.opens is some(name) {
      :open(page_indexes.get(name) else fail invalid("{subject} opens a page that isn't there"))
    } else {
      :say
    }

    button = Button { words: entry.words, symbol: entry.symbol, action }
    if entry.pinned { pins.add(button) }
    cells[position] = Cell { button, uses: entry.uses }
  }

  Page { name: page.name, grid: page.grid, cells }
}

fn invalid(message: Str) -> InvalidDescription { InvalidDescription { message } }
