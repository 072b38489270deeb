// Reads and writes the binary file that holds a board. FORMAT.md describes it.
//
// Each part of the format has a spec function that gives its bytes. Its writer claims to append
// those, and its reader claims that if they come next, it returns the same value and passes them.
must only panic explicitly

import crc
import cursor
import leb128
import ./board { Action, Board, Button, Cell, Grid, Page, Side, is_complete }

const signature = "TALK1"

pub table FileError | message: Str {
  not_a_board       | "it isn't a board file"
  bad_checksum      | "it's damaged or cut short: its checksum is wrong"
  bad_length        | "its contents don't match its length"
  bad_text          | "it has text that isn't UTF-8"
  bad_grid          | "it has a grid whose sides aren't 1 to 32"
  bad_cell          | "it has a cell or a button of an unknown kind"
  missing_page      | "it has no home page, or a link to a page that isn't there"
}

pub fn encode(board: Board) -> List<u8> {
  var body = List<u8>()
  put_pins(edit body, board.pins)
  put_pages(edit body, board.pages)
  seal(body)
}

pub fn decode(file: [u8]) -> Board fails FileError {
  // A file is read only if it has the signature, and its checksum covers all the rest.
  claim if succeeds {
    file.size >= 9 and file[..5] == "TALK1" and file.be32(5) == crc.crc32(0, file[9..])
  }

  read_board(unseal(file)) catch cursor.Error(_) { fail FileError.bad_length }
}

// Every board reads back exactly as it was written.
pub proof fn reads_back(board: Board) { claim decode(encode(board)) == board }

spec fn board_bytes(board: Board) -> List<u8> { pins_bytes(board.pins) + pages_bytes(board.pages) }

fn read_board(body: [u8]) -> Board {
  claim every board: Board {
    if body == board_bytes(board) { succeeds and result == board }
  }

  var input = cursor.new(body)
  pins = read_pins(edit input)
  pages = read_pages(edit input)
  if not input.is_at_end() { fail FileError.bad_length }
  if not is_complete(pages) { fail FileError.missing_page }
  Board { pins, pages }
}

// ## The signature and the checksum

fn seal(body: [u8]) -> List<u8> {
  var file = copy signature.bytes
  file.put_be32(crc.crc32(0, body))
  file.extend(body)
  file
}

fn unseal(file: [u8]) -> [u8] {
  rest = file.strip_prefix(signature) else fail FileError.not_a_board
  checksum = rest.be32(0) else fail FileError.bad_checksum
  body = rest[4..]
  if checksum != crc.crc32(0, body) { fail FileError.bad_checksum }
  body
}

// ## A button

spec fn text_bytes(text: Str) -> List<u8> { leb128.encoding(text.size) + text.bytes }

fn read_text(edit input: cursor.Cursor) -> Text {
  claim every text: Text {
    if (old input.rest).starts_with(text_bytes(text)) {
      succeeds and result == text and old input.rest == text_bytes(text) + input.rest
    }
  }

  copy (input.length_prefixed().utf8() else fail FileError.bad_text)
}

spec fn action_bytes(action: Action) -> List<u8> {
  match action {
    :say => [0]
    :open(page) => [1] + leb128.encoding(page)
  }
}

fn put_action(edit out: List<u8>, action: Action) {
  claim out == old out + action_bytes(action)

  match action {
    :say => out.push(0)
    :open(page) => {
      out.push(1)
      leb128.put(edit out, u64(page))
    }
  }
}

fn read_action(edit input: cursor.Cursor) -> Action {
  claim every action: Action {
    if (old input.rest).starts_with(action_bytes(action)) {
      succeeds and result == action and old input.rest == action_bytes(action) + input.rest
    }
  }

  match input.u8() {
    0 => :say
    1 => :open(input.varint_size())
    else => fail FileError.bad_cell
  }
}

spec fn button_bytes(button: Button) -> List<u8> {
  text_bytes(button.words) + text_bytes(button.symbol) + action_bytes(button.action)
}

fn put_button(edit out: List<u8>, button: Button) {
  claim out == old out + button_bytes(button)

  cursor.put_length_prefixed(edit out, button.words.bytes)
  cursor.put_length_prefixed(edit out, button.symbol.bytes)
  put_action(edit out, button.action)
}

fn read_button(edit input: cursor.Cursor) -> Button {
  claim every button: Button {
    if (old input.rest).starts_with(button_bytes(button)) {
      succeeds and result == button and old input.rest == button_bytes(button) + input.rest
    }
  }

  words = read_text(edit input)
  symbol = read_text(edit input)
  Button { words, symbol, action: read_action(edit input) }
}

// ## The pins

spec fn pins_bytes(pins: [Button]) -> List<u8> {
  leb128.encoding(pins.size) + pins.flat_map(button_bytes)
}

fn put_pins(edit out: List<u8>, pins: [Button]) {
  claim out == old out + pins_bytes(pins)

  leb128.put(edit out, u64(pins.size))
  for i, pin in pins {
    invariant out == old out + leb128.encoding(pins.size) + pins[..i].flat_map(button_bytes)

    put_button(edit out, pin)
  }
}

fn read_pins(edit input: cursor.Cursor) -> List<Button> {
  claim every pins: List<Button> {
    if (old input.rest).starts_with(pins_bytes(pins)) {
      succeeds and result == pins and old input.rest == pins_bytes(pins) + input.rest
    }
  }

  count = input.varint_size()
  var found = List<Button>()
  for i in 0..count {
    invariant every pins: List<Button> {
      if (old input.rest).starts_with(pins_bytes(pins)) {
        count == pins.size
          and found == pins[..i]
          and old input.rest
            == leb128.encoding(count) + pins[..i].flat_map(button_bytes) + input.rest
      }
    }

    found.push(read_button(edit input))
  }

  found
}

// ## A cell

spec fn cell_bytes(slot: Cell?) -> List<u8> {
  cell = slot else return [0]
  [1] + big_endian_bytes(Int(cell.uses), 4) + button_bytes(cell.button)
}

fn put_cell(edit out: List<u8>, slot: Cell?) {
  claim out == old out + cell_bytes(slot)

  cell = slot else return out.push(0)
  out.push(1)
  out.put_be32(cell.uses)
  put_button(edit out, cell.button)
}

fn read_cell(edit input: cursor.Cursor) -> Cell? {
  claim every slot: Cell? {
    if (old input.rest).starts_with(cell_bytes(slot)) {
      succeeds and result == slot and old input.rest == cell_bytes(slot) + input.rest
    }
  }

  kind = input.u8()
  if kind == 0 { return none }
  if kind != 1 { fail FileError.bad_cell }
  uses = input.be32()
  Cell { button: read_button(edit input), uses }
}

// ## A page

spec fn heading_bytes(page: Page) -> List<u8> {
  text_bytes(page.name) + [u8(page.grid.rows), u8(page.grid.columns)]
}

spec fn page_bytes(page: Page) -> List<u8> { heading_bytes(page) + page.cells.flat_map(cell_bytes) }

fn put_page(edit out: List<u8>, page: Page) {
  claim out == old out + page_bytes(page)

  cursor.put_length_prefixed(edit out, page.name.bytes)
  out.push(u8(page.grid.rows))
  out.push(u8(page.grid.columns))
  for i, slot in page.cells {
    invariant out == old out + heading_bytes(page) + page.cells[..i].flat_map(cell_bytes)

    put_cell(edit out, slot)
  }
}

fn read_page(edit input: cursor.Cursor) -> Page {
  claim every page: Page {
    if (old input.rest).starts_with(page_bytes(page)) {
      succeeds and result == page and old input.rest == page_bytes(page) + input.rest
    }
  }

  name = read_text(edit input)
  rows = Side.of(input.u8()) else fail FileError.bad_grid
  columns = Side.of(input.u8()) else fail FileError.bad_grid
  var cells = List<Cell?>()
  for i in 0..rows * columns {
    invariant cells.size == i
    invariant every page: Page {
      if (old input.rest).starts_with(page_bytes(page)) {
        name == page.name
          and rows == page.grid.rows
          and columns == page.grid.columns
          and cells == page.cells[..i]
          and old input.rest
            == heading_bytes(page) + page.cells[..i].flat_map(cell_bytes) + input.rest
      }
    }

    cells.push(read_cell(edit input))
  }

  Page { name, grid: Grid { rows, columns }, cells }
}

// ## The pages

spec fn pages_bytes(pages: [Page]) -> List<u8> {
  leb128.encoding(pages.size) + pages.flat_map(page_bytes)
}

fn put_pages(edit out: List<u8>, pages: [Page]) {
  claim out == old out + pages_bytes(pages)

  leb128.put(edit out, u64(pages.size))
  for i, page in pages {
    invariant out == old out + leb128.encoding(pages.size) + pages[..i].flat_map(page_bytes)

    put_page(edit out, page)
  }
}

fn read_pages(edit input: cursor.Cursor) -> List<Page> {
  claim every pages: List<Page> {
    if (old input.rest).starts_with(pages_bytes(pages)) {
      succeeds and result == pages and old input.rest == pages_bytes(pages) + input.rest
    }
  }

  count = input.varint_size()
  var found = List<Page>()
  for i in 0..count {
    invariant every pages: List<Page> {
      if (old input.rest).starts_with(pages_bytes(pages)) {
        count == pages.size
          and found == pages[..i]
          and old input.rest
            == leb128.encoding(count) + pages[..i].flat_map(page_bytes) + input.rest
      }
    }

    found.push(read_page(edit input))
  }

  found
}
