// Reads and writes the binary file that holds a board. FORMAT.md describes it.
must only panic explicitly

import crc
import cursor
import leb128
import ./board { Action, Board, Button, Cell, Grid, Page, Side, is_complete }

const signature = "TALK1"

pub table FileError | message: Str {
  not_a_board       | "it isn't a board file"
  bad_checksum      | "it's damaged or cut short: its checksum is wrong"
  bad_length        | "its contents don't match its length"
  bad_text          | "it has text that isn't UTF-8"
  bad_grid          | "it has a grid whose sides aren't 1 to 32"
  bad_cell          | "it has a cell or a button of an unknown kind"
  missing_page      | "it has no home page, or a link to a page that isn't there"
}

pub fn encode(board: Board) -> List<u8> {
  var body = List<u8>()
  put_pins(edit body, board.pins)
  put_pages(edit body, board.pages)
  seal(body)
}

pub fn decode(file: [u8]) -> Board fails FileError {
  read_board(unseal(file)) catch cursor.Error(_) { fail FileError.bad_length }
}

fn read_board(body: [u8]) -> Board {
  var input = cursor.new(body)
  pins = read_pins(edit input)
  pages = read_pages(edit input)
  if not input.is_at_end() { fail FileError.bad_length }
  if not is_complete(pages) { fail FileError.missing_page }
  Board { pins, pages }
}

// ## The signature and the checksum

fn seal(body: [u8]) -> List<u8> {
  var file = copy signature.bytes
  file.put_be32(crc.crc32(0, body))
  file.extend(body)
  file
}

fn unseal(file: [u8]) -> [u8] {
  rest = file.strip_prefix(signature) else fail FileError.not_a_board
  checksum = rest.be32(0) else fail FileError.bad_checksum
  body = rest[4..]
  if checksum != crc.crc32(0, body) { fail FileError.bad_checksum }
  body
}

// ## A button

fn read_text(edit input: cursor.Cursor) -> Text {
  copy (input.length_prefixed().utf8() else fail FileError.bad_text)
}

fn put_action(edit out: List<u8>, action: Action) {
  match action {
    :say => out.push(0)
    :open(page) => {
      out.push(1)
      leb128.put(edit out, u64(page))
    }
  }
}

fn read_action(edit input: cursor.Cursor) -> Action {
  match input.u8() {
    0 => :say
    1 => :open(input.varint_size())
    else => fail FileError.bad_cell
  }
}

fn put_button(edit out: List<u8>, button: Button) {
  cursor.put_length_prefixed(edit out, button.words.bytes)
  cursor.put_length_prefixed(edit out, button.symbol.bytes)
  put_action(edit out, button.action)
}

fn read_button(edit input: cursor.Cursor) -> Button {
  words = read_text(edit input)
  symbol = read_text(edit input)
  Button { words, symbol, action: read_action(edit input) }
}

// ## The pins

fn put_pins(edit out: List<u8>, pins: [Button]) {
  leb128.put(edit out, u64(pins.size))
  for pin in pins { put_button(edit out, pin) }
}

fn read_pins(edit input: cursor.Cursor) -> List<Button> {
  count = input.varint_size()
  var found = List<Button>()
  for _ in 0..count { found.push(read_button(edit input)) }
  found
}

// ## A cell

fn put_cell(edit out: List<u8>, slot: Cell?) {
  cell = slot else return out.push(0)
  out.push(1)
  out.put_be32(cell.uses)
  put_button(edit out, cell.button)
}

fn read_cell(edit input: cursor.Cursor) -> Cell? {
  kind = input.u8()
  if kind == 0 { return none }
  if kind != 1 { fail FileError.bad_cell }
  uses = input.be32()
  Cell { button: read_button(edit input), uses }
}

// ## A page

fn put_page(edit out: List<u8>, page: Page) {
  cursor.put_length_prefixed(edit out, page.name.bytes)
  out.push(u8(page.grid.rows))
  out.push(u8(page.grid.columns))
  for slot in page.cells { put_cell(edit out, slot) }
}

fn read_page(edit input: cursor.Cursor) -> Page {
  name = read_text(edit input)
  rows = Side.of(input.u8()) else fail FileError.bad_grid
  columns = Side.of(input.u8()) else fail FileError.bad_grid
  var cells = List<Cell?>()
  for _ in 0..rows * columns { cells.push(read_cell(edit input)) }
  Page { name, grid: Grid { rows, columns }, cells }
}

// ## The pages

fn put_pages(edit out: List<u8>, pages: [Page]) {
  leb128.put(edit out, u64(pages.size))
  for page in pages { put_page(edit out, page) }
}

fn read_pages(edit input: cursor.Cursor) -> List<Page> {
  count = input.varint_size()
  var found = List<Page>()
  for _ in 0..count { found.push(read_page(edit input)) }
  found
}
