fn sample() -> Board {
  hi = Button { words: "hi", symbol: "w", action: :say }
  link = Button { words: "H", symbol: "", action: :open(0) }
  cells: List<Cell?> = [Cell { button: hi, uses: 258 }, none, Cell { button: link, uses: 0 }]
  Board { pins: [hi], pages: [Page { name: "P", grid: Grid { rows: 1, columns: 3 }, cells }] }
}

// Returns a file with a good checksum, no pins and one unnamed page, which `rest` completes.
fn with_one_page(rest: [u8]) -> List<u8> { seal(concat([[0, 1, 0], rest])) }

test "the format, worked by hand" {
  file = concat([
    "TALK1",
    [0x0, 0xc0, 0x1b, 0x7a],  // The checksum, from zlib.
    [1, 2, 'h', 'i', 1, 'w', 0],
    [1, 1, 'P', 1, 3],
    [1, 0, 0, 1, 2, 2, 'h', 'i', 1, 'w', 0],
    [0],
    [1, 0, 0, 0, 0, 1, 'H', 0, 1, 0],
  ])
  expect encode(sample()) == file
  expect decode(file) == sample()
}

test "a file with any byte changed, or cut anywhere, is refused" {
  var file = encode(sample())
  at = each(0..file.size)
  expected: FileError = if at < signature.size { :not_a_board } else { :bad_checksum }
  expect decode(file[..at]) fails problem and problem == expected
  file[at] ^= each(1, 0x80, 0xff)
  expect decode(file) fails problem and problem == expected
}

test "a good checksum doesn't excuse bad contents" {
  expect decode(with_one_page([1, 1, 0])).pages.size == 1
  expect decode(with_one_page([1, 1, 0, 0])) fails :bad_length
  expect decode(with_one_page([1, 2, 0])) fails :bad_length
  expect decode(with_one_page([0, 1])) fails :bad_grid
  expect decode(with_one_page([1, 33])) fails :bad_grid
  expect decode(with_one_page([1, 1, 2])) fails :bad_cell
  expect decode(with_one_page([1, 1, 1, 0, 0, 0, 0, 0, 0, 2])) fails :bad_cell
  expect decode(with_one_page([1, 1, 1, 0, 0, 0, 0, 1, 0xff, 0, 0])) fails :bad_text
  expect decode(with_one_page([1, 1, 1, 0, 0, 0, 0, 0, 0, 1, 1])) fails :missing_page
  expect decode(seal([0, 0])) fails :missing_page
  expect decode(seal([0, 0xff, 0xff, 0xff, 0xff, 0x7f])) fails :bad_length
}
