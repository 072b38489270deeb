// These tests read the labels back from the report's table, as she's shown them.
import ./board { Cell }
import ./report { compare }
import ./samples { phrase, sketch_board }

// Returns the report's table for a board that has only this phrase.
fn table_of(only: Button) -> List<Text> {
  var sample = sketch_board(["."])
  sample.pages[0].cells[0] = Cell { button: only, uses: 7 }
  compare(sample, sample, with_routes: false).lines()[..2].map(line => copy line)
}

// Returns what that table shows of the phrase, and expects its numbers to follow.
fn shown_of(only: Button) -> Text {
  line = table_of(only)[1]
  copy (line.strip_suffix("     7       1      1") else panic("the numbers are wrong"))
}

test "a phrase is shown whole up to 40 columns, and is otherwise cut between characters" {
  start = "a".repeat(38)
  expect shown_of(phrase("{start}bc")) == "{start}bc"
  expect shown_of(phrase("{start}bcd")) == "{start}b…"
  expect shown_of(phrase("{start}茶")) == "{start}茶"
  expect shown_of(phrase("{start}{each("茶", "👨‍👩‍👧", "🇬🇧", "👍🏽")}b")) == "{start}…"
  expect shown_of(phrase("{start}e\u{301}bc")) == "{start}e\u{301}…"
}

test "the symbol counts toward a phrase's width" {
  words = "a".repeat(36)
  expect shown_of(Button { ..phrase("{words}b"), symbol: "💧" }) == "💧 {words}b"
  expect shown_of(Button { ..phrase("{words}bc"), symbol: "💧" }) == "💧 {words}…"
}

test "a line break counts as the mark that's shown for it" {
  start = "a".repeat(38)
  expect shown_of(phrase("{start}\nb")) == "{start}\u{fffd}b"
  expect shown_of(phrase("{start}\n\nb")) == "{start}\u{fffd}…"
}

test "phrases that look alike once cut have a line each" {
  start = "a".repeat(39)
  sample = sketch_board(["{start}bb:2 b>1", "{start}cc:1"])
  expect compare(sample, sample, with_routes: false).lines()[1..3]
    == ["{start}…     2       1      1", "{start}…     1       2      2"]
}

// A character as she sees it, how the report shows it, and how many columns that takes.
table Piece  | text: Str  | shown: Str?                             | width: Int {
  letter     | "a"        | none                                    | 1
  space      | " "        | none                                    | 1
  accented   | "e\u{301}" | none                                    | 1
  wide       | "茶"       | none                                    | 2
  flag       | "🇬🇧"       | none                                    | 2
  family     | "\u{1f468}\u{200d}\u{1f469}\u{200d}\u{1f467}" | none | 2
  line_break | "\n"       | "\u{fffd}"                              | 1
  tab        | "\t"       | "\u{fffd}"                              | 1
  direction  | "\u{200f}" | ""                                      | 0
}

fn text_of(pieces: [Piece]) -> Text { pieces.map(piece => piece.text).join("") }

fn width_of(pieces: [Piece]) -> Int { pieces.sum(piece => piece.width) }

// Returns how the report shows as many of the first pieces as fit in that many columns.
fn start_of(pieces: [Piece], columns: Int) -> Text {
  var start = "", width = 0
  for piece in pieces {
    width += piece.width
    if width > columns { break }
    start.add(piece.shown else piece.text)
  }

  start
}

type Lead = Int where 20 <= it <= 40

test "the table shows as much of any phrase as fits, and no more" (lead: Lead, rest: List<Piece>) {
  pieces = List.filled(lead, Piece.letter) + rest
  expected = if width_of(pieces) <= 40 { start_of(pieces, 40) } else { "{start_of(pieces, 39)}…" }
  expect shown_of(phrase(text_of(pieces))) == expected
}

// Any text is repeated a few times, so that it's often wide.
type Times = Int where 1 <= it <= 8

test "however long the symbol is, the table shows how the words begin" (
  symbol: Text,
  times: u8,
  words: List<Piece>,
  word_times: Times,
) {
  pieces = [Piece.letter] + List.filled(word_times, words).flat_map(each => each)
  shown = shown_of(Button { words: text_of(pieces), symbol: symbol.repeat(times), action: :say })

  // That's 40 columns, less 10 for the symbol, a space and "…".
  expect shown.contains(start_of(pieces, 28))
}

type Letters = Int where 0 <= it <= 40

test "a symbol is cut first just if it's over 10 columns, in a wide phrase that has words" (
  symbol_letters: Letters,
  symbol_rest: List<Piece>,
  word_letters: Letters,
  word_rest: List<Piece>,
) {
  symbol = symbol_rest + List.filled(symbol_letters, Piece.letter) + [Piece.letter]
  words = List.filled(word_letters, Piece.letter) + word_rest
  shown = shown_of(Button { words: text_of(words), symbol: text_of(symbol), action: :say })

  var before = "", room = 40, rest = symbol + [Piece.space] + words
  if not words.is_empty() and width_of(rest) > 40 and width_of(symbol) > 10 {
    before = "{start_of(symbol, 9)}…"
    room -= unicode.display_width(before)
    rest = [Piece.space] + words
  }

  after = if width_of(rest) <= room { start_of(rest, room) } else { "{start_of(rest, room - 1)}…" }
  expect shown == unicode.pad_end("{before}{after}", "Phrase".size)
}

test "no phrase makes the table wider than 69 columns" (words: Text, symbol: Text, times: u8) {
  lines = table_of(Button { words: words.repeat(times), symbol, action: :say })
  expect lines.all(line => unicode.display_width(line) <= 69)
}
