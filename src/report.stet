// Shows how many presses each phrase takes before and after a refit.
import unicode
import ./board { Board, Button, has_button, home_page }
import ./presses { is_fewest }
import ./routes { Press, says }
import ./short_labels
import ./usage { uses_on }

// A count of presses is none if no route from home leads to the phrase.
data Row { phrase: Button, uses: Int, before: Int?, after: Int? }

const heading: List<Text> = ["Phrase", "Uses", "Before", "After", "Change"]
const alignments: List<unicode.Align> = [:left, :right, :right, :right, :right, :left]

pub fn compare(was: Board, now: Board, with_routes: Bool) -> Text {
  // The report begins with a table that has a true line for each phrase, and no other lines.
  claim any rows: List<Row>, lines: List<List<Text>> {
    are_true_rows(rows, was, now)
      and shows_rows(lines, rows, now, with_routes)
      and result.starts_with(unicode.format_table(lines, alignments))
  }

  rows = phrase_rows(was, now)
  var report = unicode.format_table(table_lines(rows, now, with_routes), alignments)
  report.add("\nPages: {was.pages.size} before, {now.pages.size} after.\n")
  if average(rows, row => row.before) is some(before)
      and average(rows, row => row.after) is some(after) {
    report.add("Average presses, weighted by use: {before} before, {after} after.\n")
  }

  unreachable = rows.count(row => row.before is none)
  if unreachable > 0 {
    report.add(
      "Already out of reach from home (-): {unreachable.with_noun("phrase", "phrases")}.\n"
    )
  }

  report
}

// Returns a row for each phrase on the old board, with the most used first.
fn phrase_rows(was: Board, now: Board) -> List<Row> {
  claim are_true_rows(result, was, now)

  before = presses.phrases_in_reach(was)
  after = presses.phrases_in_reach(now)
  totals = usage.total_uses(was.pages)
  var rows = List<Row>()
  for phrase, uses in totals {
    invariant every each: Button {
      rows.count(row => row.phrase == each) == Int(is_phrase_on(was, each) and not _rest.has(each))
    }

    if phrase.action is :say {
      rows.push(Row {
        phrase,
        uses,
        before: before.get(phrase)?.presses,
        after: after.get(phrase)?.presses,
      })
    }
  }

  rows.sorted_by(row => -row.uses)
}

fn table_lines(rows: [Row], now: Board, with_routes: Bool) -> List<List<Text>> {
  proved require every row in rows { is_fewest(now, row.phrase, row.after) }
  claim shows_rows(result, rows, now, with_routes)

  found = if with_routes { routes.phrase_routes(now) } else { Map() }
  var lines: List<List<Text>> = [heading]
  if with_routes { lines[0].push("Route") }
  for row in rows {
    var line: List<Text> = [
      short_labels.of(row.phrase),
      "{row.uses}",
      count_text(row.before),
      count_text(row.after),
      change_text(row),
    ]

    if with_routes { line.push(route_text(found.get(row.phrase))) }
    lines.push(line)
  }

  lines
}

fn count_text(count: Int?) -> Text {
  if count is some(known) { "{known}" } else { "-" }
}

fn change_text(row: Row) -> Text {
  (some(before), some(after)) = (row.before, row.after) else return ""
  if after > before {
    "+{after - before}"
  } else if after < before {
    "{after - before}"
  } else {
    ""
  }
}

fn route_text(route: read List<Press>?) -> Text {
  claim if route is some(all) { result.bytes == spelled(all) } else { result == "-" }

  known = route else return "-"
  var text = ""
  for i, press in known {
    if i > 0 { text.push(' ') }
    text.add("r{press.row}c{press.column}")
  }

  text
}

// Returns none if she hasn't used any phrase that she can reach.
fn average(rows: [Row], presses_of: fn(Row) -> Int?) -> Text? {
  var total_presses = 0.0, total_uses = 0.0
  for row in rows {
    count = presses_of(row) else continue
    total_presses += F64(count) * F64(row.uses)
    total_uses += F64(row.uses)
  }

  if total_uses == 0.0 { none } else { (total_presses / total_uses).to_fixed(2) }
}

// ## What the table has to say

// Each phrase on the old board has one row, and each row has a phrase's true numbers.
spec fn are_true_rows(rows: [Row], was: Board, now: Board) -> Bool {
  (every row in rows { is_true_row(row, was, now) }) and every phrase: Button {
    rows.count(row => row.phrase == phrase) == Int(is_phrase_on(was, phrase))
  }
}

spec fn is_phrase_on(board: Board, phrase: Button) -> Bool {
  phrase.action is :say and any page in board.pages { has_button(page, phrase) }
}

spec fn is_true_row(row: Row, was: Board, now: Board) -> Bool {
  is_phrase_on(was, row.phrase)
    and row.uses == was.pages.sum(page => uses_on(page, row.phrase))
    and is_fewest(was, row.phrase, row.before)
    and is_fewest(now, row.phrase, row.after)
}

// Each number is under its own heading.
spec fn shows_rows(lines: [List<Text>], rows: [Row], now: Board, with_routes: Bool) -> Bool {
  lines.size == rows.size + 1
    and (if with_routes {
      lines[0] == ["Phrase", "Uses", "Before", "After", "Change", "Route"]
    } else {
      lines[0] == ["Phrase", "Uses", "Before", "After", "Change"]
    })
    and every i, row in rows { shows_row(lines[i + 1], row, now, with_routes) }
}

spec fn shows_row(line: [Text], row: Row, now: Board, with_routes: Bool) -> Bool {
  line.size == 5 + Int(with_routes)
    and shows_phrase(line[0], row.phrase)
    and line[1] == signed_decimal(row.uses)
    and shows_count(line[2], row.before)
    and shows_count(line[3], row.after)
    and shows_change(line[4], row)
    and (not with_routes or shows_route(line[5], row, now))
}

// Pressing the route from home says the row's phrase, in the presses that the row shows.
spec fn shows_route(text: [u8], row: Row, now: Board) -> Bool {
  after = row.after else return text == "-"
  any route: List<Press> {
    text == spelled(route) and says(now, home_page, route, row.phrase) and route.size == after
  }
}

spec fn spelled(route: [Press]) -> [u8] {
  last = route.last() else return []
  earlier = if route.size == 1 { [] } else { spelled(route[..route.size - 1]) + " ".bytes }
  earlier + "r".bytes + signed_decimal(last.row) + "c".bytes + signed_decimal(last.column)
}

// A phrase that a table would draw in 40 columns or fewer is whole, and any other is cut to fit. If
// it has words, a symbol of more than 10 columns is cut first.
spec fn shows_phrase(text: [u8], phrase: Button) -> Bool {
  label = phrase.label()
  whole = unicode.format_table([[label]], []).trim_suffix("\n")
  symbol = unicode.format_table([[phrase.symbol]], []).trim_suffix("\n")
  is_label(label, phrase)
    and if unicode.display_width(whole) <= 40 {
      text == label.bytes
    } else if phrase.words.size > 0 and unicode.display_width(symbol) > 10 {
      shorter = Button { ..phrase, symbol: unicode.truncate(symbol, 10, "…") }.label()
      rest = unicode.format_table([[shorter]], []).trim_suffix("\n")
      text == unicode.truncate(rest, 40, "…").bytes
    } else {
      text == unicode.truncate(whole, 40, "…").bytes
    }
}

spec fn is_label(text: [u8], phrase: Button) -> Bool {
  text
    == phrase.symbol.bytes
      + (if phrase.symbol.is_empty() { "" } else { " " }).bytes
      + phrase.words.bytes
}

spec fn shows_count(text: [u8], count: Int?) -> Bool {
  if count is some(known) { text == signed_decimal(known) } else { text == "-" }
}

spec fn shows_change(text: [u8], row: Row) -> Bool {
  if row.before is some(before) and row.after is some(after) and after != before {
    text == (if after > before { "+" } else { "" }).bytes + signed_decimal(after - before)
  } else {
    text.is_empty()
  }
}
