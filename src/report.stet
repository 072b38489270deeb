// Shows how many presses each phrase takes before and after a refit.
import unicode
import ./board { Board, Button }
import ./presses

// A count of presses is none if no route from home leads to the phrase.
data Row { phrase: Button, uses: Int, before: Int?, after: Int? }

pub fn compare(was: Board, now: Board) -> Text {
  rows = phrase_rows(was, now)
  var lines: List<List<Text>> = [["Phrase", "Uses", "Before", "After", "Change"]]
  for row in rows {
    lines.push([
      row.phrase.label(),
      "{row.uses}",
      count_text(row.before),
      count_text(row.after),
      change_text(row),
    ])
  }

  var report = unicode.format_table(lines, [:left, :right, :right, :right, :right])
  report.add("\nPages: {was.pages.size} before, {now.pages.size} after.\n")
  if average(rows, row => row.before) is some(before)
      and average(rows, row => row.after) is some(after) {
    report.add("Average presses, weighted by use: {before} before, {after} after.\n")
  }

  unreachable = rows.count(row => row.before is none)
  if unreachable > 0 {
    report.add(
      "Already out of reach from home (-): {unreachable.with_noun("phrase", "phrases")}.\n"
    )
  }

  report
}

// Returns a row for each phrase on the old board, with the most used first.
fn phrase_rows(was: Board, now: Board) -> List<Row> {
  var uses = Map<Button, Int>()
  for page in was.pages {
    for slot in page.cells {
      if slot is some(cell) and cell.button.action is :say {
        uses.get_or_insert(cell.button, 0) += Int(cell.uses)
      }
    }
  }

  before = presses.fewest_presses(was)
  after = presses.fewest_presses(now)
  uses
    .map((phrase, count) => Row {
      phrase,
      uses: count,
      before: before.get(phrase),
      after: after.get(phrase),
    })
    .sorted_by(row => -row.uses)
}

fn count_text(count: Int?) -> Text {
  if count is some(known) { "{known}" } else { "-" }
}

fn change_text(row: Row) -> Text {
  (some(before), some(after)) = (row.before, row.after) else return ""
  if after > before {
    "+{after - before}"
  } else if after < before {
    "{after - before}"
  } else {
    ""
  }
}

// Returns none if she hasn't used any phrase that she can reach.
fn average(rows: [Row], presses_of: fn(Row) -> Int?) -> Text? {
  var total_presses = 0.0, total_uses = 0.0
  for row in rows {
    count = presses_of(row) else continue
    total_presses += F64(count) * F64(row.uses)
    total_uses += F64(row.uses)
  }

  if total_uses == 0.0 { none } else { (total_presses / total_uses).to_fixed(2) }
}
