// Cuts a button's label to fit a line of the report, or a link to a branch.
import unicode
import ./board { Button }

const max_label_columns = 40
const max_symbol_columns = 10  // This is only for a label that's too wide.

// A picture's long name is cut first, so that it can't hide the words.
pub fn of(button: Button) -> Text {
  label = button.label()
  whole = drawn(label)
  if unicode.display_width(whole) <= max_label_columns { return label }

  symbol = drawn(button.symbol)
  if button.words.is_empty() or unicode.display_width(symbol) <= max_symbol_columns {
    return unicode.truncate(whole, max_label_columns)
  }

  shorter = Button { ..button, symbol: unicode.truncate(symbol, max_symbol_columns) }
  unicode.truncate(drawn(shorter.label()), max_label_columns)
}

// Returns the text as a table will draw it, where a control character, such as a line break,
// becomes a mark that takes a column.
fn drawn(text: Text) -> Text { unicode.format_table([[text]], []).trim_suffix("\n") }
