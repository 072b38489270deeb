// Gives each added page its name and its index, and makes the link that opens it.
import ./board { Board, Button, Cell }

const link_symbol = "⏩"

pub data AddedPage { name: Text, link: Cell }

// The pages come after the old ones, in the order that they're asked for.
pub type AddedPages {
  next_index: Size,
  used_names: Set<Text>,
  her_words: Set<Text>,  // An added link with these words would look like one of her buttons.
  last_numbers: Map<Text, Int> = Map(),
}

pub fn AddedPages.after(board: Board) -> AddedPages {
  var her_words = Set<Text>()
  for page in board.pages {
    for slot in page.cells {
      if slot is some(cell) and words_as_link(cell.button) is some(words) { her_words.add(words) }
    }
  }

  used_names = Set.of(board.pages.map(page => page.name))
  AddedPages { next_index: board.pages.size, used_names, her_words }
}

// `hint` is what follows the page's name in the words of its link.
pub fn AddedPages.add(edit self, old_name: Str, hint: Str) -> AddedPage {
  name = @next_name(old_name, hint)
  button = Button { words: name + hint, symbol: link_symbol, action: :open(@next_index) }
  @next_index += 1
  AddedPage { name, link: Cell { button, uses: 0 } }
}

// The names are "Food 2", "Food 3" and so on, less any that's in use.
fn AddedPages.next_name(edit self, old_name: Str, hint: Str) -> Text {
  edit number = @last_numbers.get_or_insert(old_name, 1)
  loop {
    number += 1
    name = "{old_name} {number}"
    if not @her_words.has("{name}{hint}") and @used_names.add(name) { return name }
  }
}

fn words_as_link(button: Button) -> Text? {
  start = if button.symbol.is_empty() { button.words[..] } else { button.symbol[..] }
  if not start.starts_with(link_symbol) { return none }
  copy try button.label().strip_prefix("{link_symbol} ")
}
