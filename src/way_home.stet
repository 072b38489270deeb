// Chooses the button that leads home from every page.
import unicode
import ./board { Board, Button, has_button, home_page }
import ./placing { Item }
import ./presses { can_reach }

// It isn't just "Home", which may be a word that she says.
const added_button = Button { words: "Home page", symbol: "🏠", action: :open(home_page) }

const braille_blank = '\u{2800}'

// She can get to some page besides home, and go home from it by this button.
spec fn is_known_way_home(board: Board, button: Button) -> Bool {
  button.action == :open(home_page) and any index, page in board.pages {
    index != home_page
      and has_button(page, button)
      and any count: Int { can_reach(board, index, count) }
  }
}

// Returns her own home button if she has one, as an unused copy for the pages that lack it. `pages`
// has the buttons of each of the board's pages.
pub fn home_item(board: Board, pages: [List<Item>]) -> Item {
  claim result.uses == 0
  claim result.button == added_button or is_known_way_home(board, result.button)

  items = pages.flat_map(items => items)
  link_labels = labels(items, item => item.button.action is :open(to) and to != home_page)
  phrase_labels = labels(items, item => item.button.action is :say)

  // For each link to home, this counts the pages that have it, apart from home itself.
  var page_counts = Map<Button, Int>()
  for item in pages[1..].flat_map(away => away.filter(leads_home)) {
    page_counts.increment(item.button)
  }

  // A label such as "Back", which opens another page elsewhere, would mislead her. So would one
  // that she can also say or can't see, unless she already has that link on every page.
  known = known_ways_home(board)
  copies = items.filter(leads_home).group_by(item => item.button)
  candidates = copies.keys().filter(button => {
    is_everywhere = (page_counts.get(button) else 0) == pages.size - 1
    label = button.label()
    known.has(button)
      and not link_labels.has(label)
      and (is_everywhere or not (is_blank(label) or phrase_labels.has(label)))
  })

  // She knows best the one that's on the most of those pages, and then the one that she uses most.
  best = candidates.min_by(button => {
    (-(page_counts.get(button) else 0), -copies[button].sum(item => item.uses), button.label())
  })

  // Even if it was passed over, she may have the very button that would be added, and know its
  // place.
  own = items.filter(item => item.button == (best else added_button))
  if own.is_empty() {
    return Item { button: added_button, uses: 0, place: placing.bottom_left }
  }

  Item { ..placing.combined(own), uses: 0 }
}

fn known_ways_home(board: Board) -> Set<Button> {
  claim every button in result { is_known_way_home(board, button) }

  depths = presses.walk(board).depths
  var known = Set<Button>()
  for index, page in board.pages {
    if index == home_page or depths[index] is none { continue }
    for slot in page.cells {
      if slot is some(cell) and cell.button.action == :open(home_page) { known.add(cell.button) }
    }
  }

  known
}

fn is_blank(label: Str) -> Bool {
  label.char_list().all(c => {
    c.is_space()
      or unicode.category(c) == :control
      or unicode.is_default_ignorable(c)
      or c == braille_blank
  })
}

fn leads_home(item: Item) -> Bool { item.button.action == :open(home_page) }

fn labels(items: [Item], is_wanted: fn(Item) -> Bool) -> Set<Text> {
  Set.of(items.filter(is_wanted).map(item => item.button.label()))
}
