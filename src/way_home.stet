// Chooses the button that leads home from every page.
import unicode
import ./board { Board, Button, Page, has_button, home_page }
import ./placing { Item }
import ./presses { can_reach }

// It isn't just "Home", which may be a word that she says.
const added_button = Button { words: "Home page", symbol: "🏠", action: :open(home_page) }

const braille_blank = '\u{2800}'

// One of her links to home, with the uses of all its copies and the place where she uses it most.
// `pages_away` counts the pages that have it, apart from home itself.
data LinkHome { item: Item, pages_away: Int }

// The labels that a link to home shares with her phrases, and with links to other pages.
data SharedLabels { with_phrases: Set<Text>, with_links: Set<Text> }

// She can get to some page besides home, and go home from it by this button.
spec fn is_known_way_home(board: Board, button: Button) -> Bool {
  button.action == :open(home_page) and any index, page in board.pages {
    index != home_page
      and has_button(page, button)
      and any count: Int { can_reach(board, index, count) }
  }
}

// Returns her own home button if she has one, as an unused copy for the pages that lack it.
pub fn home_item(board: Board) -> Item {
  claim result.uses == 0
  claim result.button == added_button or is_known_way_home(board, result.button)

  links = links_home(board)
  known = known_ways_home(board)
  labels = shared_labels(board, among: Set.of(links.map((button, _) => button.label())))

  // She may never have gone home by a link that's only on the home page, or is out of reach.
  candidates = links.keys().filter(button => {
    is_everywhere = links[button].pages_away == board.pages.size - 1
    known.has(button) and not would_confuse(button.label(), labels, is_everywhere)
  })

  // She knows best the one that's on the most pages, and then the one that she uses most.
  best = candidates.min_by(button => {
    (-links[button].pages_away, -links[button].item.uses, button.label())
  })

  // Even if it was passed over, she may have the very button that would be added, and know its
  // place.
  button = best else added_button
  Item { button, uses: 0, place: links.get(button)?.item.place else placing.bottom_left }
}

// `is_everywhere` says that every page besides home already has the link with this label.
fn would_confuse(label: Text, labels: SharedLabels, is_everywhere: Bool) -> Bool {
  // A label such as "Back" may open another page elsewhere.
  if labels.with_links.has(label) { return true }

  // She's used to a link that every page has, however it looks.
  if is_everywhere { return false }

  // On a page that's given the link, she wouldn't see it, or would take it for her phrase.
  is_blank(label) or labels.with_phrases.has(label)
}

fn links_home(board: Board) -> Map<Button, LinkHome> {
  var copies = Map<Button, List<Item>>(), pages_away = Map<Button, Int>()
  for index, page in board.pages {
    for item in links_home_on(page) {
      copies.get_or_insert(item.button, []).push(item)
      pages_away.get_or_insert(item.button, 0) += Int(index != home_page)
    }
  }

  Map.of_pairs(copies.map((button, items) => {
    (button, LinkHome { item: placing.combined(items), pages_away: pages_away[button] })
  }))
}

// Copies of a link count as one. The most used come first, and so win a tie between equal labels.
fn links_home_on(page: Page) -> List<Item> {
  var copies = List<Item>()
  for position, slot in page.cells {
    if slot is some(cell) and leads_home(cell.button) {
      copies.push(placing.item_at(page.grid, position, cell))
    }
  }

  placing.merged(copies).sorted_by(item => -item.uses)
}

fn known_ways_home(board: Board) -> Set<Button> {
  claim every button in result { is_known_way_home(board, button) }

  depths = presses.walk(board).depths
  var known = Set<Button>()
  for index, page in board.pages {
    if index == home_page or depths[index] is none { continue }
    for slot in page.cells {
      if slot is some(cell) and leads_home(cell.button) { known.add(cell.button) }
    }
  }

  known
}

// `among` has the labels of her links to home. It would be slow to keep all of a large board's.
fn shared_labels(board: Board, among: Set<Text>) -> SharedLabels {
  var labels = SharedLabels { with_phrases: Set(), with_links: Set() }
  for page in board.pages {
    for slot in page.cells {
      cell = slot else continue
      label = cell.button.label()
      if leads_home(cell.button) or not among.has(label) { continue }
      if cell.button.action is :say {
        labels.with_phrases.add(label)
      } else {
        labels.with_links.add(label)
      }
    }
  }

  labels
}

fn is_blank(label: Str) -> Bool {
  label.char_list().all(c => {
    c.is_space()
      or unicode.category(c) == :control
      or unicode.is_default_ignorable(c)
      or c == braille_blank
  })
}

fn leads_home(button: Button) -> Bool { button.action == :open(home_page) }
