// Chooses the button that leads home from every page.
import ./board { Board, Button, home_page }
import ./placing { Item }
import ./presses { can_reach, has_button }

// It isn't just "Home", which may be a word that she says.
const added_button = Button { words: "Home page", symbol: "🏠", action: :open(home_page) }

// She can get to some page besides home, and go home from it by this button.
spec fn is_known_way_home(board: Board, button: Button) -> Bool {
  button.action == :open(home_page) and any index, page in board.pages {
    index != home_page
      and has_button(page, button)
      and any count: Int { can_reach(board, index, count) }
  }
}

// Returns her own home button if she has one, as an unused copy for the pages that lack it. `pages`
// has the buttons of each of the board's pages.
pub fn home_item(board: Board, pages: [List<Item>]) -> Item {
  claim result.uses == 0
  claim result.button == added_button or is_known_way_home(board, result.button)

  items = pages.flat_map(items => items)
  link_labels = labels(items, item => item.button.action is :open(to) and to != home_page)
  phrase_labels = labels(items, item => item.button.action is :say)

  // For each link to home, this counts the pages that have it, apart from home itself.
  var page_counts = Map<Button, Int>()
  for item in pages[1..].flat_map(away => away.filter(leads_home)) {
    page_counts.increment(item.button)
  }

  // A label such as "Back", which opens another page elsewhere, would mislead her. So would one
  // that she can also say or can't see, unless she already has that link on every page. With only a
  // home page, she has never found her way home by a blank one.
  copies = items
    .filter(item => leads_home(item) and not link_labels.has(item.button.label()))
    .group_by(item => item.button)
    .filter((button, _) => {
      is_everywhere = (page_counts.get(button) else 0) == pages.size - 1
      if button.label().is_blank() { return is_everywhere and pages.size > 1 }
      is_everywhere or not phrase_labels.has(button.label())
    })
    .values()

  // She knows best the one that's on the most of those pages, and then the one that she uses most.
  best = copies.min_by(each => {
    button = each[0].button
    (-(page_counts.get(button) else 0), -each.sum(item => item.uses), button.label())
  })

  // Even if it was passed over, she may have the very button that would be added, and know its
  // place.
  own = best else items.filter(item => item.button == added_button)
  if own.is_empty() {
    return Item { button: added_button, uses: 0, place: placing.bottom_left }
  }

  Item { ..placing.combined(own), uses: 0 }
}

fn leads_home(item: Item) -> Bool { item.button.action == :open(home_page) }

fn labels(items: [Item], is_wanted: fn(Item) -> Bool) -> Set<Text> {
  Set.of(items.filter(is_wanted).map(item => item.button.label()))
}
