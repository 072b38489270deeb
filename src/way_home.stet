// Chooses the button that leads home from every page.
import ./board { Button, home_page }
import ./placing { Item }

// It isn't just "Home", which may be a word that she says.
const added_button = Button { words: "Home page", symbol: "🏠", action: :open(home_page) }

// Returns her own home button if she has one, as an unused copy for the pages that lack it. A label
// such as "Back", which does something else on another page, would mislead her, so it's passed
// over.
pub fn home_item(pages: [List<Item>]) -> Item {
  claim result.uses == 0

  items = pages.flat_map(items => items)
  other_labels = Set.of(items.filter(item => not leads_home(item)).map(item => item.button.label()))
  copies = items
    .filter(item => leads_home(item) and not other_labels.has(item.button.label()))
    .group_by(item => item.button)
    .values()

  // She knows best the one that's on the most pages, and then the one that she uses most.
  best = copies.min_by(each => (-each.size, -each.sum(item => item.uses), each[0].button.label()))

  // Even if it was passed over, she may have the very button that would be added, and know its
  // place.
  own = best else items.filter(item => item.button == added_button)
  if own.is_empty() {
    return Item { button: added_button, uses: 0, place: placing.bottom_left }
  }

  Item { ..placing.combined(own), uses: 0 }
}

fn leads_home(item: Item) -> Bool { item.button.action == :open(home_page) }
