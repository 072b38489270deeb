// Spreads the buttons of a page that overflows over added pages that branch. Throughout, `items`
// has those buttons in reading order, with their weights in place of their uses.
import ./board { Grid }
import ./levels { Room }
import ./placing { Item }

// What a cell holds. If nothing is behind it, it's the item at the index `lead`. Otherwise it's a
// link to an added page that has those entries, and `lead` is the highest ranked item under it.
pub data Entry { lead: Size, weight: Size, behind: List<Entry> = [] }

// Returns the entries of the old page. On every page they're in the order of their old places, so
// the links on a level come in the order that their pages were filled.
pub fn arrange(items: [Item], room: Room) -> List<Entry> {
  ranked = List
    .filled_by(items.size, lead => Entry { lead, weight: items[lead].uses })
    .sorted_by(entry => -entry.weight)
  chosen = levels.choose(ranked.map(entry => entry.weight), room)
  deepest = chosen.last() else return []
  var entries = List<Entry>()
  for level in reverse 0..=deepest {
    entries = entries.chunks(room.added).map(page => link_to(page, items))
    for rank, entry in ranked {
      if chosen[rank] == level { entries.push(entry) }
    }

    entries.sort_by(entry => (items[entry.lead].place.y, items[entry.lead].place.x))
  }

  entries
}

fn link_to(page: [Entry], items: [Item]) -> Entry {
  best =
    page.min_by(entry => (-items[entry.lead].uses, entry.lead)) else panic("a page isn't empty")
  Entry { lead: best.lead, weight: page.sum(entry => entry.weight), behind: page }
}

// Gives each entry one of the free positions, near its lead's old place.
pub fn positions(entries: [Entry], items: [Item], grid: Grid, free: [Size]) -> List<Size> {
  ranked = entries
    .map(entry => (entry.lead, Item { ..items[entry.lead], uses: entry.weight }))
    .sorted_by(((lead, item)) => (-item.uses, lead))
  nearest = placing.nearest_positions(ranked.map(((_, item)) => item), grid, free)
  by_lead = Map.of_pairs(List.filled_by(ranked.size, rank => (ranked[rank].0, nearest[rank])))
  entries.map(entry => by_lead[entry.lead])
}
