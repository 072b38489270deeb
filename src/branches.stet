// Spreads the loose buttons of a page that overflows over added pages that branch. Throughout,
// `loose` has those buttons in reading order.
import ./added_pages { AddedPages }
import ./board { Grid, Page }
import ./contents { Contents }
import ./frame { Frame }
import ./levels { Room }
import ./placing { Aim }
import ./short_labels
import ./weights { Weighed }

// What a cell holds. If nothing is behind it, it's the button at the index `lead`. Otherwise it's a
// link to an added page that has those entries, and `lead` is the highest ranked button under it.
data Entry { lead: Size, weight: Size, behind: List<Entry> = [] }

// Returns the page and then its added pages, level by level. `weighed` has all of the old page's
// buttons, in reading order.
pub fn build(
  contents: Contents,
  weighed: [Weighed],
  frame: Frame,
  edit added_pages: AddedPages,
) -> List<Page> {
  anchors = Set.of(contents.anchors.map(item => item.button))
  loose = weighed.filter(each => not anchors.has(each.item.button))
  first = frame.start_page(contents.name, contents.anchors)
  added = frame.start_page("", contents.added_anchors)
  room = Room { first: first.free_positions().size, added: added.free_positions().size }
  var pages = List<Page>(), waiting = Deque<(Page, List<Entry>)>()
  waiting.push_back((first, arrange(loose, room)))
  while waiting.pop_front() is some((started, entries)) {
    var page = started
    for i, position in positions(entries, loose, page.grid, page.free_positions()) {
      lead = loose[entries[i].lead].item
      if entries[i].behind.is_empty() {
        page.cells[position] = lead.cell()
        continue
      }

      next = added_pages.add(contents.name, hint: ": {short_labels.of(lead.button)}")
      page.cells[position] = next.link
      waiting.push_back((Page { ..added, name: next.name }, entries[i].behind))
    }

    pages.push(page)
  }

  pages
}

// Returns the entries of the old page. On every page they're in the order of their old places, so
// the links on a level come in the order that their pages were filled.
fn arrange(loose: [Weighed], room: Room) -> List<Entry> {
  ranked = List
    .filled_by(loose.size, lead => Entry { lead, weight: loose[lead].weight })
    .sorted_by(entry => -entry.weight)
  chosen = levels.choose(ranked.map(entry => entry.weight), room)
  deepest = chosen.last() else return []
  var entries = List<Entry>()
  for level in reverse 0..=deepest {
    entries = entries.chunks(room.added).map(page => link_to(page, loose))
    for rank, entry in ranked {
      if chosen[rank] == level { entries.push(entry) }
    }

    entries.sort_by(entry => (loose[entry.lead].item.place.y, loose[entry.lead].item.place.x))
  }

  entries
}

fn link_to(page: [Entry], loose: [Weighed]) -> Entry {
  best =
    page.min_by(entry => (-loose[entry.lead].weight, entry.lead)) else panic("a page isn't empty")
  Entry { lead: best.lead, weight: page.sum(entry => entry.weight), behind: page }
}

// Gives each entry one of the free positions, near its lead's old place.
fn positions(entries: [Entry], loose: [Weighed], grid: Grid, free: [Size]) -> List<Size> {
  ranked = entries
    .map(entry => (entry.lead, Aim { place: loose[entry.lead].item.place, priority: entry.weight }))
    .sorted_by(((lead, aim)) => (-aim.priority, lead))
  nearest = placing.nearest_positions(ranked.map(((_, aim)) => aim), grid, free)
  by_lead = Map.of_pairs(List.filled_by(ranked.size, rank => (ranked[rank].0, nearest[rank])))
  entries.map(entry => by_lead[entry.lead])
}
