// Spreads a page's loose buttons over a chain of added pages, with the most used first. A page that
// fits is a chain of one.
import ./added_pages { AddedPages }
import ./board { Page }
import ./contents { Contents }
import ./frame { Frame }
import ./placing { Item }

// Returns the page and then its added pages. Each one links to the next from its last free cell.
pub fn build(contents: Contents, frame: Frame, edit added_pages: AddedPages) -> List<Page> {
  var pages = List<Page>(), waiting = contents.loose[..]
  var page = frame.start_page(contents.name, contents.anchors)
  loop {
    var free = page.free_positions()
    if waiting.size <= free.size {
      fill(edit page, free, waiting)
      pages.push(page)
      return pages
    }

    next = added_pages.add(contents.name, hint: "")
    page.cells[free.pop() else panic("a crowded page is refused")] = next.link
    fill(edit page, free, waiting[..free.size])
    pages.push(page)
    waiting = waiting[free.size..]
    page = frame.start_page(next.name, contents.added_anchors)
  }
}

fn fill(edit page: Page, free: [Size], items: [Item]) {
  for i, position in placing.nearest_positions(items.map(item => item.aim()), page.grid, free) {
    page.cells[position] = items[i].cell()
  }
}
