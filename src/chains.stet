// The promise that a refit only spreads each page's buttons over a chain of pages, and its check. A
// chain is the indexes of an old page and then of the pages that were added for it.
import ./board { Action, Board, Button, Page, home_page }
import ./presses { has_button, has_link }
import ./usage { uses_on }

// Each old page has a chain that holds its buttons, and each new page is in exactly one chain.
pub spec fn keeps_buttons(was: Board, now: Board) -> Bool {
  any chains: List<List<Size>> {
    chains.size == was.pages.size
      and is_permutation(chains.flat_map(chain => chain), range_list(0, now.pages.size))
      and every index, chain in chains { continues(was.pages[index], index, now.pages, chain) }
  }
}

// The chain starts at the old page's index, so a link to that page still opens it.
pub spec fn continues(page: Page, index: Int, pages: [Page], chain: [Size]) -> Bool {
  chain.size > 0
    and chain[0] == index
    and (every at in chain { at < pages.size })
    and pages[index].name == page.name
    and (every step in 1..chain.size { has_link(pages[chain[step - 1]], chain[step]) })
    and every button: Button { is_carried_over(button, page, pages, chain) }
}

// No button is lost and no count changes. The only new buttons lead home or along the chain.
pub spec fn is_carried_over(button: Button, page: Page, pages: [Page], chain: [Size]) -> Bool {
  uses_along(pages, chain, button) == uses_on(page, button)
    and if has_button(page, button) {
      is_along(pages, chain, button)
    } else {
      not is_along(pages, chain, button)
        or (button.action is :open(to)
          and (to == home_page or any step in 1..chain.size { chain[step] == to }))
    }
}

pub spec fn is_along(pages: [Page], chain: [Size], button: Button) -> Bool {
  any at in chain { at < pages.size and has_button(pages[at], button) }
}

pub spec fn uses_along(pages: [Page], chain: [Size], button: Button) -> Int {
  chain.sum(at => if at < pages.size { uses_on(pages[at], button) } else { 0 })
}

pub fn check_buttons_kept(was: Board, now: Board) -> Bool {
  claim if result { keeps_buttons(was, now) }

  if now.pages.size < was.pages.size { return false }
  chains = List.filled_by(was.pages.size, index => find_chain(now.pages, index, was.pages.size))
  members = chains.flat_map(chain => chain).sorted()
  if members.size != now.pages.size or not every i, at in members { at == i } { return false }
  prove members == range_list(0, now.pages.size)
  every index, chain in chains { check_chain(was.pages[index], index, now.pages, chain) }
}

// Follows the links to later added pages. What it finds is checked, so it needs no claims.
fn find_chain(pages: [Page], index: Size, first_added: Size) -> List<Size> {
  var chain: List<Size> = [index], last = index
  while link_from(pages[last], max(first_added, last + 1)) is some(next) {
    chain.push(next)
    last = next
  }

  chain
}

// Returns a page that this one links to, and whose index is at least `lowest`.
fn link_from(page: Page, lowest: Int) -> Size? {
  for slot in page.cells {
    if slot is some(cell) and cell.button.action is :open(to) and to >= lowest { return to }
  }

  none
}

fn check_chain(page: Page, index: Size, pages: [Page], chain: [Size]) -> Bool {
  claim if result { continues(page, index, pages, chain) }

  if chain.first() != index or not chain.all(at => at < pages.size) { return false }
  if pages[index].name != page.name { return false }
  is_linked = every step in 1..chain.size {
    pages[chain[step - 1]].cells.any(slot => slot?.button.action == Action.open(chain[step]))
  }

  var before = Map<Button, Int>()
  usage.add_uses(edit before, page)
  after = chain_uses(pages, chain)
  is_linked
    and before.all((button, uses) => after.get(button) == uses)
    and after.all(
      (button, uses) => (uses == 0 and may_be_added(button, chain)) or before.has(button)
    )
}

fn may_be_added(button: Button, chain: [Size]) -> Bool {
  button.action is :open(to) and (to == home_page or chain[1..].has(to))
}

fn chain_uses(pages: [Page], chain: [Size]) -> Map<Button, Int> {
  claim every button: Button { result.has(button) == is_along(pages, chain, button) }
  claim every button: Button {
    (result.get(button) else 0) == uses_along(pages, chain, button)
  }

  var totals = Map<Button, Int>()
  for at in chain { usage.add_uses(edit totals, pages[at]) }

  totals
}
