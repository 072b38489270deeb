// The promise that a refit only spreads each page's buttons over a family of pages, and its check.
// A family is the indexes of an old page and then of the pages that were added for it.
import ./board { Action, Board, Button, Page, has_button, has_link, home_page }
import ./usage { uses_on }

// In a chain, each added page is opened from the page before it. With `--branch`, a page may open
// several.
pub type Shape = chain | branch

// Each old page has a family that holds its buttons, and each new page is in exactly one family.
pub spec fn keeps_buttons(was: Board, now: Board, shape: Shape) -> Bool {
  any families: List<List<Size>> {
    families.size == was.pages.size
      and is_permutation(families.flat_map(family => family), range_list(0, now.pages.size))
      and every index, family in families {
        continues(was.pages[index], index, now.pages, family, shape)
      }
  }
}

// The family starts at the old page's index, so a link to that page still opens it.
pub spec fn continues(page: Page, index: Int, pages: [Page], family: [Size], shape: Shape) -> Bool {
  family.size > 0
    and family[0] == index
    and (every at in family { at < pages.size })
    and pages[index].name == page.name
    and (every step in 1..family.size {
      if shape == :chain {
        has_link(pages[family[step - 1]], family[step])
      } else {
        any earlier in 0..step { has_link(pages[family[earlier]], family[step]) }
      }
    })
    and every button: Button { is_carried_over(button, page, pages, family) }
}

// No button is lost and no count changes. The only new buttons lead home or to added pages.
pub spec fn is_carried_over(button: Button, page: Page, pages: [Page], family: [Size]) -> Bool {
  uses_along(pages, family, button) == uses_on(page, button)
    and if has_button(page, button) {
      is_along(pages, family, button)
    } else {
      not is_along(pages, family, button)
        or (button.action is :open(to)
          and (to == home_page or any step in 1..family.size { family[step] == to }))
    }
}

pub spec fn is_along(pages: [Page], family: [Size], button: Button) -> Bool {
  any at in family { at < pages.size and has_button(pages[at], button) }
}

pub spec fn uses_along(pages: [Page], family: [Size], button: Button) -> Int {
  family.sum(at => if at < pages.size { uses_on(pages[at], button) } else { 0 })
}

pub fn check_buttons_kept(was: Board, now: Board, shape: Shape) -> Bool {
  claim if result { keeps_buttons(was, now, shape) }

  if now.pages.size < was.pages.size { return false }
  families = List.filled_by(was.pages.size, index => find_family(now.pages, index, was.pages.size))
  members = families.flat_map(family => family).sorted()
  if members.size != now.pages.size or not every i, at in members { at == i } { return false }
  prove members == range_list(0, now.pages.size)
  every index, family in families {
    check_family(was.pages[index], index, now.pages, family, shape)
  }
}

// Follows the links to later added pages. What it finds is checked, so it needs no claims.
fn find_family(pages: [Page], index: Size, first_added: Size) -> List<Size> {
  var family: List<Size> = [index], next = 0
  while next < family.size {
    at = family[next]
    next += 1
    for slot in pages[at].cells {
      if slot is some(cell) and cell.button.action is :open(to) and to >= max(first_added, at + 1) {
        family.push(to)
      }
    }
  }

  family
}

fn check_family(page: Page, index: Size, pages: [Page], family: [Size], shape: Shape) -> Bool {
  claim if result { continues(page, index, pages, family, shape) }

  if family.first() != index or not family.all(at => at < pages.size) { return false }
  if pages[index].name != page.name { return false }
  is_linked = every step in 1..family.size {
    first = if shape == :chain { step - 1 } else { 0 }
    any earlier in first..step {
      pages[family[earlier]].cells.any(slot => slot?.button.action == Action.open(family[step]))
    }
  }

  var before = Map<Button, Int>()
  usage.add_uses(edit before, page)
  after = family_uses(pages, family)
  is_linked
    and before.all((button, uses) => after.get(button) == uses)
    and after.all(
      (button, uses) => (uses == 0 and may_be_added(button, family)) or before.has(button)
    )
}

fn may_be_added(button: Button, family: [Size]) -> Bool {
  button.action is :open(to) and (to == home_page or family[1..].has(to))
}

fn family_uses(pages: [Page], family: [Size]) -> Map<Button, Int> {
  claim every button: Button { result.has(button) == is_along(pages, family, button) }
  claim every button: Button {
    (result.get(button) else 0) == uses_along(pages, family, button)
  }

  var totals = Map<Button, Int>()
  for at in family { usage.add_uses(edit totals, pages[at]) }

  totals
}
