// Checks the home button and the pins of refits, on random boards.
import ./board { home_page }
import ./model { buttons_of, pin_of, positions_of }
import ./random_boards { Kind, blank_case, homeward_case, random_case }
import ./random_refits { random_refit, refusal_of }
import ./refit { fit_board }

// ## The home button

test "her home button has one position, and is on every page but home" (seed: u64, kind: Kind) {
  (was, now) = random_refit(seed, kind, :chain) else return
  home = model.home_button(was)
  expect Set.of(now.pages.flat_map(page => positions_of(page, home))).size <= 1
  expect now.pages[1..].all(page => positions_of(page, home).size == 1)
}

test "if she can go home by a button that's on every page, no page is given another" (
  seed: u64,
  kind: Kind,
) {
  (was, grid) = homeward_case(seed, kind)
  if refusal_of(was, grid, :chain) is not none { return }
  now = fit_board(was, grid, :chain)
  can_leave_home =
    buttons_of(was.pages[home_page]).any(button => button.action is :open(to) and to != home_page)
  for index, page in was.pages {
    ways_home = buttons_of(now.pages[index]).filter(button => button.action == :open(home_page))
    expect ways_home.all(button => {
      buttons_of(page).has(button) or (not can_leave_home and button == model.added_home_button)
    })
  }

  expect model.uncovers_home_button(was, now) or fit_board(now, grid, :chain) == now
}

test "every page has the added home button, or one that she could already go home by" (
  seed: u64,
  kind: Kind,
) {
  (was, grid) = random_case(seed, kind)
  now = fit_board(was, grid, each(:chain, :branch)) catch _ { return }
  expect now.pages.size == 1 or buttons_of(now.pages[1]).any(button => {
    (button == model.added_home_button or model.can_go_home_by(was, button))
      and now.pages[1..].all(page => buttons_of(page).has(button))
  })
}

test "every page has a way home that she can see, unless hers is blank on every page" (
  seed: u64,
  kind: Kind,
) {
  (was, grid) = blank_case(seed, kind)
  if refusal_of(was, grid, :chain) is not none { return }
  for page in fit_board(was, grid, :chain).pages[1..] {
    expect buttons_of(page).any(button => {
      is_known = model.can_go_home_by(was, button)
        and was.pages[1..].all(old_page => buttons_of(old_page).has(button))
      button.action == :open(home_page) and (model.shows_something(button) or is_known)
    })
  }
}

test "a second refit to the same grid changes nothing, unless it chooses a passed-over link" (
  seed: u64,
  kind: Kind,
) {
  (was, now) = random_refit(seed, kind, each(:chain, :branch)) else return
  if model.uncovers_home_button(was, now) { return }
  expect fit_board(now, now.pages[0].grid, each(:chain, :branch)) == now
}

// ## Pinned links that look alike

test "pinned links that look alike are in one place on every page, unless a page has two" (
  seed: u64,
) {
  (was, now) = random_refit(seed, :linked, :chain) else return
  links = Set.of(was.pins.filter(pin => pin.action is :open(_))).keys()
  for _, alike in links.group_by(link => (link.words, link.symbol)) {
    places = now.pages.map(page => alike.flat_map(link => positions_of(page, link)))
    expect places.any(each => each.size > 1) or Set.of(places.flat_map(each => each)).size <= 1
  }
}

test "the linked boards often join pins, keep them separate, and clash" {
  var joined = 0, separate = 0, clashes = 0
  for seed in 0..1000 {
    (was, grid) = random_case(u64(seed), :linked)
    links = Set.of(was.pins.filter(pin => pin.action is :open(_))).keys()
    pins = Set.of(links.map(link => pin_of(was, link)))
    joined += Int(pins.size < links.size)
    separate += Int(pins.size > Set.of(links.map(link => (link.words, link.symbol))).size)
    clashes += Int(refusal_of(was, grid, :chain) == :pins_clash)
  }

  expect joined >= 100 and separate >= 50 and clashes >= 10
}
