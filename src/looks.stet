// Pinned links that look alike, such as a "Back" on each page, are one button to her, wherever they
// lead. So they're one pin, unless some page has two of them.
import ./board { Board, Button, Page, has_button, home_page }

// All that she can see of a button.
pub data Look { words: Text, symbol: Text }

pub fn look_of(button: Button) -> Look { Look { words: button.words, symbol: button.symbol } }

pub spec fn is_pinned_link(board: Board, button: Button) -> Bool {
  board.pins.has(button) and button.action is :open(_)
}

pub spec fn are_alike(board: Board, one: Button, other: Button) -> Bool {
  is_pinned_link(board, one)
    and is_pinned_link(board, other)
    and one.words == other.words
    and one.symbol == other.symbol
}

// Some page has two pinned links with this look, which open different pages.
pub spec fn is_doubled(board: Board, look: Look) -> Bool {
  any page in board.pages { has_two(board, page, look) }
}

spec fn has_two(board: Board, page: Page, look: Look) -> Bool {
  any one: Button, other: Button {
    has_button(page, one)
      and has_button(page, other)
      and are_alike(board, one, other)
      and one.action != other.action
      and look_of(one) == look
  }
}

// The two must have one position, if `home` is the home button.
pub spec fn are_one_pin(board: Board, home: Button, one: Button, other: Button) -> Bool {
  one == other
    or (are_alike(board, one, other)
      and not is_doubled(board, look_of(one))
      and not (look_of(one) == look_of(home) and will_meet_its_like(board, home)))
}

// The home button goes on every page but home, so a page that has a link like it will have two.
spec fn will_meet_its_like(board: Board, home: Button) -> Bool {
  any index, page in board.pages {
    index != home_page and any link: Button {
      has_button(page, link) and are_alike(board, link, home) and link != home
    }
  }
}

// For each pin that's made of links, one of them stands in for all while positions are chosen.
pub data StandIns { links: Set<Button>, by_look: Map<Look, Button> }

pub fn StandIns.of(self, button: Button) -> Button {
  if @links.has(button) { @by_look.get(look_of(button)) else button } else { button }
}

pub spec fn are_stand_ins(stand_ins: StandIns, board: Board, home: Button) -> Bool {
  (every button: Button { are_one_pin(board, home, button, stand_ins.of(button)) })
    and every one: Button, other: Button {
      if are_one_pin(board, home, one, other) { stand_ins.of(one) == stand_ins.of(other) }
    }
}

pub fn stand_ins(board: Board, home: Button) -> StandIns {
  claim are_stand_ins(result, board, home)

  links = pinned_links(board)
  var separate = doubled_looks(board)
  if meets_its_like(board, home, links) { separate.add(look_of(home)) }

  var by_look = Map<Look, Button>()
  for link in links {
    invariant every look, chosen in by_look {
      links.has(chosen) and look_of(chosen) == look and not separate.has(look)
    }

    invariant every done in links {
      _rest.has(done) or separate.has(look_of(done)) or by_look.has(look_of(done))
    }

    if not separate.has(look_of(link)) { by_look[look_of(link)] = link }
  }

  StandIns { links, by_look }
}

fn meets_its_like(board: Board, home: Button, links: Set<Button>) -> Bool {
  proved require every button: Button { links.has(button) == is_pinned_link(board, button) }
  claim result == will_meet_its_like(board, home)

  links.has(home) and any index, page in board.pages {
    index != home_page
      and links_on(page, links).any(link => link != home and look_of(link) == look_of(home))
  }
}

fn pinned_links(board: Board) -> Set<Button> {
  claim every button: Button { result.has(button) == is_pinned_link(board, button) }

  Set.of(board.pins.filter(pin => pin.action is :open(_)))
}

pub fn doubled_looks(board: Board) -> Set<Look> {
  claim every look: Look { result.has(look) == is_doubled(board, look) }

  links = pinned_links(board)
  var doubled = Set<Look>()
  for done, page in board.pages {
    invariant every look: Look {
      doubled.has(look) == any each in board.pages[..done] { has_two(board, each, look) }
    }

    doubled.add_all(doubled_among(links_on(page, links)))
  }

  doubled
}

fn links_on(page: Page, links: Set<Button>) -> List<Button> {
  claim every button: Button {
    result.has(button) == (has_button(page, button) and links.has(button))
  }

  page.cells.filter_map(slot => slot?.button).filter(button => links.has(button))
}

fn doubled_among(buttons: [Button]) -> Set<Look> {
  claim every look: Look { result.has(look) == is_doubled_among(buttons, look) }

  var firsts = Map<Look, Button>(), doubled = Set<Look>()
  for done, button in buttons {
    invariant every look, first in firsts { buttons[..done].has(first) and look_of(first) == look }
    invariant every seen in buttons[..done] {
      firsts.get(look_of(seen)) is some(first) and (first == seen or doubled.has(look_of(seen)))
    }

    invariant every look in doubled { is_doubled_among(buttons, look) }

    look = look_of(button)
    if firsts.get_or_insert(look, button) != button { doubled.add(look) }
  }

  doubled
}

spec fn is_doubled_among(buttons: [Button], look: Look) -> Bool {
  any one in buttons {
    any other in buttons {
      one != other and look_of(one) == look and look_of(other) == look
    }
  }
}
