// Counts the presses that it takes to say each phrase, starting from home.
import ./board { Board, Button, Page, has_button, has_link, home_page }

// She can get from home to this page by pressing exactly that many links.
pub spec fn can_reach(board: Board, page: Int, presses: Int) -> Bool {
  decreases presses

  if presses <= 0 { return presses == 0 and page == home_page }
  any from in 0..board.pages.size {
    can_reach(board, from, presses - 1) and has_link(board.pages[from], page)
  }
}

// She can say this phrase in exactly that many presses, of which the last is the phrase's own.
pub spec fn can_say(board: Board, phrase: Button, presses: Int) -> Bool {
  phrase.action is :say and any page in 0..board.pages.size {
    can_reach(board, page, presses - 1) and has_button(board.pages[page], phrase)
  }
}

// She can say this phrase in that many presses and no fewer, or if it's none, she can't say it.
pub spec fn is_fewest(board: Board, phrase: Button, fewest: Int?) -> Bool {
  if fewest is some(count) {
    can_say(board, phrase, count) and every presses: Int {
      if can_say(board, phrase, presses) { count <= presses }
    }
  } else {
    every presses: Int { not can_say(board, phrase, presses) }
  }
}

// A cell of one of the board's pages.
pub data Spot { page: Size, position: Size }

// A phrase's nearest copy, which is the last press of its route, and the presses in that route.
pub data Nearest { spot: Spot, presses: Int }

// Returns each phrase that she can reach, with the fewest presses that say it.
pub fn phrases_in_reach(board: Board) -> Map<Button, Nearest> {
  claim every phrase: Button {
    if result.get(phrase) is some(nearest) { can_say(board, phrase, nearest.presses) }
  }

  claim every phrase: Button, presses: Int {
    if can_say(board, phrase, presses) {
      result.get(phrase) is some(nearest) and nearest.presses <= presses
    }
  }

  nearest_copies(board, walk(board))
}

// Of equally near copies, it takes the one whose route comes first in reading order.
pub fn nearest_copies(board: Board, walk: Walk) -> Map<Button, Nearest> {
  proved require walk.depths.size == board.pages.size
  claim every phrase, nearest in result { is_copy_of(phrase, nearest, board, walk.depths) }
  claim every phrase: Button, page: Size {
    if page < board.pages.size {
      is_as_near(result, phrase, board.pages[page], walk.depths[page])
    }
  }

  var turns = List<Size>.filled(board.pages.size, 0)
  for turn, page in walk.order { turns[page] = turn }

  // On a large board, it's slower to take the pages in the walk's order than as they lie in memory.
  var found = Map<Button, Nearest>()
  for page in 0..board.pages.size {
    invariant every phrase, nearest in found { is_copy_of(phrase, nearest, board, walk.depths) }

    if walk.depths[page] is some(depth) {
      record_phrases(edit found, board, page, depth + 1, turns)
    }
  }

  found
}

// Records where each phrase first is on the page, unless a nearer copy has been found. `turns` has
// each page's index in the walk's order, which breaks a tie.
fn record_phrases(
  edit found: Map<Button, Nearest>,
  board: Board,
  page: Size,
  presses: Int,
  turns: [Size],
) {
  require page < board.pages.size
  claim every phrase, earlier in old found {
    found.get(phrase) is some(nearest) and nearest.presses <= earlier.presses
  }

  claim every phrase, nearest in found {
    (old found).get(phrase) == nearest
      or (nearest.spot.page == page
        and nearest.presses == presses
        and is_phrase_at(board, nearest.spot, phrase))
  }

  claim every phrase: Button {
    if phrase.action is :say and has_button(board.pages[page], phrase) {
      found.get(phrase) is some(nearest) and nearest.presses <= presses
    }
  }

  for position, slot in board.pages[page].cells {
    if slot is some(cell) and cell.button.action is :say {
      here = Nearest { spot: Spot { page, position }, presses }
      edit nearest = found.get_or_insert(cell.button, here)
      if (presses, turns[page]) < (nearest.presses, turns[nearest.spot.page]) { nearest = here }
    }
  }
}

// The route to each page. Of equally short ones, it's the one whose first differing press comes
// first in reading order.
pub data Walk {
  depths: List<Int?>,    // The fewest presses that open each page, or none if nothing leads there.
  ways_in: List<Spot?>,  // The last press of each page's route, if it has one.
  order: List<Size>,     // The pages that she can reach, by their routes: shorter, then earlier.
}

pub fn walk(board: Board) -> Walk {
  claim result.depths.size == board.pages.size
  claim are_attained(board, result.depths)
  claim every page: Size, presses: Int {
    if page < board.pages.size and can_reach(board, page, presses) {
      is_within(result.depths, page, presses)
    }
  }

  claim are_ways_in(board, result.depths, result.ways_in)
  claim is_by_depth(result.order, result.depths)

  var depths = List<Int?>.filled(board.pages.size, none), queue = List<Size>(), next = 0
  var ways_in = List<Spot?>.filled(board.pages.size, none)
  depths[home_page] = 0
  queue.push(home_page)
  while next < queue.size {
    // A page that isn't waiting has no shortcut, so when the queue runs out no page has one.
    invariant every page in 0..depths.size {
      queue[next..].has(page) or is_followed(board, depths, page)
    }

    // Pages are queued nearest first, so the first link that's found to a page is its way in.
    invariant is_by_depth(queue, depths)
    invariant if next < queue.size { are_at_most(depths, depth_of(depths, queue[next]) + 1) }

    page = queue[next]
    next += 1
    depth = depths[page] else panic("a page has a depth before it's queued")
    follow_links(board.pages[page], page, depth + 1, edit depths, edit ways_in, edit queue)
  }

  prove every page: Size, presses: Int {
    if page < board.pages.size and can_reach(board, page, presses) {
      is_within(depths, page, presses)
    }
  } by {
    no_route_is_shorter(board, depths, page, presses)
  }

  Walk { depths, ways_in, order: queue }
}

// Gives this depth to each page that `page` links to and that has none as small, and queues it.
fn follow_links(
  page: Page,
  index: Size,
  depth: Int,
  edit depths: List<Int?>,
  edit ways_in: List<Spot?>,
  edit queue: List<Size>,
) {
  proved require are_at_most(depths, depth) and is_by_depth(queue, depths)
  claim are_at_most(depths, depth) and is_by_depth(queue, depths)
  claim ways_in.size == old ways_in.size
  claim every to in 0..depths.size {
    if to < ways_in.size {
      (depths[to] == (old depths)[to] and ways_in[to] == (old ways_in)[to])
        or ((old depths)[to] is none
          and depths[to] == depth
          and ways_in[to] is some(spot)
          and spot.page == index
          and opens(page, spot.position, to))
    }
  }

  claim depths.size == old depths.size and (old queue).is_prefix_of(queue)
  claim every to in 0..depths.size {
    if has_link(page, to) { is_within(depths, to, depth) }
  }

  claim every to in 0..depths.size {
    depths[to] == (old depths)[to]
      or (has_link(page, to)
        and depths[to] == depth
        and not is_within(old depths, to, depth)
        and queue[old queue.size..].has(to))
  }

  for position, slot in page.cells {
    if slot is some(cell) and cell.button.action is :open(target) {
      if depths[target] is some(known) and known <= depth { continue }
      depths[target] = depth
      ways_in[target] = Spot { page: index, position }
      queue.push(target)
    }
  }
}

// ## Why the routes are right

// The phrase is at that spot, and takes one press more than the spot's page does.
spec fn is_copy_of(phrase: Button, nearest: Nearest, board: Board, depths: [Int?]) -> Bool {
  is_phrase_at(board, nearest.spot, phrase)
    and nearest.spot.page < depths.size
    and depths[nearest.spot.page] is some(depth)
    and nearest.presses == depth + 1
}

// If she can say the phrase on this page, which has that depth, the copy that's found is as near.
spec fn is_as_near(found: Map<Button, Nearest>, phrase: Button, page: Page, depth: Int?) -> Bool {
  if depth is some(links) and phrase.action is :say and has_button(page, phrase) {
    found.get(phrase) is some(nearest) and nearest.presses <= links + 1
  } else {
    true
  }
}

pub spec fn is_phrase_at(board: Board, spot: Spot, phrase: Button) -> Bool {
  phrase.action is :say and button_in(board, spot) == phrase
}

pub spec fn button_in(board: Board, spot: Spot) -> Button? {
  (try (try board.pages.get(spot.page)).cells.get(spot.position))?.button
}

pub spec fn opens(page: Page, position: Int, target: Int) -> Bool {
  0 <= position < page.cells.size
    and page.cells[position] is some(cell)
    and cell.button.action is :open(to)
    and to == target
}

// Each page that she can reach, apart from home, is opened from one that's a press nearer.
pub spec fn are_ways_in(board: Board, depths: [Int?], ways_in: [Spot?]) -> Bool {
  ways_in.size == board.pages.size
    and depths.size == ways_in.size
    and every page in 0..depths.size {
      if ways_in[page] is some(spot) {
        spot.page < board.pages.size
          and opens(board.pages[spot.page], spot.position, page)
          and depths[spot.page] is some(depth)
          and depths[page] == depth + 1
      } else {
        depths[page] is none or (page == home_page and depths[page] == 0)
      }
    }
}

pub spec fn depth_of(depths: [Int?], page: Int) -> Int {
  if 0 <= page < depths.size and depths[page] is some(depth) { depth } else { -1 }
}

// The order has just the pages that have depths, with the nearest first.
spec fn is_by_depth(order: [Size], depths: [Int?]) -> Bool {
  (every page in order { page < depths.size and depths[page] is not none })
    and (every page in 0..depths.size { depths[page] is none or order.has(page) })
    and every j in 0..order.size {
      every i in 0..j { depth_of(depths, order[i]) <= depth_of(depths, order[j]) }
    }
}

spec fn are_at_most(depths: [Int?], most: Int) -> Bool {
  every page in 0..depths.size { depths[page] is none or depth_of(depths, page) <= most }
}

// ## Why the depths are right

spec fn is_within(depths: [Int?], page: Int, presses: Int) -> Bool {
  0 <= page < depths.size and depths[page] is some(depth) and depth <= presses
}

// Each depth is the length of a real route.
spec fn are_attained(board: Board, depths: [Int?]) -> Bool {
  every page in 0..depths.size {
    if depths[page] is some(depth) { depth >= 0 and can_reach(board, page, depth) }
  }
}

// No link on this page is a shortcut.
spec fn is_followed(board: Board, depths: [Int?], page: Int) -> Bool {
  if 0 <= page < board.pages.size and page < depths.size and depths[page] is some(depth) {
    every to in 0..depths.size {
      if has_link(board.pages[page], to) { is_within(depths, to, depth + 1) }
    }
  } else {
    true
  }
}

proof fn no_route_is_shorter(board: Board, depths: [Int?], page: Int, presses: Int) {
  require depths.size == board.pages.size and 0 <= page
  require is_within(depths, home_page, 0)
  require every from in 0..depths.size { is_followed(board, depths, from) }
  claim if page < board.pages.size and can_reach(board, page, presses) {
    is_within(depths, page, presses)
  }

  decreases presses

  if presses > 0 {
    prove every from in 0..depths.size {
      if can_reach(board, from, presses - 1) { is_within(depths, from, presses - 1) }
    } by {
      no_route_is_shorter(board, depths, from, presses - 1)
    }
  }
}
