import random
import ./model

test "buttons that fit all stay on their page" {
  expect choose([9, 0, 0], Room { first: 3, added: 2 }) == [0, 0, 0]
  expect choose([], Room { first: 1, added: 2 }) == []
}

test "a heavy button stays, and buttons that weigh the same share the depth" {
  room = Room { first: 2, added: 2 }
  expect choose([9, 1, 1, 1], room) == [0, 1, 2, 2]
  expect choose([2, 2, 2, 2], room) == [1, 1, 1, 1]
}

test "of equal totals, the one with fewer levels in all wins" {
  room = Room { first: 2, added: 2 }
  expect choose([2, 1, 1, 1], room) == [1, 1, 1, 1]
  expect choose([5, 0, 0, 0, 0], room) == [0, 2, 2, 2, 2]
}

test "a page with one free cell has only a link" {
  expect choose([9, 1], Room { first: 1, added: 2 }) == [1, 1]
}

// The weights are close together or far apart, and many are equal or 0.
fn random_page(seed: u64, most_buttons: Size) -> (List<Size>, Room) {
  var rng = random.new(seed)
  spread = rng.below(30)
  weights = List.filled_by(1 + rng.below(most_buttons), _ => {
    Size(rng.below(4) << rng.below(spread + 1))
  })

  room = Room { first: 1 + rng.below(most_buttons / 2), added: 2 + rng.below(most_buttons / 2) }
  (weights.sorted().reversed(), room)
}

fn totals(weights: [Size], levels: [Size]) -> (Int, Int) {
  (List.filled_by(weights.size, i => weights[i] * levels[i]).sum(), levels.sum())
}

// Returns true if pages that are filled from the deepest level up leave few enough for the first.
fn can_build(levels: [Size], room: Room) -> Bool {
  var links = 0
  for level in reverse 1..levels.size + 1 {
    links = (levels.count(each => each == level) + links).ceil_div(room.added)
  }

  levels.all(level => level <= levels.size)
    and levels.count(each => each == 0) + links <= room.first
}

test "no other levels for a few buttons, in any order, have smaller totals" (seed: u64) {
  (weights, room) = random_page(seed, 5)
  chosen = choose(weights, room)
  choices = weights.size + 1
  for number in 0..choices.pow(weights.size) {
    other = List.filled_by(weights.size, i => Size(number / choices.pow(i) % choices))
    if can_build(other, room) { expect totals(weights, chosen) <= totals(weights, other) }
  }
}

test "the levels of many buttons fit, follow their rank, and have the model's totals" (seed: u64) {
  (weights, room) = random_page(seed, each(8, 100))
  chosen = choose(weights, room)
  expect can_build(chosen, room) and chosen.is_sorted()
  expect totals(weights, chosen)
    == model.least_totals(weights.map(weight => Int(weight)), room.first, room.added)
}
