// Compares the refusals of random boards with the model's.
import ./random_boards { Kind, many_pins_case, random_case }
import ./random_refits { refusal_of }
import ./refit { fit_board }

test "a refit is refused only if it has to be, and for the right reason" (seed: u64, kind: Kind) {
  (was, grid) = random_case(seed, kind)
  _ = refusal_of(was, grid, :chain)
}

test "the tangled boards reach every refusal, and often fit with more pins than cells" {
  var refusals = List<Refusal>(), tight_fits = 0
  for seed in 0..1000 {
    (was, grid) = random_case(u64(seed), :tangled)
    if refusal_of(was, grid, :chain) is some(refusal) {
      refusals.push(refusal)
    } else if was.pins.size > grid.size() {
      tight_fits += 1
    }
  }

  expect refusals.count(refusal => refusal is :crowded(_, _)) >= 10
  expect refusals.count(refusal => refusal is :pins_clash) >= 10
  expect refusals.count(refusal => refusal is :too_many_uses(_)) >= 10
  expect tight_fits >= 10
}

test "pins that can be placed one at a time are never refused, however many there are" (seed: u64) {
  (was, grid) = many_pins_case(seed)
  expect fit_board(was, grid, :chain) succeeds
}
