import ./samples { sketch_board }

const home = "hi:1 b>1:2 c>2:3"
const food = "tea:4 hi:5 tea:2"
const people = "mum:7 b>1:8"

// Page D is out of reach.
fn was() -> Board { sketch_board([home, food, people, "lost:9"]) }

fn passes_as(shape: Shape, sketches: [Str]) -> Bool {
  check_buttons_kept(was(), sketch_board(sketches), shape)
}

// No page of these sketches opens two added pages, so the shape makes no difference.
fn passes(sketches: [Str]) -> Bool {
  expect passes_as(:branch, sketches) == passes_as(:chain, sketches)
  passes_as(:chain, sketches)
}

test "buttons may be merged, repeated and moved along a chain" {
  expect passes([home, food, people, "lost:9"])
  expect passes([home, "tea:6 hi:5 a>0", "mum:7 b>1:8 a>0", "lost:9 a>0"])
  expect passes(["hi:1 on>4", food, people, "lost:9", "hi b>1:2 on>5", "hi c>2:3 a>0"])
}

test "a count that's lost, doubled or given to another button or page is caught" {
  expect not passes([home, "tea:4 hi:5", people, "lost:9"])
  expect not passes([home, food, "mum:7 b>1", "lost:9"])
  expect not passes(["hi:1 on>4", food, people, "lost:9", "hi:1 b>1:2 c>2:3"])
  expect not passes([home, "tea:5 hi:6", people, "lost:9"])
  expect not passes(["hi:6 b>1:2 c>2:3", "tea:6 hi", people, "lost:9"])
  expect not passes([home, "tea:6 hi:5 a>0:1", people, "lost:9"])
}

test "a link that opens another page, or is lost or invented, is caught" {
  expect not passes(["hi:1 b>2:2 c>1:3", food, people, "lost:9"])
  expect not passes([home, people, food, "lost:9"])
  expect not passes([home, food, "mum:7 b>0:8", "lost:9"])
  expect not passes([home, "tea:6 hi:5 c>2", people, "lost:9"])
  expect not passes([home, "tea:6 hi:5 b>1", people, "lost:9"])
  expect not check_buttons_kept(
    sketch_board(["b>1 also>1", "."]),
    sketch_board(["b>1", "."]),
    :chain,
  )
}

test "a phrase that's lost from a page, or put on another, is caught" {
  expect not passes([home, food, people, "."])
  expect not passes([home, food, people, "lost:9 cake"])
  expect not passes([home, "tea:6 hi:5 mum", people, "lost:9"])
}

test "a page that's missing, renamed, stray or in two families is caught" {
  expect not passes([home, food, people])
  expect not passes([home, food, people, "lost:9", "."])
  expect not passes([home, "tea:6 hi:5 on>4", "mum:7 b>1:8 on>4", "lost:9", "."])
  expect not passes([home, "tea:6 hi:5 on>4", "mum:7 b>1:8 on>4", "lost:9", ".", "."])

  var renamed = was()
  renamed.pages[1].name = "Drinks"
  expect not check_buttons_kept(was(), renamed, :chain)
}

test "only with --branch may a page open several added pages" {
  sketches = ["x>4 y>5", food, people, "lost:9", "hi:1 z>6", "b>1:2", "c>2:3"]
  expect passes_as(:branch, sketches) and not passes_as(:chain, sketches)
}

test "with --branch, a button that's lost, or a page that two links open, is caught" {
  expect not passes_as(:branch, ["x>4 y>5", food, people, "lost:9", "hi:1", "b>1:2"])
  expect not passes_as(:branch, ["x>4 y>4", food, people, "lost:9", home])
  expect not passes_as(:branch, ["x>4 y>5", food, people, "lost:9", "z>5", home])
}
