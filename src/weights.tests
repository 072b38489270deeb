import ./model
import ./random_boards { Kind, random_case }
import ./samples { sketch_board }

// Returns the weights on each page.
fn weighed(sketches: [Str], pins: Str = "") -> List<Text> {
  sample = sketch_board(sketches, pins)
  behind = uses_behind(sample)
  List.filled_by(sample.pages.size, index => {
    weighed_items(sample.pages[index], behind[index])
      .map(each => "{each.item.button.words}:{each.weight}")
      .join(" ")
  })
}

test "a link weighs the phrases on all the pages behind it, pinned or not, but not their links" {
  expect weighed(["yes:1 b>1", "yes:2 tea:4 c>2:90 a>0:50", "tea:8 tea:16"], pins: "yes")
    == ["yes:1 b:30", "yes:2 tea:4 c:90 a:50", "tea:24"]
}

test "a link weighs its own uses if they're more, with those of all its copies" {
  expect weighed(["b>1:3 b>1:4 c>2:3 c>2:4", "tea:6", "tea:8"])[0] == "b:7 c:8"
}

test "a page counts only for the links on its own route" {
  expect weighed(["x>1 y>1", "tea:5"])[0] == "x:5 y:0"
  expect weighed(["b>1 c>2", "c>2", "tea:5"])[..2] == ["b:0 c:5", "c:0"]
  expect weighed(["c>2 b>1", "d>3 .", ". d>3", "tea:5"])[..3] == ["c:5 b:0", "d:0", "d:5"]
}

test "a link on a page that's out of reach weighs its own uses" {
  expect weighed(["hi", "c>2:1", "tea:5"])[1] == "c:1"
}

test "each button's weight is the model's" (seed: u64, kind: Kind) {
  (sample, _) = random_case(seed, kind)
  for index, behind in uses_behind(sample) {
    page = sample.pages[index]
    expect weighed_items(page, behind).map(each => (each.item.button, Int(each.weight)))
      == model.buttons_of(page).map(button => (button, model.weight_of(sample, index, button)))
  }
}
