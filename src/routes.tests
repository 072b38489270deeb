import ./model
import ./random_boards { Kind, random_case }
import ./samples { phrase, sketch_board }

// Returns the route's presses, each as its row and its column.
fn route_of(words: Str, sketches: [Str]) -> Text? {
  routes = phrase_routes(sketch_board(sketches))
  (try routes.get(phrase(words))).map(press => "{press.row},{press.column}").join(" ")
}

test "a route has the fewest presses, by the rows and columns of each page's own grid" {
  sketches = ["b>1 . . / . hi c>2", "hi / c>2 / tea", "a>0 bye / . c>2", "lost"]
  expect route_of("hi", sketches) == "2,2"
  expect route_of("tea", sketches) == "1,1 3,1"
  expect route_of("bye", sketches) == "2,3 1,2"
  expect route_of("lost", sketches) is none
}

test "of equally short routes, the first press that differs decides" {
  expect route_of("tea", [". tea / tea ."]) == "1,2"
  expect route_of("tea", ["c>2 b>1", "tea .", ". tea"]) == "1,1 1,2"
  expect route_of("tea", ["c>2 b>1", "d>3 .", ". d>3", "tea"]) == "1,1 1,2 1,1"
  expect route_of("tea", [". x>1 / y>1 x>1", "tea"]) == "1,2 1,1"
}

test "each phrase's route is the model's" (seed: u64, kind: Kind) {
  (sample, _) = random_case(seed, kind)
  routes = phrase_routes(sample)
  for button in sample.pages.flat_map(model.buttons_of) {
    expected = model.route_to(sample, other => other == button and other.action is :say)
    expect routes.get(button)
      == expected.map(steps => steps.map(step => Press { row: step.row, column: step.column }))
  }
}
