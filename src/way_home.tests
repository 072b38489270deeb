import ./model
import ./samples { sketch_board, with_buttons }

fn home_words(sketches: [Str]) -> Text { home_item(sketch_board(sketches)).button.words }

// Returns the sketched board, with these words and this symbol on each button that's called "x".
fn with_look(sketches: [Str], words: Str, symbol: Str) -> Board {
  with_buttons(sketch_board(sketches), button => {
    if button.words == "x" { Button { ..button, words, symbol } } else { button }
  })
}

test "her own home button is used, if it always means home" {
  expect home_words(["b>1 c>2", "top>0:1 start>0:9", "top>0:1 ."]) == "top"
  expect home_words(["b>1 c>2", "top>0:1 .", "start>0:9 ."]) == "start"
  expect home_words(["b>1", "back>0:9 c>2", "back>1"]) == "Home page"
  expect home_words(["b>1", "tea"]) == "Home page"
}

test "one that she can also say is used only if every page has it already" {
  expect home_words(["b>1 c>2", "top>0 .", "top>0 top"]) == "top"
  expect home_words(["b>1 c>2", "top>0 .", ". top"]) == "Home page"
}

test "a link is passed over unless a page that she can reach, besides home, has it" {
  expect home_words([each("top>0 top", "top>0 .")]) == "Home page"
  expect home_words(["top>0:9 b>1", "start>0 ."]) == "start"
  expect home_words(["b>1", "start>0", "top>0:9 d>3", "top>0:9 c>2"]) == "start"
  expect home_words(["b>1", "c>2", "top>0"]) == "top"
}

test "among the rest, a page that's out of reach counts like any other" {
  expect home_words(["b>1", "top>0 start>0:9", "top>0 ."]) == "top"
  expect home_words(["b>1", "top>0 top", ". ."]) == "Home page"
}

test "a copy on the home page doesn't count, since it isn't needed there" {
  expect home_words(["start>0:9 b>1 c>2", "top>0 start>0:9", "top>0 ."]) == "top"
}

test "of links whose labels read the same, a tie goes to the more used on the first page with both" {
  sketches = ["b>1 c>2", "x>0:1 y>0:2", "x>0:2 y>0:1"]
  sample = with_buttons(with_look(sketches, "go home", ""), button => {
    if button.words == "y" { Button { ..button, words: "home", symbol: "go" } } else { button }
  })

  expect home_item(sample).button.symbol == "go"
  expect model.home_button(sample).symbol == "go"
}

test "if she already has the button that would be added, it keeps its place" {
  sample = with_look(["x b>1 c>2", ". . x>0", "."], "Home page", "🏠")
  expect home_item(sample) == placing.ranked_items(sample.pages[1])[0]
}

test "a link that shows nothing is used only if every page has it already" {
  (words, symbol) = each(
    ("", ""),
    ("  ", ""),
    ("", " "),
    ("\u{a0}", "\u{3000}"),
    ("\u{3164}", ""),
    ("\u{200e}", ""),
    ("\u{2800}", ""),
    ("\u{ad}", ""),
    ("\u{fe0f}", ""),
  )
  blank = Button { ..added_button, words, symbol }
  top = Button { ..added_button, words: "top", symbol: "" }
  expect home_item(with_look(["b>1 c>2", "x>0:9", "."], words, symbol)).button == added_button
  expect home_item(with_look(["x>0:9 b>1 c>2", "x>0:9", "."], words, symbol)).button == added_button
  expect home_item(with_look(["b>1 c>2 d>3", "x>0:9", "x>0:9", "top>0"], words, symbol)).button
    == top
  expect home_item(with_look(["b>1 c>2", "x>0:9", "x>0:9"], words, symbol)).button == blank
  expect home_item(with_look(["x>0:9"], words, symbol)).button == added_button
  expect home_item(with_look(["x>0:9 top>0"], words, symbol)).button == added_button
  expect home_item(with_look(["x>0:9 b>1", "top>0 ."], words, symbol)).button == top
}

// Expects a link that only some pages have to be the home button just if it shows something.
fn expect_chosen_if_seen(words: Str, symbol: Str) {
  link = Button { ..added_button, words, symbol }
  expected = if model.shows_something(link) { link } else { added_button }
  expect home_item(with_look(["next>1", "x>0 next>2", "."], words, symbol)).button == expected
}

test "every blank character is passed over, and none of their neighbors is" {
  for (first, last) in model.blank_runs {
    for code in max(first - 1, 0)..=last + 1 {
      expect_chosen_if_seen("{Char.of(u32(code)) else panic("it's a character")}", "")
    }
  }
}

test "one character that shows is enough, among any blank ones" (c: Char) {
  expect_chosen_if_seen("\u{3164}{c}\u{7}", "\u{2800} ")
  expect_chosen_if_seen("\u{200e}\n", "{c}\u{fe0f}")
}

test "a symbol with no words is enough to see" {
  sample = with_look(["b>1 c>2", "x>0", "."], "", "🏠")
  expect home_item(sample) == placing.ranked_items(sample.pages[1])[0]
}
