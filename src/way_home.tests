import ./samples { sketch_page }

fn home_words(sketches: [Str]) -> Text {
  home_item(sketches.map(sketch => placing.ranked_items(sketch_page("A", sketch)))).button.words
}

test "her own home button is used, if it always means home" {
  expect home_words(["b>1 c>2", "top>0:1 start>0:9", "top>0:1 ."]) == "top"
  expect home_words(["b>1 c>2", "top>0:1 .", "start>0:9 ."]) == "start"
  expect home_words(["b>1", "back>0:9 c>2", "back>1"]) == "Home page"
  expect home_words(["b>1", "tea"]) == "Home page"
}

test "one that she can also say is used only if every page has it already" {
  expect home_words(["b>1 c>2", "top>0 .", "top>0 top"]) == "top"
  expect home_words(["b>1 c>2", "top>0 .", ". top"]) == "Home page"
}

test "a copy on the home page doesn't count, since it isn't needed there" {
  expect home_words(["start>0:9 b>1 c>2", "top>0 start>0:9", "top>0 ."]) == "top"
}

test "if she already has the button that would be added, it keeps its place" {
  hers = Item { button: added_button, uses: 0, place: placing.Point { x: 900, y: 100 } }
  lookalike = Item { ..hers, button: Button { ..added_button, action: :say } }
  expect home_item([[lookalike], [hers], []]) == hers
}
