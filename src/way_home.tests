import ./samples { sketch_page }

fn home_words(sketches: [Str]) -> Text {
  home_item(sketches.map(sketch => placing.ranked_items(sketch_page("A", sketch)))).button.words
}

test "her own home button is used, if it always means home" {
  expect home_words(["b>1 c>2", "top>0:1 start>0:9", "top>0:1 ."]) == "top"
  expect home_words(["b>1 c>2", "top>0:1 .", "start>0:9 ."]) == "start"
  expect home_words(["b>1", "back>0:9 c>2", "back>1"]) == "Home page"
  expect home_words(["b>1", "tea"]) == "Home page"
}

test "one that she can also say is used only if every page has it already" {
  expect home_words(["b>1 c>2", "top>0 .", "top>0 top"]) == "top"
  expect home_words(["b>1 c>2", "top>0 .", ". top"]) == "Home page"
  expect home_words(["top>0 top"]) == "top"
}

test "a copy on the home page doesn't count, since it isn't needed there" {
  expect home_words(["start>0:9 b>1 c>2", "top>0 start>0:9", "top>0 ."]) == "top"
}

test "if she already has the button that would be added, it keeps its place" {
  hers = Item { button: added_button, uses: 0, place: placing.Point { x: 900, y: 100 } }
  lookalike = Item { ..hers, button: Button { ..added_button, action: :say } }
  expect home_item([[lookalike], [hers], []]) == hers
}

test "a link that shows nothing is used only if every page has it already" {
  (words, symbol) = each(("", ""), ("  ", ""), ("", " "), ("\u{a0}", "\u{3000}"))
  blank = Item {
    button: Button { ..added_button, words, symbol },
    uses: 9,
    place: placing.bottom_left,
  }

  top = Item { ..blank, button: Button { ..added_button, words: "top", symbol: "" }, uses: 0 }
  expect home_item([[], [blank], []]).button == added_button
  expect home_item([[blank], [blank], []]).button == added_button
  expect home_item([[], [blank], [blank], [top]]).button == top.button
  expect home_item([[], [blank], [blank]]).button == blank.button
  expect home_item([[blank]]).button == added_button
  expect home_item([[blank, top]]).button == top.button
}

test "a symbol with no words is enough to see" {
  house = Item { button: Button { ..added_button, words: "" }, uses: 0, place: placing.bottom_left }
  expect home_item([[], [house], []]) == house
}
