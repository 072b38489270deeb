fn one_page_of(buttons: Str) -> Text {
  `{"pages": [{"name": "Home", "grid": "2x2", "buttons": [` + buttons + "]}]}"
}

fn problem(source: Str) -> Text {
  _ = to_board(source) catch e { return e.message }
  "none"
}

test "buttons go in their cells, with their links and pins" {
  phrase = `{"row": 2, "column": 1, "words": "hi", "symbol": "👋", "uses": 7, "pinned": true}`
  link = `{"row": 1, "column": 2, "words": "again", "opens": "Home"}`
  packed = to_board(one_page_of("{phrase}, {link}"))
  hi = Button { words: "hi", symbol: "👋", action: :say }
  again = Button { words: "again", symbol: "", action: :open(0) }
  expect packed.pins == [hi]
  expect packed.pages[0].cells
    == [none, Cell { button: again, uses: 0 }, Cell { button: hi, uses: 7 }, none]
}

test "a mistake is named" {
  hi = `{"row": 1, "column": 1, "words": "hi"}`
  page = `{"name": "A", "grid": "1x1", "buttons": []}`
  expect problem(`{"pages": []}`) == "there are no pages"
  expect problem("\{\"pages\": [{page}, {page}]}") == `two pages are named "A"`
  expect problem(one_page_of("{hi}, {hi}")) == `"hi" on page "Home" is on top of another button`
  expect problem(one_page_of(`{"row": 1, "column": 3, "words": "hi"}`))
    == `"hi" on page "Home" is outside the 2x2 grid`
  expect problem(one_page_of(`{"row": 1, "column": 1, "words": "hi", "opens": "Food"}`))
    == `"hi" on page "Home" opens a page that isn't there`
  expect problem(one_page_of(`{"row": 1, "column": 1, "words": "hi", "pined": true}`))
    .contains("pined")
}
