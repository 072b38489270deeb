import ./samples { sketch_page }

// Each button weighs its own uses.
fn weighed(sketch: Str) -> List<Weighed> { weights.weighed_items(sketch_page("A", sketch), Map()) }

// Writes a link as its lead and its weight, and then its page in brackets.
fn outline(entries: [Entry], loose: [Weighed]) -> Text {
  var parts = List<Text>()
  for entry in entries {
    words = loose[entry.lead].item.button.words
    if entry.behind.is_empty() {
      parts.push(words)
    } else {
      parts.push("{words}:{entry.weight}[{outline(entry.behind, loose)}]")
    }
  }

  parts.join(" ")
}

fn arranged(sketch: Str, first: Size, added: Size) -> Text {
  loose = weighed(sketch)
  outline(arrange(loose, Room { first, added }), loose)
}

test "a level's pages are filled in reading order, whatever the buttons weigh" {
  expect arranged("a:4 b:6 c:5 / d:6 e:4 .", 2, 3) == "b:15[a b c] d:10[d e]"
}

test "a link takes its lead's place, at any depth" {
  expect arranged("a:1 b:20 c:9 d:2", 2, 2) == "b c:12[c d:3[a d]]"
  expect arranged("a:1 b:1 c:1 d:2", 1, 2) == "d:5[a:2[a b] d:3[c d]]"
}

test "a link's lead is its heaviest button, and not the lead of its heaviest link" {
  expect arranged("a:3 b:3 c:4", 1, 2) == "c:10[a:6[a b] c]"
}

test "a tie in rank goes to the earlier first copy, and a button's place is its most used copy's" {
  expect arranged("a b:1 c:1 a:1", 2, 2) == "b:2[b c] a"
}

test "a link is placed by the weight of all that's behind it" {
  loose = weighed("a:3 b:4 . . . . . . .")
  grid = Grid { rows: 1, columns: 3 }
  button = Entry { lead: 1, weight: 4 }
  expect positions([Entry { lead: 0, weight: 60 }, button], loose, grid, [0, 2]) == [0, 2]
  expect positions([Entry { lead: 0, weight: 2 }, button], loose, grid, [0, 2]) == [2, 0]
}
