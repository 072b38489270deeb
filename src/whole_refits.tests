// Packs small boards and refits them with the real main, and compares all that it prints.
import server/scenarios { CommandResult, read_file_bytes, run_command }
import ./main { failure, with_tool }

const back: [u8] = embed "../test/back.json"
const back_clash: [u8] = embed "../test/back_clash.json"
const blank_link: [u8] = embed "../test/blank_link.json"
const branches: [u8] = embed "../test/branches.json"
const copies_and_taken_name: [u8] = embed "../test/copies_and_taken_name.json"
const only_home: [u8] = embed "../test/only_home.json"
const pictures: [u8] = embed "../test/pictures.json"
const unsuitable_home_links: [u8] = embed "../test/unsuitable_home_links.json"

// Packs the description, and returns how a refit of it to the file `new` ends.
fn pack_and_refit(description: [u8], grid: Str, options: Str = "") -> CommandResult {
  scenarios.write_file("board.json", description)
  expect run_command("pack board.json packed") == CommandResult {}
  run_command("refit packed new --grid {grid} {options}")
}

// ## Chains

test "without --branch, the added pages are a chain, and there are no routes" with scenarios {
  with_tool(() => {
    expect pack_and_refit(branches, "2x3") == CommandResult {
      stdout: """
        Phrase    Uses  Before  After  Change
        yes         95       1      1
        I want      80       1      1
        no          74       1      1
        water       40       2      5      +3
        stop        24       1      1
        👋 hello    20       1      1
        thanks      16       1      2      +1
        wait        15       1      2      +1
        toilet      14       1      3      +2
        pizza       12       2      5      +3
        teddy        7       -      -
        sorry        3       1      3      +2
        music        2       1      4      +3
        goodbye      1       1      4      +3

        Pages: 3 before, 6 after.
        Average presses, weighted by use: 1.13 before, 1.71 after.
        Already out of reach from home (-): 1 phrase.

        """,
    }
  })
}

test "copies become one, a taken name is skipped, and a larger grid folds no page back"
    with scenarios {
  with_tool(() => {
    expect pack_and_refit(copies_and_taken_name, "2x2") == CommandResult {
      stdout: """
        Phrase  Uses  Before  After  Change
        yes       50       1      1
        no        40       1      1
        more      13       1      1
        hi        10       1      2      +1
        tea        5       2      3      +1
        stop       2       1      2      +1

        Pages: 2 before, 3 after.
        Average presses, weighted by use: 1.04 before, 1.18 after.

        """,
    }

    expect run_command("show new") == CommandResult {
      stdout: """
        Home (2x2)
        yes*  no*
        more  [⏩ Home 3]

        Home 2 (2x2)
        .      tea
        [Top]  .

        Home 3 (2x2)
        [Next]  hi
        [Top]   stop

        """,
    }

    expect run_command("refit new roomy --grid 3x4") == CommandResult {
      stdout: """
        Phrase  Uses  Before  After  Change
        yes       50       1      1
        no        40       1      1
        more      13       1      1
        hi        10       2      2
        tea        5       3      3
        stop       2       2      2

        Pages: 3 before, 3 after.
        Average presses, weighted by use: 1.18 before, 1.18 after.

        """,
    }

    expect run_command("refit packed tiny --grid 1x2")
      == failure(2, "--grid: must have at least 3 cells (see --help)")
  })
}

// ## Branches

test "with --branch, a page opens several added pages, and the report has the routes"
    with scenarios {
  with_tool(() => {
    expect pack_and_refit(branches, "2x3", "--branch") == CommandResult {
      stdout: """
        Phrase    Uses  Before  After  Change  Route
        yes         95       1      1          r1c1
        I want      80       1      1          r2c1
        no          74       1      1          r1c3
        water       40       2      2          r1c2 r1c2
        stop        24       1      2      +1  r1c2 r2c3
        👋 hello    20       1      2      +1  r2c3 r2c3
        thanks      16       1      2      +1  r2c2 r1c2
        wait        15       1      2      +1  r2c2 r2c2
        toilet      14       1      2      +1  r2c3 r2c2
        pizza       12       2      2          r1c2 r2c2
        teddy        7       -      -          -
        sorry        3       1      3      +2  r2c3 r1c2 r2c2
        music        2       1      3      +2  r2c3 r1c2 r1c2
        goodbye      1       1      3      +2  r2c3 r1c2 r2c3

        Pages: 3 before, 6 after.
        Average presses, weighted by use: 1.13 before, 1.39 after.
        Already out of reach from home (-): 1 phrase.

        """,
    }

    expect run_command("show new") == CommandResult {
      stdout: """
        Home (2x3)
        yes*    [Food]             no*
        I want  [⏩ Home 2: stop]  [⏩ Home 3: 👋 hello]

        Food (2x3)
        yes*    water  no*
        [Home]  pizza  stop

        Toys (2x3)
        .       teddy  .
        [Home]  .      .

        Home 2 (2x3)
        yes*    thanks  no*
        [Home]  wait    stop

        Home 3 (2x3)
        yes*    [⏩ Home 4: sorry]  no*
        [Home]  toilet              👋 hello

        Home 4 (2x3)
        yes*    music  no*
        [Home]  sorry  goodbye

        """,
    }
  })
}

test "a refit is refused in the same words with --branch" with scenarios {
  with_tool(() => {
    refused = pack_and_refit(branches, "1x3", "--branch")
    expect refused.exit_code == 1 and refused.stdout == "" and refused.stderr.contains("cells")
    expect run_command("refit packed new --grid 1x3") == refused
    expect read_file_bytes("new") is none
  })
}

// ## Pins

test "a pinned Back has one position, wherever it leads" with scenarios {
  with_tool(() => {
    expect pack_and_refit(back, "1x3") == CommandResult {
      stdout: """
        Phrase  Uses  Before  After  Change
        water     40       3      3
        hello     12       1      1

        Pages: 3 before, 3 after.
        Average presses, weighted by use: 2.54 before, 2.54 after.

        """,
    }

    expect run_command("show new") == CommandResult {
      stdout: """
        Home (1x3)
        [Food]  .  hello

        Food (1x3)
        [Back]*  [Drinks]  [Home]

        Drinks (1x3)
        [Back]*  water*  [Home]

        """,
    }
  })
}

test "a pinned Back that can't have one position is refused" with scenarios {
  with_tool(() => {
    expect pack_and_refit(back_clash, "1x3") == failure(1, """
      the pins and the home button can't each keep one position on a 1x3 grid. Unpin a button, or choose a grid with more cells.
      """)
    expect read_file_bytes("new") is none
  })
}

// ## The home button

test "a blank link isn't the way home, and only the report cuts a long phrase" with scenarios {
  with_tool(() => {
    expect pack_and_refit(blank_link, "2x2") == CommandResult {
      stdout: """
        Phrase                                    Uses  Before  After  Change
        I use this board to talk, so please giv…     7       2      2
        tea                                          5       2      2
        please speak to me, and not to my helper     2       2      2
        I use this board to talk, so please giv…     1       2      2

        Pages: 3 before, 3 after.
        Average presses, weighted by use: 2.00 before, 2.00 after.

        """,
    }

    expect run_command("show new") == CommandResult {
      stdout: """
        Home (2x2)
        [Food]   [Talk]
        [Next]*  [Next]*

        Food (2x2)
        tea             .
        [🏠 Home page]  []

        Talk (2x2)
        I use this board to talk, so please give me time to answer  please speak to me, and not to my helper
        [🏠 Home page]                                              I use this board to talk, so please give it back

        """,
    }
  })
}

test "an invisible link, a placeholder or a link out of reach isn't the way home" with scenarios {
  with_tool(() => {
    expect pack_and_refit(unsuitable_home_links, "2x2") == CommandResult {
      stdout: """
        Phrase  Uses  Before  After  Change
        Mum        7       2      2
        tea        6       2      2

        Pages: 4 before, 4 after.
        Average presses, weighted by use: 2.00 before, 2.00 after.

        """,
    }

    expect run_command("show new") == CommandResult {
      stdout: """
        Home (2x2)
        [Food]  [People]
        .       [🎮 Games]

        Food (2x2)
        tea             .
        [🏠 Home page]  [\u{3164}]

        People (2x2)
        .               Mum
        [🏠 Home page]  .

        Bin (2x2)
        [Delete]        .
        [🏠 Home page]  .

        """,
    }
  })
}

// ## Long labels

test "a link cuts its lead's words, and a lone page's blank link isn't the way home"
    with scenarios {
  with_tool(() => {
    expect pack_and_refit(only_home, "2x2", "--branch") == CommandResult {
      stdout: """
        Phrase                                    Uses  Before  After  Change  Route
        help                                         5       1      1          r2c2
        hi                                           3       1      1          r1c1
        go                                           2       1      1          r2c1
        Please ask me, and not the person who i…     1       1      2      +1  r1c2 r1c2
        more                                         0       1      2      +1  r1c2 r1c1
        eat                                          0       1      3      +2  r1c2 r2c2 r1c2
        drink                                        0       1      3      +2  r1c2 r2c2 r1c1

        Pages: 1 before, 3 after.
        Average presses, weighted by use: 1.00 before, 1.09 after.

        """,
    }

    expect run_command("show new") == CommandResult {
      stdout: """
        Top (2x2)
        hi  [⏩ Top 2: Please ask me, and not the person who i…]
        go  help

        Top 2 (2x2)
        more            Please ask me, and not the person who is with me
        [🏠 Home page]  [⏩ Top 3: eat]

        Top 3 (2x2)
        drink           eat
        [🏠 Home page]  []

        """,
    }
  })
}

test "a picture's long name is cut before the words, in the report and on a link" with scenarios {
  with_tool(() => {
    expect pack_and_refit(pictures, "2x2", "--branch") == CommandResult {
      stdout: """
        Phrase                                    Uses  Before  After  Change  Route
        pictures/… water                            60       1      1          r1c1
        pictures/arasaac/drinks/orange.png juice    50       1      1          r1c2
        teacup.png I would like a cup of tea wi…    40       1      1          r2c1
        pictures/… toast                            20       1      2      +1  r2c2 r1c2
        pictures/… May I have some more soup, p…    10       1      2      +1  r2c2 r2c2
        pictures/arasaac/food-and-drink/color/3…     5       1      2      +1  r2c2 r1c1

        Pages: 1 before, 2 after.
        Average presses, weighted by use: 1.00 before, 1.19 after.

        """,
    }

    expect run_command("show new") == CommandResult {
      stdout: """
        Home (2x2)
        pictures/arasaac/food-and-drink/color/1.png water  pictures/arasaac/drinks/orange.png juice
        teacup.png I would like a cup of tea with milk     [⏩ Home 2: pictures/… toast]

        Home 2 (2x2)
        pictures/arasaac/food-and-drink/color/3.png   pictures/arasaac/food-and-drink/color/2.png toast
        [🏠 Home page]                                pictures/arasaac/food-and-drink/color/4.png May I have some more soup, please?

        """,
    }
  })
}
