// These tests run the real main on a simulated machine.
import file_details
import io
import server/scenarios { CommandResult, check_all_or_nothing, read_file_bytes, run_command }
import ./board { Board }
import ./board_file
import ./description
import ./samples { sketch_board }

const maya: [u8] = embed "../examples/maya.json"
const back: [u8] = embed "../test/back.json"
const back_clash: [u8] = embed "../test/back_clash.json"
const blank_link: [u8] = embed "../test/blank_link.json"
const branches: [u8] = embed "../test/branches.json"
const copies_and_taken_name: [u8] = embed "../test/copies_and_taken_name.json"
const only_home: [u8] = embed "../test/only_home.json"
const pictures: [u8] = embed "../test/pictures.json"
const strange_ways: [u8] = embed "../test/strange_ways.json"
const tries: [u8] = embed "../test/tries.json"

// Runs a test's commands on a machine that has the example's description, and its board in `old`.
fn with_tool(scene: fn()) {
  scenarios.run(main, autostart: false, () => {
    scenarios.write_file("maya.json", maya)
    expect run_command("pack maya.json old") == CommandResult {}
    scene()
  })
}

fn failure(exit_code: u8, message: Str) -> CommandResult {
  CommandResult { exit_code, stderr: "talkboard: {message}\n" }
}

test "pack writes the board that's described" with scenarios {
  with_tool(() => {
    expect read_file_bytes("old") is some(file)
      and board_file.decode(file) == description.to_board(maya)
  })
}

test "pack refuses a bad description, and replaces no file" with scenarios {
  with_tool(() => {
    scenarios.write_file("empty.json", `{"pages": []}`)
    expect run_command("pack empty.json new") == failure(2, "empty.json: there are no pages")
    expect run_command("pack x new") == failure(2, `"x": no such file or folder`)
    expect read_file_bytes("new") is none
    expect run_command("pack maya.json old") == failure(3, `"old": it already exists`)
  })
}

test "whatever fails, pack writes the whole file or none" with scenarios {
  with_tool(() => check_all_or_nothing("pack maya.json new"))
}

test "show draws each page, with its links and pins marked" with scenarios {
  with_tool(() => {
    drawn = run_command("show old").stdout
    expect drawn.contains("\n[🏠 Home]  ")
    expect drawn.ends_with("""

      Feelings (2x4)
      👍 yes*   😊 happy     🥱 bored           👎 no*
      😴 tired  🤕 it hurts  😤 leave me alone  🆘 help*

      """)
    expect run_command("show maya.json") == failure(2, "maya.json: it isn't a board file")
  })
}

test "refit writes the new board, reports on it and leaves the old one alone" with scenarios {
  with_tool(() => {
    old_file = read_file_bytes("old")
    run = run_command("refit old new --grid 3x4")
    expect run.exit_code == 0 and run.stderr == ""
    expect run.stdout.contains("\n💧 water                     240       2      2\n")
    expect run.stdout.contains("\n😔 sorry                      35       1      3      +2\n")
    expect run.stdout.contains("\nPages: 4 before, 7 after.\n")
    expect read_file_bytes("old") == old_file
    expect run_command("show new").stdout.starts_with("""
      Home (3x4)
      👍 yes*       🙋 I want            🛑 stop      👎 no*
      👋 hello      ➕ more              [🍎 Food]    🆘 help*
      🙏 thank you  ⏳ wait, I'm typing  [👥 People]  [⏩ Home 2]
      """)
  })
}

test "a refit that can't be done says why, and writes nothing" with scenarios {
  with_tool(() => {
    expect run_command("refit old new --grid 2x2") == failure(1, """
      page "Food" needs 5 cells for its pins and its ways home and onward, but a 2x2 grid has 4. Unpin a button, or choose a grid with more cells.
      """)
    expect run_command("refit old new --grid 1x2")
      == failure(2, "--grid: must have at least 3 cells (see --help)")
    expect run_command("refit old new --grid {each("0x9", "33x1", "3", "3x4x5", "3x-4")}")
      == failure(2, "--grid must be ROWSxCOLUMNS, each from 1 to 32, as in 3x4 (see --help)")
    expect read_file_bytes("new") is none
  })
}

// Saves the board, and returns how a refit of it to one row of three cells ends.
fn refit_to_row(board: Board) -> CommandResult {
  scenarios.write_file("odd", board_file.encode(board))
  run_command("refit odd new --grid 1x3")
}

test "pins that clash, and counts that are too large, are explained" with scenarios {
  with_tool(() => {
    expect refit_to_row(sketch_board(["b>1", "a b", "b c", "a c"], pins: "a b c"))
      == failure(1, """
        the pins and the home button can't each keep one position on a 1x3 grid. Unpin a button, or choose a grid with more cells.
        """)
    expect refit_to_row(sketch_board(["a:4294967295 a:1"]))
      == failure(1, `the copies of "a" on one page have more uses than a file can hold`)
    expect refit_to_row(sketch_board(["{"more:2139062143 ".repeat(3)}no:1"]))
      == failure(1, `the copies of "more" on one page have more uses than a file can hold`)
    expect read_file_bytes("new") is none
  })
}

// Packs the description, and returns how a refit of it to the file `new` ends.
fn pack_and_refit(description: [u8], grid: Str, options: Str = "") -> CommandResult {
  scenarios.write_file("board.json", description)
  expect run_command("pack board.json packed") == CommandResult {}
  run_command("refit packed new --grid {grid} {options}")
}

test "a pinned Back has one position, wherever it leads" with scenarios {
  with_tool(() => {
    expect pack_and_refit(back, "1x3") == CommandResult {
      stdout: """
        Phrase  Uses  Before  After  Change
        water     40       3      3
        hello     12       1      1

        Pages: 3 before, 3 after.
        Average presses, weighted by use: 2.54 before, 2.54 after.

        """,
    }

    expect run_command("show new") == CommandResult {
      stdout: """
        Home (1x3)
        [Food]  .  hello

        Food (1x3)
        [Back]*  [Drinks]  [Home]

        Drinks (1x3)
        [Back]*  water*  [Home]

        """,
    }
  })
}

test "a pinned Back that can't have one position is refused" with scenarios {
  with_tool(() => {
    expect pack_and_refit(back_clash, "1x3") == failure(1, """
      the pins and the home button can't each keep one position on a 1x3 grid. Unpin a button, or choose a grid with more cells.
      """)
    expect read_file_bytes("new") is none
  })
}

test "a blank link isn't the way home, and only the report cuts a long phrase" with scenarios {
  with_tool(() => {
    expect pack_and_refit(blank_link, "2x2") == CommandResult {
      stdout: """
        Phrase                                    Uses  Before  After  Change
        I use this board to talk, so please giv…     7       2      2
        tea                                          5       2      2
        please speak to me, and not to my helper     2       2      2
        I use this board to talk, so please giv…     1       2      2

        Pages: 3 before, 3 after.
        Average presses, weighted by use: 2.00 before, 2.00 after.

        """,
    }

    expect run_command("show new") == CommandResult {
      stdout: """
        Home (2x2)
        [Food]   [Talk]
        [Next]*  [Next]*

        Food (2x2)
        tea             .
        [🏠 Home page]  []

        Talk (2x2)
        I use this board to talk, so please give me time to answer  please speak to me, and not to my helper
        [🏠 Home page]                                              I use this board to talk, so please give it back

        """,
    }
  })
}

test "with --branch, a page opens several added pages, and the report has the routes"
    with scenarios {
  with_tool(() => {
    expect pack_and_refit(branches, "2x3", "--branch") == CommandResult {
      stdout: """
        Phrase    Uses  Before  After  Change  Route
        yes         95       1      1          r1c1
        I want      80       1      1          r2c1
        no          74       1      1          r1c3
        water       40       2      2          r1c2 r1c2
        stop        24       1      2      +1  r1c2 r2c3
        👋 hello    20       1      2      +1  r2c3 r2c3
        thanks      16       1      2      +1  r2c2 r1c2
        wait        15       1      2      +1  r2c2 r2c2
        toilet      14       1      2      +1  r2c3 r2c2
        pizza       12       2      2          r1c2 r2c2
        teddy        7       -      -          -
        sorry        3       1      3      +2  r2c3 r1c2 r2c2
        music        2       1      3      +2  r2c3 r1c2 r1c2
        goodbye      1       1      3      +2  r2c3 r1c2 r2c3

        Pages: 3 before, 6 after.
        Average presses, weighted by use: 1.13 before, 1.39 after.
        Already out of reach from home (-): 1 phrase.

        """,
    }

    expect run_command("show new") == CommandResult {
      stdout: """
        Home (2x3)
        yes*    [Food]             no*
        I want  [⏩ Home 2: stop]  [⏩ Home 3: 👋 hello]

        Food (2x3)
        yes*    water  no*
        [Home]  pizza  stop

        Toys (2x3)
        .       teddy  .
        [Home]  .      .

        Home 2 (2x3)
        yes*    thanks  no*
        [Home]  wait    stop

        Home 3 (2x3)
        yes*    [⏩ Home 4: sorry]  no*
        [Home]  toilet              👋 hello

        Home 4 (2x3)
        yes*    music  no*
        [Home]  sorry  goodbye

        """,
    }
  })
}

test "without --branch, the added pages are a chain, and there are no routes" with scenarios {
  with_tool(() => {
    expect pack_and_refit(branches, "2x3") == CommandResult {
      stdout: """
        Phrase    Uses  Before  After  Change
        yes         95       1      1
        I want      80       1      1
        no          74       1      1
        water       40       2      5      +3
        stop        24       1      1
        👋 hello    20       1      1
        thanks      16       1      2      +1
        wait        15       1      2      +1
        toilet      14       1      3      +2
        pizza       12       2      5      +3
        teddy        7       -      -
        sorry        3       1      3      +2
        music        2       1      4      +3
        goodbye      1       1      4      +3

        Pages: 3 before, 6 after.
        Average presses, weighted by use: 1.13 before, 1.71 after.
        Already out of reach from home (-): 1 phrase.

        """,
    }
  })
}

test "a refit is refused in the same words with --branch" with scenarios {
  with_tool(() => {
    refused = pack_and_refit(branches, "1x3", "--branch")
    expect refused.exit_code == 1 and refused.stdout == "" and refused.stderr.contains("cells")
    expect run_command("refit packed new --grid 1x3") == refused
    expect read_file_bytes("new") is none
  })
}

test "a link cuts its lead's words, and a lone page's blank link isn't the way home"
    with scenarios {
  with_tool(() => {
    expect pack_and_refit(only_home, "2x2", "--branch") == CommandResult {
      stdout: """
        Phrase                                    Uses  Before  After  Change  Route
        help                                         5       1      1          r2c2
        hi                                           3       1      1          r1c1
        go                                           2       1      1          r2c1
        Please ask me, and not the person who i…     1       1      2      +1  r1c2 r1c2
        more                                         0       1      2      +1  r1c2 r1c1
        eat                                          0       1      3      +2  r1c2 r2c2 r1c2
        drink                                        0       1      3      +2  r1c2 r2c2 r1c1

        Pages: 1 before, 3 after.
        Average presses, weighted by use: 1.00 before, 1.09 after.

        """,
    }

    expect run_command("show new") == CommandResult {
      stdout: """
        Top (2x2)
        hi  [⏩ Top 2: Please ask me, and not the person who i…]
        go  help

        Top 2 (2x2)
        more            Please ask me, and not the person who is with me
        [🏠 Home page]  [⏩ Top 3: eat]

        Top 3 (2x2)
        drink           eat
        [🏠 Home page]  []

        """,
    }
  })
}

test "a picture's long name is cut before the words, in the report and on a link" with scenarios {
  with_tool(() => {
    expect pack_and_refit(pictures, "2x2", "--branch") == CommandResult {
      stdout: """
        Phrase                                    Uses  Before  After  Change  Route
        pictures/… water                            60       1      1          r1c1
        pictures/arasaac/drinks/orange.png juice    50       1      1          r1c2
        teacup.png I would like a cup of tea wi…    40       1      1          r2c1
        pictures/… toast                            20       1      2      +1  r2c2 r1c2
        pictures/… May I have some more soup, p…    10       1      2      +1  r2c2 r2c2
        pictures/arasaac/food-and-drink/color/3…     5       1      2      +1  r2c2 r1c1

        Pages: 1 before, 2 after.
        Average presses, weighted by use: 1.00 before, 1.19 after.

        """,
    }

    expect run_command("show new") == CommandResult {
      stdout: """
        Home (2x2)
        pictures/arasaac/food-and-drink/color/1.png water  pictures/arasaac/drinks/orange.png juice
        teacup.png I would like a cup of tea with milk     [⏩ Home 2: pictures/… toast]

        Home 2 (2x2)
        pictures/arasaac/food-and-drink/color/3.png   pictures/arasaac/food-and-drink/color/2.png toast
        [🏠 Home page]                                pictures/arasaac/food-and-drink/color/4.png May I have some more soup, please?

        """,
    }
  })
}

test "an invisible link, a placeholder or a link out of reach isn't the way home" with scenarios {
  with_tool(() => {
    expect pack_and_refit(strange_ways, "2x2") == CommandResult {
      stdout: """
        Phrase  Uses  Before  After  Change
        Mum        7       2      2
        tea        6       2      2

        Pages: 4 before, 4 after.
        Average presses, weighted by use: 2.00 before, 2.00 after.

        """,
    }

    expect run_command("show new") == CommandResult {
      stdout: """
        Home (2x2)
        [Food]  [People]
        .       [🎮 Games]

        Food (2x2)
        tea             .
        [🏠 Home page]  [\u{3164}]

        People (2x2)
        .               Mum
        [🏠 Home page]  .

        Bin (2x2)
        [Delete]        .
        [🏠 Home page]  .

        """,
    }
  })
}

test "copies become one, a taken name is skipped, and a larger grid folds no page back"
    with scenarios {
  with_tool(() => {
    expect pack_and_refit(copies_and_taken_name, "2x2") == CommandResult {
      stdout: """
        Phrase  Uses  Before  After  Change
        yes       50       1      1
        no        40       1      1
        more      13       1      1
        hi        10       1      2      +1
        tea        5       2      3      +1
        stop       2       1      2      +1

        Pages: 2 before, 3 after.
        Average presses, weighted by use: 1.04 before, 1.18 after.

        """,
    }

    expect run_command("show new") == CommandResult {
      stdout: """
        Home (2x2)
        yes*  no*
        more  [⏩ Home 3]

        Home 2 (2x2)
        .      tea
        [Top]  .

        Home 3 (2x2)
        [Next]  hi
        [Top]   stop

        """,
    }

    expect run_command("refit new roomy --grid 3x4") == CommandResult {
      stdout: """
        Phrase  Uses  Before  After  Change
        yes       50       1      1
        no        40       1      1
        more      13       1      1
        hi        10       2      2
        tea        5       3      3
        stop       2       2      2

        Pages: 3 before, 3 after.
        Average presses, weighted by use: 1.18 before, 1.18 after.

        """,
    }

    expect run_command("refit packed tiny --grid 1x2")
      == failure(2, "--grid: must have at least 3 cells (see --help)")
  })
}

test "a board that has never been used is refitted, and has no average" with scenarios {
  with_tool(() => {
    expect refit_to_row(sketch_board(["yes . . tea"])) == CommandResult {
      stdout: """
        Phrase  Uses  Before  After  Change
        yes        0       1      1
        tea        0       1      1

        Pages: 1 before, 1 after.

        """,
    }
  })
}

test "a damaged board isn't refitted" with scenarios {
  with_tool(() => {
    file = read_file_bytes("old") else panic("pack wrote it")
    scenarios.write_file("cut", file[..file.size - 1])
    expect run_command("refit cut new --grid 3x4")
      == failure(2, "cut: it's damaged or cut short: its checksum is wrong")
    expect read_file_bytes("new") is none
  })
}

test "refit won't write over the old board" with scenarios {
  with_tool(() => {
    old_file = read_file_bytes("old")
    expect run_command("refit old old --grid 3x4") == failure(3, `"old": it already exists`)
    expect read_file_bytes("old") == old_file
  })
}

fn mode_of(path: Path) -> Int {
  details = file_details.metadata(path, follow: false) else panic("the file is there")
  details.mode & 0o7777
}

test "a new board is its owner's alone, whatever the old file allowed" with scenarios {
  with_tool(() => {
    expect mode_of("old") == 0o600
    old_mode = each(0o600, 0o400, 0o666)
    file_details.chmod("old", old_mode)
    expect run_command("refit old new --grid 3x4").exit_code == 0
    expect mode_of("new") == 0o600 and mode_of("old") == old_mode
  })
}

test "whatever fails, refit writes the whole file or none" with scenarios {
  with_tool(() => check_all_or_nothing("refit old new --grid 3x4"))
}

test "of two refits to one file at once, only one writes it" with scenarios {
  with_tool(
    () => scenarios.check_concurrent("refit old new --grid 3x4", "refit old new --grid 2x3")
  )
}

test "with --replace, one name serves for try after try" with scenarios {
  with_tool(() => {
    small = CommandResult {
      stdout: """
        Phrase  Uses  Before  After  Change
        yes      100       1      1
        I want    80       1      1
        no        75       1      1
        water     30       2      4      +2
        hello     25       1      2      +1
        stop      18       1      3      +2
        pizza     12       2      4      +2
        thanks     9       1      3      +2
        tea        6       2      4      +2

        Pages: 2 before, 5 after.
        Average presses, weighted by use: 1.14 before, 1.63 after.

        """,
    }

    scenarios.write_file("board.json", tries)
    expect run_command("pack board.json old.board") == CommandResult {}
    expect run_command("refit old.board try.board --grid 2x2 --replace") == small
    expect run_command("refit old.board try.board --grid 2x3 --branch")
      == failure(3, `"try.board": it already exists`)
    expect run_command("refit old.board try.board --grid 2x3 --branch --replace") == CommandResult {
      stdout: """
        Phrase  Uses  Before  After  Change  Route
        yes      100       1      1          r1c1
        I want    80       1      1          r1c2
        no        75       1      1          r1c3
        water     30       2      2          r2c2 r1c2
        hello     25       1      1          r2c1
        stop      18       1      2      +1  r2c3 r1c2
        pizza     12       2      2          r2c2 r2c2
        thanks     9       1      2      +1  r2c3 r2c3
        tea        6       2      2          r2c2 r2c3

        Pages: 2 before, 3 after.
        Average presses, weighted by use: 1.14 before, 1.21 after.

        """,
    }

    refused = run_command("refit old.board try.board --grid 1x3 --replace")
    expect refused.exit_code == 1 and refused.stdout == "" and refused.stderr.contains("cells")
    expect run_command("show try.board") == CommandResult {
      stdout: """
        Home (2x3)
        yes*   I want  no*
        hello  [Food]  [⏩ Home 2: stop]

        Food (2x3)
        yes*    water  no*
        [Home]  pizza  tea

        Home 2 (2x3)
        yes*    stop  no*
        [Home]  .     thanks

        """,
    }

    scenarios.write_file("scrap.board", "not a board\n")
    expect run_command("refit old.board scrap.board --replace --grid 2x2") == small
  })
}

test "whatever NEW held, --replace saves and reports as a refit to an unused name does"
    with scenarios {
  with_tool(() => {
    options = each("--grid 3x4", "--grid 3x4 --branch")
    unused = run_command("refit old unused {options}")
    scenarios.write_file("new", "x".repeat(each(0, 1, 10_000)))
    names = io.list_names(".")
    expect unused.exit_code == 0 and run_command("refit old new {options} --replace") == unused
    expect read_file_bytes("new") == read_file_bytes("unused")
    expect io.list_names(".") == names
  })
}

test "if nothing is there, --replace makes no difference, even if NEW can't be made"
    with scenarios {
  with_tool(() => {
    new = each("new", "nowhere/new", "old/new", "new/")
    plain = run_command("refit old {new} --grid 3x4")
    saved = read_file_bytes("new")
    io.remove("new")
    expect run_command("refit old {new} --grid 3x4 --replace") == plain
    expect read_file_bytes("new") == saved
  })
}

test "a refusal or a bad input is the same with --replace, and leaves NEW as it was"
    with scenarios {
  with_tool(() => {
    (source, grid) = each(("old", "2x2"), ("old", "1x2"), ("maya.json", "3x4"), ("x", "3x4"))
    new = each("new", "old", "trials")
    scenarios.write_file("new", "an earlier try")
    io.make_folders("trials")
    old_file = read_file_bytes("old")
    failed = run_command("refit {source} {new} --grid {grid}")
    expect failed.exit_code is 1 | 2
    expect run_command("refit {source} {new} --grid {grid} --replace") == failed
    expect scenarios.read_file("new") == "an earlier try" and read_file_bytes("old") == old_file
  })
}

test "--replace leaves a folder alone, and says why" with scenarios {
  with_tool(() => {
    io.make_folders("trials")
    scenarios.write_file("trials/notes.txt", "2x2 is too slow\n")
    new = each("trials", "trials/", ".")
    expect run_command("refit old {new} --grid 3x4 --replace")
      == failure(3, "\"{new}\": it's a folder")
    expect io.list_names("trials") == ["notes.txt"]
    expect scenarios.read_file("trials/notes.txt") == "2x2 is too slow\n"
  })
}

test "--replace won't write over the old board, under any of its names" with scenarios {
  with_tool(() => {
    old_file = read_file_bytes("old")
    file_details.make_symlink("old", "link")
    file_details.make_hard_link("old", "twin")
    source = each("old", "link")
    new = each("old", "./old", "link", "twin")
    expect run_command("refit {source} {new} --grid 3x4 --replace")
      == failure(3, "\"{new}\": it's the old board, which is never replaced")
    expect read_file_bytes("old") == old_file and old_file == io.read("twin")
  })
}

test "a new board is its owner's alone, whatever the file that it replaced allowed" with scenarios {
  with_tool(() => {
    scenarios.write_file("new", "an earlier try")
    file_details.chmod("new", each(0o666, 0o644, 0o444, 0))
    expect run_command("refit old new --grid 3x4 --replace").exit_code == 0
    expect mode_of("new") == 0o600
  })
}

test "only refit takes --replace" with scenarios {
  with_tool(() => {
    expect run_command("refit --help").stdout.contains("--replace")
    expect run_command(each("pack maya.json old --replace", "show old --replace"))
      == failure(2, "unknown option --replace (see --help)")
  })
}

test "whatever fails, --replace leaves the earlier file or the whole new board" with scenarios {
  with_tool(() => {
    if each(true, false) { scenarios.write_file("new", "an earlier try") }
    check_all_or_nothing("refit old new --grid 3x4 --replace")
  })
}

test "on a full disk, --replace says so and leaves the folder as it was" with scenarios {
  with_tool(() => {
    scenarios.write_file("new", "an earlier try")
    names = io.list_names(".")
    scenarios.set_disk_fault(:full)
    expect run_command("refit old new --grid 3x4 --replace")
      == failure(3, `"new": the disk is full`)
    expect scenarios.read_file("new") == "an earlier try" and io.list_names(".") == names
  })
}

test "two refits at once, with --replace on either or both, end as if they took turns"
    with scenarios {
  with_tool(() => {
    if each(true, false) { scenarios.write_file("new", "an earlier try") }
    (first, second) = each(("--replace", "--replace"), ("--replace", ""), ("", "--replace"))
    scenarios.check_concurrent(
      "refit old new --grid 3x4 {first}",
      "refit old new --grid 2x3 {second}",
      // A run with the option gives way to one without it that's in the middle of its save.
      busy: if first == "" { ["it's busy"] } else { [] },
    )
  })
}

// ## Hidden files that saves leave

// Starts a refit to the name, and pauses it in the middle of its save.
fn paused_save(name: Str) -> scenarios.HostProcess {
  scenarios.set_disk_fault(:slow(1s))
  run = scenarios.start_command("refit old {name} --grid 3x4 --replace")
  scenarios.wait(100ms)
  run.signal(:stop)
  scenarios.set_disk_fault(:ok)
  scenarios.wait(2s)
  expect run.exit_code() is none
  run
}

fn finish(run: scenarios.HostProcess) {
  run.signal(:cont)
  expect run.wait_for_exit(10s) == 0
}

fn cut_short(run: scenarios.HostProcess) {
  run.signal(:kill)
  expect run.wait_for_exit(10s) is not none
}

fn hidden_names(folder: Path = ".") -> List<Text> {
  io.list_names(folder).filter(name => name.starts_with("."))
}

test "a run that's cut short beside another leaves nothing after the next save" with scenarios {
  with_tool(() => {
    first = paused_save("try.board")
    cut_short(paused_save("try.board"))
    expect hidden_names().size == 2
    finish(first)
    expect run_command("refit old try.board --grid 3x4 --replace").exit_code == 0
    expect hidden_names() == []
  })
}

// Returns the names of the hidden files that runs leave if they all save at once and are cut short.
fn leave_behind(name: Str, count: Int, folder: Path = ".") -> List<Text> {
  before = hidden_names(folder)
  var runs = List<scenarios.HostProcess>()
  for _ in 0..count { runs.push(paused_save(name)) }
  for run in runs { cut_short(run) }
  left = hidden_names(folder).filter(each => not before.has(each))
  expect left.size == count
  left
}

table Save  | command: Str {
  pack      | "pack maya.json"
  refit     | "refit --grid 3x4 old"
  replacing | "refit --grid 3x4 --replace old"
}

type Fate = finished | cut_short | still_saving
data OtherRun { is_to_same_name: Bool, fate: Fate }
type OtherRuns = List<OtherRun> where it.size <= 5

test "a save removes just the hidden files that cut-short saves to its name left" (
  others: OtherRuns,
  save: Save,
) with scenarios {
  with_tool(() => {
    var runs = List<scenarios.HostProcess>(), kept = List<Text>()
    for other in others {
      before = hidden_names()
      runs.push(paused_save(if other.is_to_same_name { "new" } else { "new.2" }))
      if other.fate == :still_saving or (other.fate == :cut_short and not other.is_to_same_name) {
        kept.append(hidden_names().filter(name => not before.has(name)))
      }
    }

    // Without --replace, a save would wait for the first run that's saving to its name.
    first = others.find_where(other => other.is_to_same_name)
    must_replace = first is some(at) and others[at].fate == :still_saving
    for i, other in others {
      if other.fate == :finished { finish(runs[i]) }
    }

    for i, other in others {
      if other.fate == :cut_short { cut_short(runs[i]) }
    }

    io.remove("new")
    command = if must_replace { Save.replacing.command } else { save.command }
    expect run_command("{command} new").exit_code == 0
    expect hidden_names() == kept.sorted()
    for i, other in others {
      if other.fate == :still_saving { finish(runs[i]) }
    }
  })
}

test "leftovers are removed whatever NEW is called, and those of a similar name stay"
    with scenarios {
  with_tool(() => {
    name = each(
      "Try.Board",
      ".try",
      "é.board",
      "a-2",
      system.decode_file_name([0xff, 0x80]),
      system.decode_file_name([0x80; 240]),
      "a".repeat(222),
      "a".repeat(250),
      "a{"茶".repeat(80)}",
    )
    similar = leave_behind("{name}2", 2)
    _ = leave_behind(name, 3)
    expect run_command("{each(Save.all).command} {name}").exit_code == 0
    expect hidden_names().filter(each => each != name) == similar
  })
}

test "leftovers are removed from NEW's folder, or from beside the file that it leads to"
    with scenarios {
  with_tool(() => {
    io.make_folders("tries")
    file_details.make_symlink("try.board", "tries/latest")
    file_details.make_symlink("tries/latest", "link")
    _ = leave_behind("tries/try.board", 11, "tries")
    new = each("tries/try.board", "./tries/../tries/./try.board", "/here/tries/try.board", "link")
    expect run_command("refit old {new} --grid 3x4 --replace").exit_code == 0
    expect hidden_names("tries") == []
  })
}

test "a file that no save left stays, however much it looks like a leftover" with scenarios {
  with_tool(() => {
    [second, _] = leave_behind("new", 2) else panic("there are two")
    numbers = ["-0", "-1", "-02", "-+2", "--2", "-", "-x", "2", "-2-2", "-2.old"]
    alike = numbers.map(number => second.replace("-2", number))
      + ["{second}.kept", ".{second}", ".new.saving~", ".new.0123456789abcdef-2.saving~"]
    for name in alike { scenarios.write_file(name, "my notes") }
    (folder, link) = (second.replace("-2", "-3"), second.replace("-2", "-4"))
    io.make_folders(system.any_path(folder))
    file_details.make_symlink("maya.json", system.any_path(link))
    expect run_command("{each(Save.all).command} new").exit_code == 0
    expect hidden_names() == (alike + [folder, link]).sorted()
    expect io.read("maya.json") == maya
  })
}

test "a leftover that can't be removed doesn't stop the save, or the others' removal"
    with scenarios {
  with_tool(() => {
    stuck = leave_behind("new", 3)[0]
    scenarios.main_host().edit_disk(disk => { disk.denied = [stuck] })
    saved = run_command("{each(Save.all).command} new")
    expect saved.exit_code == 0 and saved.stderr == ""
    expect hidden_names() == [stuck] and read_file_bytes("new") is not none
  })
}

test "a leftover that's being refitted survives, under any of its names" with scenarios {
  with_tool(() => {
    leftover = leave_behind("new", 2)[each(0, 1)]
    file = read_file_bytes(leftover)
    file_details.make_symlink(system.any_path(leftover), "link")
    source = each(leftover, "link")
    expect run_command("refit {source} new --grid 2x3 {each("", "--replace")}") == failure(
      3,
      "\"new\": its hidden file \"{leftover}\" is the old board, which a save would remove. Choose another name.",
    )
    expect read_file_bytes(leftover) == file and read_file_bytes("new") is none
    expect run_command("refit {source} rescued --grid 2x3").exit_code == 0
    expect read_file_bytes(leftover) == file
  })
}

test "in a folder that can't be listed, a save succeeds, and spares a leftover that's its input"
    with scenarios {
  with_tool(() => {
    io.make_folders("drop")
    [first] = leave_behind("drop/new", 1, "drop") else panic("there's one")
    file_details.chmod("drop", 0o300)
    expect run_command("refit drop/{first} drop/new --grid 2x3 --replace").exit_code == 3
    expect read_file_bytes("drop/{first}") is not none
    expect run_command("refit old drop/new --grid 2x3 --replace").exit_code == 0
  })
}

test "saves that remove leftovers don't get in each other's way" with scenarios {
  with_tool(() => {
    _ = leave_behind("new", 3)
    scenarios.check_concurrent(
      "refit old new --grid 3x4 --replace",
      "refit old new --grid 2x3 --replace",
    )
  })
}
