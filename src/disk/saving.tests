// These tests run the real main on a simulated machine.
import file_details
import server/scenarios { CommandResult, check_all_or_nothing, read_file_bytes, run_command }
import ../main { failure, with_tool }

// A small board whose reports differ from one grid to the next.
const tried_on_several_grids: [u8] = embed "../../test/tried_on_several_grids.json"

// ## Replacing a file

test "with --replace, one name serves for try after try" with scenarios {
  with_tool(() => {
    small = CommandResult {
      stdout: """
        Phrase  Uses  Before  After  Change
        yes      100       1      1
        I want    80       1      1
        no        75       1      1
        water     30       2      4      +2
        hello     25       1      2      +1
        stop      18       1      3      +2
        pizza     12       2      4      +2
        thanks     9       1      3      +2
        tea        6       2      4      +2

        Pages: 2 before, 5 after.
        Average presses, weighted by use: 1.14 before, 1.63 after.

        """,
    }

    scenarios.write_file("board.json", tried_on_several_grids)
    expect run_command("pack board.json old.board") == CommandResult {}
    expect run_command("refit old.board try.board --grid 2x2 --replace") == small
    expect run_command("refit old.board try.board --grid 2x3 --branch")
      == failure(3, `"try.board": it already exists`)
    expect run_command("refit old.board try.board --grid 2x3 --branch --replace") == CommandResult {
      stdout: """
        Phrase  Uses  Before  After  Change  Route
        yes      100       1      1          r1c1
        I want    80       1      1          r1c2
        no        75       1      1          r1c3
        water     30       2      2          r2c2 r1c2
        hello     25       1      1          r2c1
        stop      18       1      2      +1  r2c3 r1c2
        pizza     12       2      2          r2c2 r2c2
        thanks     9       1      2      +1  r2c3 r2c3
        tea        6       2      2          r2c2 r2c3

        Pages: 2 before, 3 after.
        Average presses, weighted by use: 1.14 before, 1.21 after.

        """,
    }

    refused = run_command("refit old.board try.board --grid 1x3 --replace")
    expect refused.exit_code == 1 and refused.stdout == "" and refused.stderr.contains("cells")
    expect run_command("show try.board") == CommandResult {
      stdout: """
        Home (2x3)
        yes*   I want  no*
        hello  [Food]  [⏩ Home 2: stop]

        Food (2x3)
        yes*    water  no*
        [Home]  pizza  tea

        Home 2 (2x3)
        yes*    stop  no*
        [Home]  .     thanks

        """,
    }

    scenarios.write_file("scrap.board", "not a board\n")
    expect run_command("refit old.board scrap.board --replace --grid 2x2") == small
  })
}

test "whatever NEW held, --replace saves and reports as a refit to an unused name does"
    with scenarios {
  with_tool(() => {
    options = each("--grid 3x4", "--grid 3x4 --branch")
    unused = run_command("refit old unused {options}")
    scenarios.write_file("new", "x".repeat(each(0, 1, 10_000)))
    names = io.list_names(".")
    expect unused.exit_code == 0 and run_command("refit old new {options} --replace") == unused
    expect read_file_bytes("new") == read_file_bytes("unused")
    expect io.list_names(".") == names
  })
}

test "if nothing is there, --replace makes no difference, even if NEW can't be made"
    with scenarios {
  with_tool(() => {
    new = each("new", "nowhere/new", "old/new", "new/")
    plain = run_command("refit old {new} --grid 3x4")
    saved = read_file_bytes("new")
    io.remove("new")
    expect run_command("refit old {new} --grid 3x4 --replace") == plain
    expect read_file_bytes("new") == saved
  })
}

test "a refusal or a bad input is the same with --replace, and leaves NEW as it was"
    with scenarios {
  with_tool(() => {
    (source, grid) = each(("old", "2x2"), ("old", "1x2"), ("maya.json", "3x4"), ("x", "3x4"))
    new = each("new", "old", "trials")
    scenarios.write_file("new", "an earlier try")
    io.make_folders("trials")
    old_file = read_file_bytes("old")
    failed = run_command("refit {source} {new} --grid {grid}")
    expect failed.exit_code is 1 | 2
    expect run_command("refit {source} {new} --grid {grid} --replace") == failed
    expect scenarios.read_file("new") == "an earlier try" and read_file_bytes("old") == old_file
  })
}

test "--replace leaves a folder alone, and says why" with scenarios {
  with_tool(() => {
    io.make_folders("trials")
    scenarios.write_file("trials/notes.txt", "2x2 is too slow\n")
    new = each("trials", "trials/", ".")
    expect run_command("refit old {new} --grid 3x4 --replace")
      == failure(3, "\"{new}\": it's a folder")
    expect io.list_names("trials") == ["notes.txt"]
    expect scenarios.read_file("trials/notes.txt") == "2x2 is too slow\n"
  })
}

// ## Privacy

fn mode_of(path: Path) -> Int {
  details = file_details.metadata(path, follow: false) else panic("the file is there")
  details.mode & 0o7777
}

test "a new board is its owner's alone, whatever the old file allowed" with scenarios {
  with_tool(() => {
    expect mode_of("old") == 0o600
    old_mode = each(0o600, 0o400, 0o666)
    file_details.chmod("old", old_mode)
    expect run_command("refit old new --grid 3x4").exit_code == 0
    expect mode_of("new") == 0o600 and mode_of("old") == old_mode
  })
}

test "a new board is its owner's alone, whatever the file that it replaced allowed" with scenarios {
  with_tool(() => {
    scenarios.write_file("new", "an earlier try")
    file_details.chmod("new", each(0o666, 0o644, 0o444, 0))
    expect run_command("refit old new --grid 3x4 --replace").exit_code == 0
    expect mode_of("new") == 0o600
  })
}

// ## Failures, and runs that overlap

test "whatever fails, pack writes the whole file or none" with scenarios {
  with_tool(() => check_all_or_nothing("pack maya.json new"))
}

test "whatever fails, refit writes the whole file or none" with scenarios {
  with_tool(() => check_all_or_nothing("refit old new --grid 3x4"))
}

test "whatever fails, --replace leaves the earlier file or the whole new board" with scenarios {
  with_tool(() => {
    if each(true, false) { scenarios.write_file("new", "an earlier try") }
    check_all_or_nothing("refit old new --grid 3x4 --replace")
  })
}

test "on a full disk, --replace says so and leaves the folder as it was" with scenarios {
  with_tool(() => {
    scenarios.write_file("new", "an earlier try")
    names = io.list_names(".")
    scenarios.set_disk_fault(:full)
    expect run_command("refit old new --grid 3x4 --replace")
      == failure(3, `"new": the disk is full`)
    expect scenarios.read_file("new") == "an earlier try" and io.list_names(".") == names
  })
}

test "of two refits to one file at once, only one writes it" with scenarios {
  with_tool(
    () => scenarios.check_concurrent("refit old new --grid 3x4", "refit old new --grid 2x3")
  )
}

test "two refits at once, with --replace on either or both, end as if they took turns"
    with scenarios {
  with_tool(() => {
    if each(true, false) { scenarios.write_file("new", "an earlier try") }
    (first, second) = each(("--replace", "--replace"), ("--replace", ""), ("", "--replace"))
    scenarios.check_concurrent(
      "refit old new --grid 3x4 {first}",
      "refit old new --grid 2x3 {second}",
      // A run with the option gives way to one without it that's in the middle of its save.
      busy: if first == "" { ["it's busy"] } else { [] },
    )
  })
}
