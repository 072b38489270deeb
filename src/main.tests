// These tests run the real main on a simulated machine, as do whole_refits.tests and those in
// disk/.
import server/scenarios { CommandResult, read_file_bytes, run_command }
import ./board { Board }
import ./board_file
import ./description
import ./samples { sketch_board }

pub const maya: [u8] = embed "../examples/maya.json"

// Runs a test's commands on a machine that has the example's description, and its board in `old`.
pub fn with_tool(scene: fn()) {
  scenarios.run(main, autostart: false, () => {
    scenarios.write_file("maya.json", maya)
    expect run_command("pack maya.json old") == CommandResult {}
    scene()
  })
}

pub fn failure(exit_code: u8, message: Str) -> CommandResult {
  CommandResult { exit_code, stderr: "talkboard: {message}\n" }
}

// ## pack and show

test "pack writes the board that's described" with scenarios {
  with_tool(() => {
    expect read_file_bytes("old") is some(file)
      and board_file.decode(file) == description.to_board(maya)
  })
}

test "pack refuses a bad description, and replaces no file" with scenarios {
  with_tool(() => {
    scenarios.write_file("empty.json", `{"pages": []}`)
    expect run_command("pack empty.json new") == failure(2, "empty.json: there are no pages")
    expect run_command("pack x new") == failure(2, `"x": no such file or folder`)
    expect read_file_bytes("new") is none
    expect run_command("pack maya.json old") == failure(3, `"old": it already exists`)
  })
}

test "show draws each page, with its links and pins marked" with scenarios {
  with_tool(() => {
    drawn = run_command("show old").stdout
    expect drawn.contains("\n[🏠 Home]  ")
    expect drawn.ends_with("""

      Feelings (2x4)
      👍 yes*   😊 happy     🥱 bored           👎 no*
      😴 tired  🤕 it hurts  😤 leave me alone  🆘 help*

      """)
    expect run_command("show maya.json") == failure(2, "maya.json: it isn't a board file")
  })
}

// ## refit

test "refit writes the new board, reports on it and leaves the old one alone" with scenarios {
  with_tool(() => {
    old_file = read_file_bytes("old")
    run = run_command("refit old new --grid 3x4")
    expect run.exit_code == 0 and run.stderr == ""
    expect run.stdout.contains("\n💧 water                     240       2      2\n")
    expect run.stdout.contains("\n😔 sorry                      35       1      3      +2\n")
    expect run.stdout.contains("\nPages: 4 before, 7 after.\n")
    expect read_file_bytes("old") == old_file
    expect run_command("show new").stdout.starts_with("""
      Home (3x4)
      👍 yes*       🙋 I want            🛑 stop      👎 no*
      👋 hello      ➕ more              [🍎 Food]    🆘 help*
      🙏 thank you  ⏳ wait, I'm typing  [👥 People]  [⏩ Home 2]
      """)
  })
}

// Saves the board, and returns how a refit of it to one row of three cells ends.
fn refit_to_row(board: Board) -> CommandResult {
  scenarios.write_file("odd", board_file.encode(board))
  run_command("refit odd new --grid 1x3")
}

test "a board that has never been used is refitted, and has no average" with scenarios {
  with_tool(() => {
    expect refit_to_row(sketch_board(["yes . . tea"])) == CommandResult {
      stdout: """
        Phrase  Uses  Before  After  Change
        yes        0       1      1
        tea        0       1      1

        Pages: 1 before, 1 after.

        """,
    }
  })
}

test "only refit takes --replace" with scenarios {
  with_tool(() => {
    expect run_command("refit --help").stdout.contains("--replace")
    expect run_command(each("pack maya.json old --replace", "show old --replace"))
      == failure(2, "unknown option --replace (see --help)")
  })
}

// ## What refit refuses

test "a refit that can't be done says why, and writes nothing" with scenarios {
  with_tool(() => {
    expect run_command("refit old new --grid 2x2") == failure(1, """
      page "Food" needs 5 cells for its pins and its ways home and onward, but a 2x2 grid has 4. Unpin a button, or choose a grid with more cells.
      """)
    expect run_command("refit old new --grid 1x2")
      == failure(2, "--grid: must have at least 3 cells (see --help)")
    expect run_command("refit old new --grid {each("0x9", "33x1", "3", "3x4x5", "3x-4")}")
      == failure(2, "--grid must be ROWSxCOLUMNS, each from 1 to 32, as in 3x4 (see --help)")
    expect read_file_bytes("new") is none
  })
}

test "pins that clash, and counts that are too large, are explained" with scenarios {
  with_tool(() => {
    expect refit_to_row(sketch_board(["b>1", "a b", "b c", "a c"], pins: "a b c"))
      == failure(1, """
        the pins and the home button can't each keep one position on a 1x3 grid. Unpin a button, or choose a grid with more cells.
        """)
    expect refit_to_row(sketch_board(["a:4294967295 a:1"]))
      == failure(1, `the copies of "a" on one page have more uses than a file can hold`)
    expect refit_to_row(sketch_board(["{"more:2139062143 ".repeat(3)}no:1"]))
      == failure(1, `the copies of "more" on one page have more uses than a file can hold`)
    expect read_file_bytes("new") is none
  })
}

test "a damaged board isn't refitted" with scenarios {
  with_tool(() => {
    file = read_file_bytes("old") else panic("pack wrote it")
    scenarios.write_file("cut", file[..file.size - 1])
    expect run_command("refit cut new --grid 3x4")
      == failure(2, "cut: it's damaged or cut short: its checksum is wrong")
    expect read_file_bytes("new") is none
  })
}
