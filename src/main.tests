// These tests run the real main on a simulated machine.
import server/scenarios { CommandResult, check_all_or_nothing, read_file_bytes, run_command }

const maya: [u8] = embed "../examples/maya.json"

// Runs a test's commands on a machine that has the example's description, and its board in `old`.
fn with_tool(scene: fn()) {
  scenarios.run(main, autostart: false, () => {
    scenarios.write_file("maya.json", maya)
    expect run_command("pack maya.json old") == CommandResult {}
    scene()
  })
}

fn failure(exit_code: u8, message: Str) -> CommandResult {
  CommandResult { exit_code, stderr: "talkboard: {message}\n" }
}

test "pack writes the board that's described" with scenarios {
  with_tool(() => {
    expect read_file_bytes("old") is some(file)
      and board_file.decode(file) == description.to_board(maya)
  })
}

test "pack refuses a bad description, and replaces no file" with scenarios {
  with_tool(() => {
    scenarios.write_file("empty.json", `{"pages": []}`)
    expect run_command("pack empty.json new") == failure(2, "empty.json: there are no pages")
    expect run_command("pack x new") == failure(2, `"x": no such file or folder`)
    expect read_file_bytes("new") is none
    expect run_command("pack maya.json old") == failure(3, `"old": it already exists`)
  })
}

test "whatever fails, pack writes the whole file or none" with scenarios {
  with_tool(() => check_all_or_nothing("pack maya.json new"))
}

test "show draws each page, with its links and pins marked" with scenarios {
  with_tool(() => {
    drawn = run_command("show old").stdout
    expect drawn.contains("\n[🏠 Home]  ")
    expect drawn.ends_with("""

      Feelings (2x4)
      👍 yes*   😊 happy     🥱 bored           👎 no*
      😴 tired  🤕 it hurts  😤 leave me alone  🆘 help*

      """)
    expect run_command("show maya.json") == failure(2, "maya.json: it isn't a board file")
  })
}
