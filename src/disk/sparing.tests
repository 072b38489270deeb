// test/sources.py tries pipes too, which the simulated machine doesn't have.
import file_details
import server/scenarios { read_file_bytes, run_command }
import ../main { failure, with_tool }

test "refit won't write over the old board" with scenarios {
  with_tool(() => {
    old_file = read_file_bytes("old")
    expect run_command("refit old old --grid 3x4") == failure(3, `"old": it already exists`)
    expect read_file_bytes("old") == old_file
  })
}

test "--replace won't write over the old board, under any of its names" with scenarios {
  with_tool(() => {
    old_file = read_file_bytes("old")
    file_details.make_symlink("old", "link")
    file_details.make_hard_link("old", "twin")
    source = each("old", "link")
    new = each("old", "./old", "link", "twin")
    expect run_command("refit {source} {new} --grid 3x4 --replace")
      == failure(3, "\"{new}\": it's the old board, which is never replaced")
    expect read_file_bytes("old") == old_file and old_file == io.read("twin")
  })
}
