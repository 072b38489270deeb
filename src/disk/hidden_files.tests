// These tests cut real saves short, on a simulated machine, and see what later ones remove.
import server/scenarios { read_file_bytes, run_command }
import ../main { failure, maya, with_tool }

// Starts a refit to the name, and pauses it in the middle of its save.
fn paused_save(name: Str) -> scenarios.HostProcess {
  scenarios.set_disk_fault(:slow(1s))
  run = scenarios.start_command("refit old {name} --grid 3x4 --replace")
  scenarios.wait(100ms)
  run.signal(:stop)
  scenarios.set_disk_fault(:ok)
  scenarios.wait(2s)
  expect run.exit_code() is none
  run
}

fn finish(run: scenarios.HostProcess) {
  run.signal(:cont)
  expect run.wait_for_exit(10s) == 0
}

fn cut_short(run: scenarios.HostProcess) {
  run.signal(:kill)
  expect run.wait_for_exit(10s) is not none
}

fn hidden_names(folder: Path = ".") -> List<Text> {
  io.list_names(folder).filter(name => name.starts_with("."))
}

test "a run that's cut short beside another leaves nothing after the next save" with scenarios {
  with_tool(() => {
    first = paused_save("try.board")
    cut_short(paused_save("try.board"))
    expect hidden_names().size == 2
    finish(first)
    expect run_command("refit old try.board --grid 3x4 --replace").exit_code == 0
    expect hidden_names() == []
  })
}

// Returns the names of the hidden files that runs leave if they all save at once and are cut short.
fn leave_behind(name: Str, count: Int, folder: Path = ".") -> List<Text> {
  before = hidden_names(folder)
  var runs = List<scenarios.HostProcess>()
  for _ in 0..count { runs.push(paused_save(name)) }
  for run in runs { cut_short(run) }
  left = hidden_names(folder).filter(each => not before.has(each))
  expect left.size == count
  left
}

table Save  | command: Str {
  pack      | "pack maya.json"
  refit     | "refit --grid 3x4 old"
  replacing | "refit --grid 3x4 --replace old"
}

type Fate = finished | cut_short | still_saving
data OtherRun { is_to_same_name: Bool, fate: Fate }
type OtherRuns = List<OtherRun> where it.size <= 5

test "a save removes just the hidden files that cut-short saves to its name left" (
  others: OtherRuns,
  save: Save,
) with scenarios {
  with_tool(() => {
    var runs = List<scenarios.HostProcess>(), kept = List<Text>()
    for other in others {
      before = hidden_names()
      runs.push(paused_save(if other.is_to_same_name { "new" } else { "new.2" }))
      if other.fate == :still_saving or (other.fate == :cut_short and not other.is_to_same_name) {
        kept.append(hidden_names().filter(name => not before.has(name)))
      }
    }

    // Without --replace, a save would wait for the first run that's saving to its name.
    first = others.find_where(other => other.is_to_same_name)
    must_replace = first is some(at) and others[at].fate == :still_saving
    for i, other in others {
      if other.fate == :finished { finish(runs[i]) }
    }

    for i, other in others {
      if other.fate == :cut_short { cut_short(runs[i]) }
    }

    io.remove("new")
    command = if must_replace { Save.replacing.command } else { save.command }
    expect run_command("{command} new").exit_code == 0
    expect hidden_names() == kept.sorted()
    for i, other in others {
      if other.fate == :still_saving { finish(runs[i]) }
    }
  })
}

test "leftovers are removed whatever NEW is called, and those of a similar name stay"
    with scenarios {
  with_tool(() => {
    name = each(
      "Try.Board",
      ".try",
      "é.board",
      "a-2",
      system.decode_file_name([0xff, 0x80]),
      system.decode_file_name([0x80; 240]),
      "a".repeat(222),
      "a".repeat(250),
      "a{"茶".repeat(80)}",
    )
    similar = leave_behind("{name}2", 2)
    _ = leave_behind(name, 3)
    expect run_command("{each(Save.all).command} {name}").exit_code == 0
    expect hidden_names().filter(each => each != name) == similar
  })
}

test "leftovers are removed from NEW's folder, or from beside the file that it leads to"
    with scenarios {
  with_tool(() => {
    io.make_folders("tries")
    file_details.make_symlink("try.board", "tries/latest")
    file_details.make_symlink("tries/latest", "link")
    _ = leave_behind("tries/try.board", 11, "tries")
    new = each("tries/try.board", "./tries/../tries/./try.board", "/here/tries/try.board", "link")
    expect run_command("refit old {new} --grid 3x4 --replace").exit_code == 0
    expect hidden_names("tries") == []
  })
}

test "a file that no save left stays, however much it looks like a leftover" with scenarios {
  with_tool(() => {
    [second, _] = leave_behind("new", 2) else panic("there are two")
    numbers = ["-0", "-1", "-02", "-+2", "--2", "-", "-x", "2", "-2-2", "-2.old"]
    alike = numbers.map(number => second.replace("-2", number))
      + ["{second}.kept", ".{second}", ".new.saving~", ".new.0123456789abcdef-2.saving~"]
    for name in alike { scenarios.write_file(name, "my notes") }
    (folder, link) = (second.replace("-2", "-3"), second.replace("-2", "-4"))
    io.make_folders(system.any_path(folder))
    file_details.make_symlink("maya.json", system.any_path(link))
    expect run_command("{each(Save.all).command} new").exit_code == 0
    expect hidden_names() == (alike + [folder, link]).sorted()
    expect io.read("maya.json") == maya
  })
}

test "a leftover that can't be removed doesn't stop the save, or the others' removal"
    with scenarios {
  with_tool(() => {
    stuck = leave_behind("new", 3)[0]
    scenarios.main_host().edit_disk(disk => { disk.denied = [stuck] })
    saved = run_command("{each(Save.all).command} new")
    expect saved.exit_code == 0 and saved.stderr == ""
    expect hidden_names() == [stuck] and read_file_bytes("new") is not none
  })
}

test "a leftover that's being refitted survives, under any of its names" with scenarios {
  with_tool(() => {
    leftover = leave_behind("new", 2)[each(0, 1)]
    file = read_file_bytes(leftover)
    file_details.make_symlink(system.any_path(leftover), "link")
    source = each(leftover, "link")
    expect run_command("refit {source} new --grid 2x3 {each("", "--replace")}") == failure(
      3,
      "\"new\": its hidden file \"{leftover}\" is the old board, which a save would remove. Choose another name.",
    )
    expect read_file_bytes(leftover) == file and read_file_bytes("new") is none
    expect run_command("refit {source} rescued --grid 2x3").exit_code == 0
    expect read_file_bytes(leftover) == file
  })
}

test "in a folder that can't be listed, a save succeeds, and spares a leftover that's its input"
    with scenarios {
  with_tool(() => {
    io.make_folders("drop")
    [first] = leave_behind("drop/new", 1, "drop") else panic("there's one")
    file_details.chmod("drop", 0o300)
    expect run_command("refit drop/{first} drop/new --grid 2x3 --replace").exit_code == 3
    expect read_file_bytes("drop/{first}") is not none
    expect run_command("refit old drop/new --grid 2x3 --replace").exit_code == 0
  })
}

test "saves that remove leftovers don't get in each other's way" with scenarios {
  with_tool(() => {
    _ = leave_behind("new", 3)
    scenarios.check_concurrent(
      "refit old new --grid 3x4 --replace",
      "refit old new --grid 2x3 --replace",
    )
  })
}
