// Saves a board, whole or not at all, and removes what earlier saves to its name left behind.
import io
import ../board { Board }
import ../board_file
import ../failures { Failure }
import ./hidden_files
import ./loading { Source }
import ./sparing { must_spare }

// It spares the file that the board came from, at `source`.
pub fn save_board(path: Path, board: Board, source: Source, may_replace: Bool) {
  claim before io.save_new(to, file, _) { to == path and board_file.decode(file) == board }
  claim before io.save_private(to, file) { to == path and board_file.decode(file) == board }
  claim if succeeds { io.save_new returned _ or io.save_private returned _ }

  // It removes only the hidden files of this name, and only once it has saved.
  claim before hidden_files.remove_if_abandoned(hidden) {
    (io.save_new returned _ or io.save_private returned _)
      and any hidden_files.find(of) returned found { of == path and found.has(hidden) }
  }

  file = board_file.encode(board)
  {
    refuse_if_hidden_file(path, source)
    if may_replace { replace_file(path, file, source) } else { io.save_new(path, file) }
  } catch io.Error(e) {
    fail Failure.write_failed("{e}")
  }

  remove_leftovers(path, source)
}

fn refuse_if_hidden_file(path: Path, source: Source) {
  for hidden in hidden_files.find(path) {
    if must_spare(hidden, source, :clearing) {
      fail Failure.write_failed(
        "\"{path}\": its hidden file \"{hidden}\" is the old board, which a save would remove. Choose another name."
      )
    }
  }
}

fn replace_file(path: Path, file: [u8], source: Source) {
  kind = io.stat(path)?.kind else :file  // A name that leads nowhere is given a file.
  if kind == :folder { fail io.error(path, :is_folder) }
  if kind != :file or is_device_name(path.display()) { fail io.error(path, :not_file) }
  if must_spare(path, source, :replacing) {
    fail Failure.write_failed("\"{path}\": it's the old board, which is never replaced")
  }

  // `io.save` would keep the mode of the file that's there, which may let others read it.
  io.save_private(path, file)
}

// std writes straight into these names, with no rename, so the save wouldn't be all or nothing.
// Their kind doesn't show that: /dev/stdout may lead to a file, and the kernel's settings in /sys/
// look like files. But /dev/shm/ is an ordinary folder, where std saves as usual.
fn is_device_name(name: Str) -> Bool {
  (name.starts_with("/dev/") and not name.starts_with("/dev/shm/")) or name.starts_with("/sys/")
}

fn remove_leftovers(path: Path, source: Source) {
  for hidden in hidden_files.find(path) {
    {
      if not must_spare(hidden, source, :tidying) { hidden_files.remove_if_abandoned(hidden) }
    } catch io.Error(_) {}  // The board is saved, even if a leftover has to stay.
  }
}
