// The talkboard command. Only this module prints, and only src/disk uses files.
import cli
import io
import system
import ./disk/hidden_files
import ./disk/loading { Loaded }
import ./disk/saving { save_board }
import ./disk/sparing { is_seen_not_to_be_old }
import ./drawing
import ./failures { Failure }
import ./families { Shape }
import ./promises
import ./refit { NewGrid }
import ./refusals { Refusal }
import ./report

// A file may be the only copy of a board that she speaks with. So every save is all or nothing, and
// only `io.save_private` can take a name that's in use.
claim never uses files except [
  files.read,
  io.save_new,
  io.save_private,
  hidden_files.remove_if_abandoned,
]

claim never uses io.save_new except [save_board]
claim never uses io.save_private except [save_board]
claim never uses hidden_files.remove_if_abandoned except [save_board]

// Only `refit --replace` replaces a file, and then only the one at NEW.
claim before io.save_private(to, _) {
  last cli.read<Options> returned Options { command: :refit(_, new, options) }
    and options.replace
    and to == new.path()
}

// Refits a talking board to larger buttons.
data Options { command: Command }

type Command =
  | refit(board: cli.File, new: cli.File, RefitOptions)  // fit a board to a new grid, in a new file
  | show(board: cli.File)  // draw a board's pages
  | pack(description: cli.File, new: cli.File)  // make a board file from a description in JSON

data RefitOptions {
  grid: NewGrid,  // the new grid, as in 3x4
  branch: Bool,   // let a page open several added pages, and show each phrase's route
  replace: Bool,  // replace a file that's already at NEW, unless it's BOARD itself
}

Options is cli.Cli { command as "COMMAND" }
RefitOptions is cli.Cli { grid as "--grid ROWSxCOLUMNS" }

fn print(text: Str) {
  claim if succeeds { io.printed() == text.bytes }

  io.with_stdout(add => add(text)) catch e {
    fail Failure.write_failed("the output is incomplete: {e}")
  }
}

fn refit_file(path: Path, new: Path, grid: NewGrid, shape: Shape, may_replace: Bool) {
  claim before save_board(_, saved, _, _) {
    last loading.load_board returned loaded
      and promises.keeps_promises(loaded.board, saved, grid, shape)
  }

  // Her old board is never the file that's replaced, or a leftover that's removed.
  claim before io.save_private(to, _) { is_seen_not_to_be_old(to) }
  claim before hidden_files.remove_if_abandoned(hidden) { is_seen_not_to_be_old(hidden) }

  // She's shown a report only once the new board has been saved.
  claim never uses Stdout except [print]
  claim before print(_) { save_board returned _ }

  // All that she's shown is the comparison of the board in the old file with the one in the new.
  claim save_board.calls.size <= 1
  claim if succeeds {
    any loading.load_board(from) returned loaded {
      any save_board(to, saved, _, _) returned _ {
        from == path
          and to == new
          and io.printed()
            == report.compare(loaded.board, saved, with_routes: shape == :branch).bytes
      }
    }
  }

  Loaded { board: was, source } = loading.load_board(path)
  now = refit.fit_board(was, grid, shape) catch refusal {
    fail Failure.refused(explain(refusal, grid))
  }

  save_board(new, now, source, may_replace)
  print(report.compare(was, now, with_routes: shape == :branch))
}

fn explain(refusal: Refusal, grid: NewGrid) -> Text {
  advice = "Unpin a button, or choose a grid with more cells."
  match refusal {
    :crowded(page, needed) => "page \"{page}\" needs {needed} cells for its pins and its ways home and onward, but a {grid} grid has {grid.size()}. {advice}"
    :pins_clash =>
      "the pins and the home button can't each keep one position on a {grid} grid. {advice}"
    :search_gave_up => "gave up looking for a position for each pin on a {grid} grid. {advice}"
    :too_many_uses(words) =>
      "the copies of \"{words}\" on one page have more uses than a file can hold"
  }
}

fn pack(path: Path, new: Path) {
  loaded = loading.load_description(path)
  save_board(new, loaded.board, loaded.source, may_replace: false)
}

fn run(command: Command) {
  match command {
    :refit(file, new, options) => {
      shape: Shape = if options.branch { :branch } else { :chain }
      refit_file(file.path(), new.path(), options.grid, shape, may_replace: options.replace)
    }
    :show(file) => print(drawing.draw(loading.load_board(file.path()).board))
    :pack(source, new) => pack(source.path(), new.path())
  }
}

// Prints the message on standard error, with any control characters escaped, and returns the code.
fn report_error(exit_code: u8, message: Str) -> u8 {
  io.report(exit_code, "talkboard: {system.unquoted_line(message)}")
}

fn main() -> u8 {
  // A board holds all that she says, so every file is created with mode 0600.
  system.private_file_modes()

  options = cli.read<Options>("talkboard") catch e { return cli.report(e) }
  run(options.command) catch failure {
    return match failure {
      :refused(message) => report_error(1, message)
      :bad_input(message) => report_error(2, message)
      :write_failed(message) => report_error(3, message)
    }
  }

  0
}
