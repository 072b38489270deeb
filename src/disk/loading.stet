// Reads a board from a file or a pipe.
import io
import ../board { Board }
import ../board_file
import ../description
import ../failures { Failure }

// Where a board came from, which may be a pipe, and the bytes that were read there.
pub data Source { path: Path, bytes: List<u8> }

pub data Loaded { board: Board, source: Source }

pub fn load_board(path: Path) -> Loaded {
  claim if succeeds {
    result.source.path == path and any io.read(from, _) returned file {
      from == path and board_file.decode(file) == result.board and file == result.source.bytes
    }
  }

  source = read_source(path)
  board = board_file.decode(source.bytes) catch board_file.FileError(e) {
    fail Failure.bad_input("{path}: {e.message}")
  }

  Loaded { board, source }
}

pub fn load_description(path: Path) -> Loaded {
  source = read_source(path)
  board = description.to_board(source.bytes) catch description.InvalidDescription(e) {
    fail Failure.bad_input("{path}: {e.message}")
  }

  Loaded { board, source }
}

fn read_source(path: Path) -> Source {
  bytes = io.read(path) catch e { fail Failure.bad_input("{e}") }
  Source { path, bytes }
}
