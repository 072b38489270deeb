// Decides which files a save has to leave alone, because they may be her old board.
import io
import ./loading { Source }

// What's about to happen to a file.
pub type Threat =
  | replacing  // It's NEW, which `--replace` writes over.
  | clearing   // It's a hidden file of NEW, which std may clear away as it saves.
  | tidying    // It's a hidden file of NEW, which is to be removed now that the board is saved.

// Fails if the file can't be looked at, and the save would put it at risk.
pub fn must_spare(path: Path, source: Source, threat: Threat) -> Bool fails io.Error {
  is_old_board(path, source) catch e {
    match threat {
      // std can't clear a file that has gone meanwhile, or that this user can't open.
      :clearing if e.reason is :missing | :denied => false
      :clearing | :replacing => fail e
      // The save has succeeded, and a leftover that stays does no harm.
      :tidying => true
    }
  }
}

// A pipe doesn't say which file its bytes are from, so any file that holds just those may be hers.
fn is_old_board(path: Path, source: Source) -> Bool {
  if io.is_same_file(source.path, path) { return true }
  if io.stat(source.path)?.kind == :file { return false }
  io.stat(path)?.size == source.bytes.size and io.read(path) == source.bytes
}

// ## What has to be seen of a file before it's replaced or removed

// It isn't the file that the old board was read from. Unless that's an ordinary file, nor does it
// hold the bytes that were read.
pub spec fn is_seen_not_to_be_old(path: Path) -> Bool {
  any loading.load_board(from) returned loaded {
    last io.is_same_file(from, path) returned false
      and (is_seen_as_file(from) or is_seen_to_differ(path, loaded.source.bytes))
  }
}

spec fn is_seen_as_file(path: Path) -> Bool {
  any io.stat(at) returned found { at == path and found?.kind == :file }
}

spec fn is_seen_to_differ(path: Path, bytes: [u8]) -> Bool {
  (any io.stat(at) returned found { at == path and found?.size != bytes.size })
    or any io.read(at, _) returned found { at == path and found != bytes }
}
