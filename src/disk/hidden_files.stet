// A save writes a hidden file, and then renames it. Saves to one name that overlap number theirs,
// and std's next save only clears the first that it can. This finds and removes the rest.
//
// `file_changes.remove_temps` would take other names' files too, which may be waiting for a rescue.
// So this copies std's way of naming and locking them. The tests cut real saves short, and so would
// notice if std changed that.
import file_details
import fnv
import io
import system { Disk }

const suffix = ".saving~"
const max_name_bytes = 222   // A hidden file's name has no more of the saved name than this.
const lock_offset = 1 << 62  // A save holds a lock on this byte of its hidden file.

// Returns the hidden files of saves to this path, whether those are still running or were cut
// short. It leaves out any that it's unable to look up.
pub fn find(saved: Path) -> List<Path> {
  target = file_details.resolve_link(saved).display() catch _ { return [] }
  name_start = (target.find_last('/') else -1) + 1
  folder = target[..name_start]
  stem = "{folder}{stem_of(target[name_start..])}"

  // A save tries the numbers in turn, so it meets these even in a folder that can't be listed.
  var numbers = Set<Int>()
  while kind_of(numbered(stem, numbers.size + 1)) is not none { numbers.add(numbers.size + 1) }

  listed = io.list_names(system.any_path("{folder}.")) catch _ { [] }
  numbers.extend(listed.filter_map(name => number_in(name)))
  numbers.keys().map(number => numbered(stem, number)).filter(path => kind_of(path) == :file)
}

// Removes a hidden file, unless a save is still using it.
pub fn remove_if_abandoned(path: Path) {
  claim never uses files except [files.read, io.open_to_write, Disk.lock, io.remove]
  claim before io.remove(removed, _) { removed == path and last Disk.lock returned :done }

  file = io.open_to_write(path, create: false)
  if Disk.lock(file.handle, lock_offset, 1, :exclusive) is not :done { return }

  // Its save may have finished before the lock was taken, and another have begun under its name.
  if io.stat_no_follow(path) is some(now) and now.is_same_file(file.stat()) { io.remove(path) }
}

// As in ".try.board.ffdef4949e1e1440". A long name is cut between characters.
fn stem_of(name: Str) -> Text {
  bytes = system.raw_name_bytes(name)
  var end = min(bytes.size, max_name_bytes)
  while max_name_bytes - 3 < end < bytes.size and bytes[end] is 0x80..=0xbf { end -= 1 }
  ".{system.decode_file_name(bytes[..end])}.{fnv.hash_64(bytes.lower_ascii()).hex(16)}"
}

fn numbered(stem: Str, number: Int) -> Path {
  system.any_path(if number == 1 { "{stem}{suffix}" } else { "{stem}-{number}{suffix}" })
}

fn number_in(name: Str) -> Int? {
  (_, digits) = (try name.strip_suffix(suffix)).cut_last('-')
  number = try (try digits).parse_digits(10)
  if number > 1 { Int.of(number) } else { none }
}

fn kind_of(path: Path) -> system.FileKind? {
  io.stat_no_follow(path)?.kind catch _ { none }
}
