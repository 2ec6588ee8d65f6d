// Reads a file from a failing disk. A sector that lost power mid-write often can't be read at all,
// and an ordinary read would then give up on the whole file.
import io
import ./frames { block_size }

// A passing error mustn't cost the player any progress.
const attempts = 3

// Returns the file's bytes, with zeros for each block that the disk can't read, or no bytes if it
// can't even find the file. Other failures, such as a lack of permission, say nothing about the
// data, so they're passed on.
pub fn read_around(folder: io.Folder, name: Str) -> List<u8> {
  file = unless_damaged(() => folder.open(name)) else return []
  size = file.size()

  var bytes = List<u8>()
  for at in 0..size by block_size {
    wanted = min(block_size, size - at)
    block = unless_damaged(() => file.read_exact(at, wanted) else fail file.error(:changed))
    bytes.append(block else List.filled(wanted, u8(0)))
  }

  bytes
}

// A damaged folder can list a name that's missing when it's opened.
fn unless_damaged<T: Owned>(operation: fn() -> T fails io.Error) -> T? {
  for _ in 0..attempts {
    return operation() catch io.Error { reason: :other | :missing, .. } { continue }
  }

  none
}
