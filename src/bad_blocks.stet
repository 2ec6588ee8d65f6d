// Reads a file from a failing disk. A sector that lost power mid-write often can't be read at all,
// and an ordinary read would then give up on the whole file.
import io
import unix { FileInfo }
import ./frames { block_size }

// A passing error mustn't cost the player any progress, so the attempts are repeated after a pause.
const attempts = 3
const pause = 1s

type Call = open | read

// Returns the file's bytes, with zeros for each block that the disk can't read, or no bytes if it
// can't even find the file. Other failures, such as a lack of memory, say nothing about the data,
// so they're passed on.
pub fn read_around(folder: io.Folder, name: Str) -> List<u8> {
  // However much of a file is bad, the player waits for it once at most.
  claim Timer.sleep.calls.size <= 1

  var has_waited = false
  file = without_waiting(() => folder.open(name)) else {
    wait_once(edit has_waited)
    unless_damaged(:open, () => folder.open(name)) else return []
  }

  var bytes = List.filled(file.size(), u8(0)), unread = List<Int>()
  for at in 0..bytes.size by block_size {
    if without_waiting(() => read_block(file, at, edit bytes)) is none { unread.push(at) }
  }

  // This comes last, so that a block that's really bad can't use up the wait for those after it.
  for at in unread {
    invariant Timer.sleep.calls.size <= if has_waited { 1 } else { 0 }

    wait_once(edit has_waited)
    _ = unless_damaged(:read, () => read_block(file, at, edit bytes))
  }

  bytes
}

// This program has no deadlines and cancels nothing, so the sleep can't end early.
fn wait_once(edit has_waited: Bool) {
  if not has_waited { _ = Timer.sleep(pause) }
  has_waited = true
}

// Fills in the block that starts at `at`, or fails and leaves it alone.
fn read_block(file: io.File, at: Int, edit bytes: [u8]) {
  require 0 <= at < bytes.size

  wanted = min(block_size, bytes.size - at)
  block = file.read_exact(at, wanted) else fail file.error(:changed)
  bytes[at..at + wanted].copy_from(block)
}

// Makes the attempts before the pause. Returns none if the operation should be tried again after
// it.
fn without_waiting<T: Owned>(operation: fn() -> T fails io.Error) -> T? {
  for _ in 0..attempts {
    return operation() catch e {
      if has_plain_cause(e) { fail e }
      continue
    }
  }

  none
}

// Makes the attempts after the pause. Returns none only if each of them says that the data is bad.
fn unless_damaged<T: Owned>(call: Call, operation: fn() -> T fails io.Error) -> T? {
  var unexplained: io.Error? = none
  for _ in 0..attempts {
    FileInfo.forget_causes()
    return operation() catch e {
      if has_plain_cause(e) { fail e }
      if not is_damage(call, e) { unexplained = e }
      continue
    }
  }

  if unexplained is some(error) { fail error }
  none
}

// Trying again won't help with an error such as a lack of permission.
fn has_plain_cause(error: io.Error) -> Bool { error.reason is not :other | :missing }

// A damaged folder can list a name that's missing when it's opened. For the rest, only the system's
// own error tells a bad block from a shortage of memory, since io calls them both `other`.
fn is_damage(call: Call, error: io.Error) -> Bool {
  if error.reason is :missing { return call is :open }

  FileInfo.take_cause(error.reason)?.name() is some("EIO" | "EBADMSG" | "EUCLEAN")
}
