// Finds a player's files on the simulated machine, and damages them. A slot is a player's folder.
import server/scenarios { main_host, read_file_bytes, write_file }
import ../frames { block_size }

// The number of the `nth` generation that was added to a folder, counting from 1, or one that it
// could have if it isn't there.
pub fn number_of(nth: Int, folder: Str = "slot") -> Int {
  numbers = main_host()
    .edit_disk(disk => disk.files.keys())
    .filter_map(path => { path.trim_prefix("{folder}/").trim_suffix(".save").to_int() })
  numbers.first_where(number => number / 1_000_000_000 == nth) else (nth * 1_000_000_000)
}

pub fn path_of(nth: Int, folder: Str = "slot") -> Text { "{folder}/{number_of(nth, folder)}.save" }

pub fn bytes_of(nth: Int, folder: Str = "slot") -> List<u8> {
  read_file_bytes(path_of(nth, folder)) else panic("that generation exists")
}

pub fn slot_files() -> Map<Text, List<u8>> {
  main_host().edit_disk(disk => disk.files.filter((path, _) => path.starts_with("slot/")))
}

// A folder with a file in it can't be removed.
pub const stuck_draft = "slot/.salvage-draft/stuck"

// A file's blocks, in order. The tests' saves are small, so each section takes one. Only a rebuilt
// save has the last.
pub type Block = quests | inventory | world | preferences | losses
pub type SectionBlock = Block where it is not :losses

pub type Harm =
  | wiped                  // It's all zeros.
  | garbled                // One byte is wrong, which only the checksum can show.
  | stale(file: List<u8>)  // It's the same block of another file, or zeros if that's too short.

// This is past a frame's 29 bytes of header, and within even the shortest JSON that follows them.
const garbled_at = 40

pub fn damage(nth: Int, blocks: [Block], harm: Harm = :wiped, folder: Str = "slot") {
  var file = bytes_of(nth, folder)
  for block in blocks {
    at = Int(block) * block_size
    edit bytes = file[at..at + block_size]
    match harm {
      :garbled => bytes[garbled_at] = 0
      :stale(other) if at < other.size => bytes.copy_from(other[at..at + block_size])
      :wiped | :stale(_) => bytes.fill(0)
    }
  }

  write_file(path_of(nth, folder), file)
}
