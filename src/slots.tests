// Finds a player's files on the simulated machine.
import server/scenarios { main_host }

// The number of the `nth` generation that was added to a folder, counting from 1, or one that it
// could have if it isn't there.
pub fn number_of(nth: Int, folder: Str = "slot") -> Int {
  numbers = main_host()
    .edit_disk(disk => disk.files.keys())
    .filter_map(path => { path.trim_prefix("{folder}/").trim_suffix(".save").to_int() })
  numbers.first_where(number => number / 1_000_000_000 == nth) else (nth * 1_000_000_000)
}

pub fn path_of(nth: Int, folder: Str = "slot") -> Text { "{folder}/{number_of(nth, folder)}.save" }
