// Finds a player's files on the simulated machine.

// The file of the `nth` generation that was added to a folder, counting from 1.
pub fn path_of(nth: Int, folder: Str = "slot") -> Text { "{folder}/{nth.zero_pad(6)}.save" }
