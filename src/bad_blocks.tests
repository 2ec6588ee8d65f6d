import system { FakeDisk }

fn blocks(fillers: [u8]) -> List<u8> { fillers.flat_map(filler => List.filled(block_size, filler)) }

fn disk_with_file() -> FakeDisk {
  var disk = FakeDisk.new()
  disk.files["slot/a"] = blocks([1, 2]) + [3]
  disk
}

with Fs, Disk, FileInfo, FileControl = disk_with_file()

fn read_file(name: Str) -> List<u8> { read_around(io.Folder.open_to_read("slot"), name) }

test "a block that can't be read comes back as zeros, and the rest are read" {
  for _ in 0..3 { Disk.read_at.answer_next(:failed(:other)) }
  expect read_file("a") == blocks([0, 2]) + [3]
}

test "a passing error loses nothing" {
  for _ in 0..each(0..=2) { Disk.read_at.answer_next(:failed(:other)) }
  expect read_file("a") == blocks([1, 2]) + [3]
}

test "a file that the disk has lost is empty" { expect read_file("b").is_empty() }

test "a lack of permission isn't damage" {
  Fs.denied = ["slot/a"]
  expect read_file("a") fails io.Error { reason: :denied, .. }
}

test "nor is a failure to get an open file's size" {
  Disk.size.answer_next(:failed(:other))
  expect read_file("a") fails io.Error { reason: :other, .. }
}
