import system { FakeDisk }
import ./faults { Errors, Fault, FaultyDisk, eio, enomem }

fn blocks(fillers: [u8]) -> List<u8> { fillers.flat_map(filler => List.filled(block_size, filler)) }

fn disk_with_file() -> FakeDisk {
  var disk = FakeDisk.new()
  disk.files["slot/a"] = blocks([1, 2]) + [3]
  disk
}

with Fs, Disk, FileInfo, FileControl = disk_with_file()

fn read_file(name: Str) -> List<u8> { read_around(io.Folder.open_to_read("slot"), name) }

type Milliseconds = Int where 100 <= it <= 1000

// An outage starts when its block is first read, or its file is first opened.
type Health = good | out_for(Milliseconds) | bad

fn Health.errors(self) -> Errors {
  match self {
    :good => :in_turn([])
    :out_for(ms) => :outage(eio, 1ms * ms)
    :bad => :lasting(eio)
  }
}

// `entry` is the health of the file's entry in its folder, and `healths` are those of its blocks.
fn read_despite(entry: Health, healths: [Health]) -> List<u8> {
  var all: List<Fault> = [Fault { file: "a", call: :open, errors: entry.errors() }]
  for block, health in healths {
    all.push(Fault { file: "a", call: :read, block, errors: health.errors() })
  }

  folder = io.Folder.open_to_read("slot")
  with Disk, FileInfo = FaultyDisk(all) { read_around(folder, "a") }
}

test "a block that can't be read comes back as zeros, and the rest are read" {
  expect read_despite(:good, [:bad, :good, :good]) == blocks([0, 2]) + [3]
}

test "an error of up to a second loses nothing, and a file gets one wait at most" (
  entry: Health,
  healths: [Health; 3],
) {
  // A file that had to wait to be opened has no wait left for its blocks.
  kept = List.filled_by(3, at => match healths[at] {
    :good => u8(at + 1)
    :out_for(_) if entry is :good => u8(at + 1)
    :out_for(_) | :bad => u8(0)
  })

  began = Clock.monotonic()
  expect read_despite(entry, healths)
    == if entry is :bad { [] } else { blocks(kept[..2]) + [kept[2]] }

  is_healthy = entry is :good and healths.all(health => health is :good)
  expect (Clock.monotonic() - began).seconds() == if is_healthy { 0 } else { 1 }
}

test "one or two errors lose nothing, and aren't waited for" {
  for _ in 0..each(0..=2) { Disk.read_at.answer_next(:failed(:other)) }
  began = Clock.monotonic()
  expect read_file("a") == blocks([1, 2]) + [3]
  expect Clock.monotonic() - began < 1s
}

test "mixed errors are damage only if each attempt after the wait says so" {
  var errors = List<faults.Errno>()
  for _ in 0..each(0..=6) { errors.push(each(eio, enomem)) }

  Fs.files["slot/small"] = [7]
  fault = Fault { file: "small", call: each(faults.Call.all), errors: :in_turn(errors) }
  with Disk, FileInfo = FaultyDisk([fault]) {
    if errors.size < 6 {
      expect read_file("small") == [7]
    } else if errors[3..].has(enomem) {
      expect read_file("small") fails io.Error { reason: :other, .. }
    } else {
      expect not read_file("small").has(7)
    }
  }
}

test "a file that the disk has lost is empty" { expect read_file("b").is_empty() }

test "a lack of permission isn't damage" {
  Fs.denied = ["slot/a"]
  expect read_file("a") fails io.Error { reason: :denied, .. }
}

test "nor is an error that the system gave no cause for" {
  Fs.files["slot/small"] = [7]
  for _ in 0..6 { Disk.read_at.answer_next(:failed(:other)) }
  expect read_file("small") fails io.Error { reason: :other, .. }
}

test "nor is a failure to get an open file's size" {
  Disk.size.answer_next(:failed(:other))
  expect read_file("a") fails io.Error { reason: :other, .. }
}
