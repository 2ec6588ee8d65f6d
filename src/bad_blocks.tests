import system { At, FakeDisk, FileAccess, OpenFile, OpenMode }
import unix { SystemError }
import ./faults { Fault, FaultyDisk, eio, enomem }

fn blocks(fillers: [u8]) -> List<u8> { fillers.flat_map(filler => List.filled(block_size, filler)) }

fn disk_with_file() -> FakeDisk {
  var disk = FakeDisk.new()
  disk.files["slot/a"] = blocks([1, 2]) + [3]
  disk
}

with Fs, Disk, FileInfo, FileControl = disk_with_file()

fn read_file(name: Str) -> List<u8> { read_around(io.Folder.open_to_read("slot"), name) }

type Milliseconds = Int where 100 <= it <= 1000

// An outage starts when its block is first read, or its file is first opened.
type Health = good | out_for(Milliseconds) | bad

data Spot { health: Health, first_tried: MonotonicTime? = none }

fn Spot.is_failing(edit self) -> Bool {
  since = @first_tried else Clock.monotonic()
  @first_tried = since
  match @health {
    :good => false
    :out_for(ms) => Clock.monotonic() - since < 1ms * ms
    :bad => true
  }
}

type FailingDisk { entry: Spot, blocks: List<Spot> }

fn FailingDisk.new(entry: Health, blocks: [Health]) -> FailingDisk {
  FailingDisk { entry: Spot { health: entry }, blocks: blocks.map(health => Spot { health }) }
}

FailingDisk is Disk {
  fn open(edit self, at: At, mode: OpenMode, access: FileAccess) -> Disk.open {
    if @entry.is_failing() { :failed(:other) } else { Disk.open(at, mode, access) }
  }

  fn read_at(edit self, f: OpenFile, at: Int, edit into: [u8]) -> Disk.read_at {
    if @blocks[at / block_size].is_failing() {
      :failed(:other)
    } else {
      Disk.read_at(f, at, edit into)
    }
  }

  forward size, stat_file, open_like, open_to_change, open_above, save_target, draft, draft_in_turn
  forward draft_like, create_to_replace, publish, copy_range, read_at_yielding, write_at, sync
  forward sync_yielding, resize, reserve, truncate_and_reopen, lock, is_locked, sync_parent, unlink
  forward keep_open, free_space, close, real_path
}

FailingDisk is FileInfo {
  fn take_cause(self, _failure: system.FsError) -> SystemError? { SystemError { number: eio } }

  forward stat, stat_of, id_of, open_parent, read_folder, read_names, read_link_in, disk_space
  forward get_attribute, read_attributes, check_access, has_writer_in, real_path_of, forget_causes
  forward are_new_files_private
}

fn read_despite(entry: Health, healths: [Health]) -> List<u8> {
  folder = io.Folder.open_to_read("slot")
  with Disk, FileInfo = FailingDisk(entry, healths) { read_around(folder, "a") }
}

test "a block that can't be read comes back as zeros, and the rest are read" {
  expect read_despite(:good, [:bad, :good, :good]) == blocks([0, 2]) + [3]
}

test "an error of up to a second loses nothing, and a file gets one wait at most" (
  entry: Health,
  healths: [Health; 3],
) {
  // A file that had to wait to be opened has no wait left for its blocks.
  kept = List.filled_by(3, at => match healths[at] {
    :good => u8(at + 1)
    :out_for(_) if entry is :good => u8(at + 1)
    :out_for(_) | :bad => u8(0)
  })

  began = Clock.monotonic()
  expect read_despite(entry, healths)
    == if entry is :bad { [] } else { blocks(kept[..2]) + [kept[2]] }

  is_healthy = entry is :good and healths.all(health => health is :good)
  expect (Clock.monotonic() - began).seconds() == if is_healthy { 0 } else { 1 }
}

test "one or two errors lose nothing, and aren't waited for" {
  for _ in 0..each(0..=2) { Disk.read_at.answer_next(:failed(:other)) }
  began = Clock.monotonic()
  expect read_file("a") == blocks([1, 2]) + [3]
  expect Clock.monotonic() - began < 1s
}

test "mixed errors are damage only if each attempt after the wait says so" {
  var errors = List<faults.Errno>()
  for _ in 0..each(0..=6) { errors.push(each(eio, enomem)) }

  Fs.files["slot/small"] = [7]
  with Disk, FileInfo = FaultyDisk(Fault { file: "small", call: each(faults.Call.all), errors }) {
    if errors.size < 6 {
      expect read_file("small") == [7]
    } else if errors[3..].has(enomem) {
      expect read_file("small") fails io.Error { reason: :other, .. }
    } else {
      expect not read_file("small").has(7)
    }
  }
}

test "a file that the disk has lost is empty" { expect read_file("b").is_empty() }

test "a lack of permission isn't damage" {
  Fs.denied = ["slot/a"]
  expect read_file("a") fails io.Error { reason: :denied, .. }
}

test "nor is an error that the system gave no cause for" {
  Fs.files["slot/small"] = [7]
  for _ in 0..6 { Disk.read_at.answer_next(:failed(:other)) }
  expect read_file("small") fails io.Error { reason: :other, .. }
}

test "nor is a failure to get an open file's size" {
  Disk.size.answer_next(:failed(:other))
  expect read_file("a") fails io.Error { reason: :other, .. }
}
