// A disk whose opens and reads fail with Linux's own errors, which a FakeDisk doesn't tell apart.
import system { At, FileAccess, FsError, OpenFile, OpenMode }
import unix { FileInfo, SystemError }
import ./frames { block_size }

pub type Errno = Int where 1 <= it <= 133

pub const enoent = 2
pub const eio = 5
pub const enomem = 12
pub const ebadmsg = 74
pub const euclean = 117

// What the runtime makes of each error.
table reason_for(errno: Errno) -> FsError {
  1 or 13              => :denied
  2                    => :missing
  6                    => :not_file
  11 or 16 or 26       => :busy
  17                   => :exists
  18                   => :cross_device
  20                   => :not_folder
  21                   => :is_folder
  22 or 31 or 36 or 40 => :invalid
  23 or 24             => :too_many
  27                   => :too_large
  28 or 122            => :full
  29 or 95             => :unsupported
  30                   => :read_only
  32                   => :closed
  39                   => :not_empty
  _                    => :other
}

pub type Call = open | read

pub type Errors =
  | in_turn(List<Errno>)     // Each call takes the next, and then the calls succeed.
  | outage(Errno, Duration)  // It starts at the first call.
  | lasting(Errno)

// The errors of one call, on the files whose names start with `file`. With no `block`, they apply
// to a read of any block.
pub data Fault { file: Text, call: Call, block: Int? = none, errors: Errors }

data Watch { fault: Fault, calls: Size = 0, first_called: MonotonicTime? = none }

fn Watch.next_error(edit self) -> Errno? {
  since = @first_called else Clock.monotonic()
  @first_called = since
  @calls += 1
  match @fault.errors {
    :in_turn(errors) => errors.get(@calls - 1)
    :outage(errno, length) => if Clock.monotonic() - since < length { errno } else { none }
    :lasting(errno) => errno
  }
}

// The program reads one file at a time, so a read is of the one that it opened last.
pub type FaultyDisk { watches: List<Watch>, opened: Text = "", cause: Errno? = none }

pub fn FaultyDisk.new(faults: [Fault]) -> FaultyDisk {
  FaultyDisk { watches: faults.map(fault => Watch { fault }) }
}

fn FaultyDisk.failure(edit self, call: Call, block: Int? = none) -> FsError? {
  at = try @watches.find_where(watch => {
    fault = watch.fault
    @opened.starts_with(fault.file)
      and fault.call == call
      and (fault.block is none or fault.block == block)
  })

  errno = try @watches[at].next_error()
  @cause = errno
  reason_for(errno)
}

pub FaultyDisk is Disk {
  fn open(edit self, at: At, mode: OpenMode, access: FileAccess) -> Disk.open {
    @opened = if at is :below(_, name) { name.utf8_lossy() } else { "" }
    reason = @failure(:open) else return Disk.open(at, mode, access)
    :failed(reason)
  }

  fn read_at(edit self, f: OpenFile, at: Int, edit into: [u8]) -> Disk.read_at {
    reason = @failure(:read, at / block_size) else return Disk.read_at(f, at, edit into)
    :failed(reason)
  }

  forward size, stat_file, open_like, open_to_change, open_above, save_target, draft, draft_in_turn
  forward draft_like, create_to_replace, publish, copy_range, read_at_yielding, write_at, sync
  forward sync_yielding, resize, reserve, truncate_and_reopen, lock, is_locked, sync_parent, unlink
  forward keep_open, free_space, close, real_path
}

pub FaultyDisk is FileInfo {
  fn take_cause(edit self, failure: FsError) -> SystemError? {
    errno = @cause.take() else return FileInfo.take_cause(failure)
    SystemError { number: errno }
  }

  forward stat, stat_of, id_of, open_parent, read_folder, read_names, read_link_in, disk_space
  forward get_attribute, read_attributes, check_access, has_writer_in, real_path_of, forget_causes
  forward are_new_files_private
}
