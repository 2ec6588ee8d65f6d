// Fails the calls on one file with Linux's own errors, which a FakeDisk doesn't tell apart.
import system { At, FileAccess, FsError, OpenFile, OpenMode }
import unix { FileInfo, SystemError }

pub type Errno = Int where 1 <= it <= 133

pub const enoent = 2
pub const eio = 5
pub const enomem = 12
pub const ebadmsg = 74
pub const euclean = 117

// What the runtime makes of each error.
table reason_for(errno: Errno) -> FsError {
  1 or 13              => :denied
  2                    => :missing
  6                    => :not_file
  11 or 16 or 26       => :busy
  17                   => :exists
  18                   => :cross_device
  20                   => :not_folder
  21                   => :is_folder
  22 or 31 or 36 or 40 => :invalid
  23 or 24             => :too_many
  27                   => :too_large
  28 or 122            => :full
  29 or 95             => :unsupported
  30                   => :read_only
  32                   => :closed
  39                   => :not_empty
  _                    => :other
}

pub type Call = open | read

// Each such call, on a file whose name starts with `file`, takes the next of the `errors`. After
// those it fails with `lasting`, or succeeds.
pub data Fault { file: Text, call: Call, errors: List<Errno> = [], lasting: Errno? = none }

// The program reads one file at a time, so a read is of the one that it opened last.
pub type FaultyDisk { fault: Fault, is_reading_it: Bool = false, cause: Errno? = none }

pub fn FaultyDisk.new(fault: Fault) -> FaultyDisk { FaultyDisk { fault } }

fn FaultyDisk.failure(edit self, call: Call) -> FsError? {
  if not @is_reading_it or call != @fault.call { return none }

  errno = if @fault.errors.is_empty() { try @fault.lasting } else { @fault.errors.remove(0) }
  @cause = errno
  reason_for(errno)
}

pub FaultyDisk is Disk {
  fn open(edit self, at: At, mode: OpenMode, access: FileAccess) -> Disk.open {
    @is_reading_it = at is :below(_, name) and name.starts_with(@fault.file)
    if @failure(:open) is some(reason) { :failed(reason) } else { Disk.open(at, mode, access) }
  }

  fn read_at(edit self, f: OpenFile, at: Int, edit into: [u8]) -> Disk.read_at {
    if @failure(:read) is some(reason) { :failed(reason) } else { Disk.read_at(f, at, edit into) }
  }

  forward size, stat_file, open_like, open_to_change, open_above, save_target, draft, draft_in_turn
  forward draft_like, create_to_replace, publish, copy_range, read_at_yielding, write_at, sync
  forward sync_yielding, resize, reserve, truncate_and_reopen, lock, is_locked, sync_parent, unlink
  forward keep_open, free_space, close, real_path
}

pub FaultyDisk is FileInfo {
  fn take_cause(edit self, failure: FsError) -> SystemError? {
    errno = @cause.take() else return FileInfo.take_cause(failure)
    SystemError { number: errno }
  }

  forward stat, stat_of, id_of, open_parent, read_folder, read_names, read_link_in, disk_space
  forward get_attribute, read_attributes, check_access, has_writer_in, real_path_of, forget_causes
  forward are_new_files_private
}
