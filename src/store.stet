// A player's folder, which has a file for each generation. A file is never changed once it's there.
import clock { random_id }
import io
import ./bad_blocks
import ./generation { Generation, Number, Remains }

const generations_kept = 5

// A generation's number is a count followed by nine random digits. The count puts generations in
// order. The digits tell its blocks from the stale ones of another slot or of an interrupted save,
// which may have had the same count.
const numbers_per_count = 1_000_000_000

// Every generation is first written under this name. If a draft that can't be removed has it, the
// name gets -2 at its end, or -3, and so on.
const usual_draft = ".salvage-draft"

// The folder stays locked for as long as its Store lives, so runs take turns.
pub type Store {
  folder: io.Folder,
  _lock: io.Lock,
  pub readonly numbers: List<Number>,  // newest first
  drafts: List<Text>,                  // what interrupted runs have left
}
  claim every i in 0..@numbers.size {
    every newer in 0..i { @numbers[newer] > @numbers[i] }
  }
  claim every name in @drafts { is_draft(name) }

// Returns none if there's no such folder.
pub fn open(path: Path) -> Store? {
  lock_and_list(io.Folder.open_to_edit(path) catch io.Error { reason: :missing, .. } {
    return none
  })
}

pub fn open_or_create(path: Path) -> Store { lock_and_list(io.Folder.open_or_create(path)) }

fn lock_and_list(take folder: io.Folder) -> Store {
  // The numbers are those of all the generations in the folder, as it was once it was locked.
  claim before io.Folder.list_names(_, _) { io.Folder.lock(shared: false) returned _ }
  claim if succeeds {
    any io.Folder.list_names(_, _) returned names {
      (every name in names {
        if number_of(name) is some(number) { result.numbers.has(number) }
      })
        and every number in result.numbers {
          any name in names { name == file_name(number) }
        }
    }
  }

  lock = folder.lock()
  listed = folder.list_names()
  var numbers = listed.filter_map(name => number_of(name))
  numbers.sort_by(number => -number)
  numbers.dedup()  // A name that was listed twice would count as two of the generations kept.
  Store { folder, _lock: lock, numbers, drafts: listed.filter(name => is_draft(name)) }
}

fn file_name(number: Number) -> Text { "{number.zero_pad(6)}.save" }

// A file that's neither a generation nor a draft isn't ours, and is left alone.
fn number_of(name: Str) -> Number? {
  number = try Number.of(try (try name.strip_suffix(".save")).to_int())
  if name == file_name(number) { number } else { none }
}

test number_of {
  "000012.save"     => 12
  "1234567.save"    => 1234567
  "12.save"         => none
  "000000.save"     => none
  "+00012.save"     => none
  "000012.save.bak" => none
}

fn draft_name(nth: Int) -> Text {
  if nth == 1 { usual_draft } else { "{usual_draft}-{nth}" }
}

fn is_draft(name: Str) -> Bool {
  name == usual_draft
    or (name.strip_prefix("{usual_draft}-")?.to_int() is some(nth)
      and nth > 1
      and name == draft_name(nth))
}

test is_draft {
  ".salvage-draft"       => true
  ".salvage-draft-2"     => true
  ".salvage-draft-10"    => true
  ".salvage-draft-1"     => false
  ".salvage-draft-02"    => false
  ".salvage-draft--2"    => false
  ".salvage-draft-notes" => false
  ".salvage-draft.bak"   => false
}

spec fn cannot_load(name: Text) -> Bool { number_of(name) is none }

pub fn Store.read(self, number: Number) -> Remains {
  claim if succeeds {
    any bad_blocks.read_around(_, name) returned file {
      name == file_name(number) and any generation.decode(asked, bytes) returned remains {
        asked == number and bytes == file and identical(remains, result)
      }
    }
  }

  generation.decode(number, bad_blocks.read_around(@folder, file_name(number)))
}

// A run that was killed may have named a generation without making that name durable.
pub fn Store.sync(self) {
  claim io.Folder.sync(path: "") called
  claim if succeeds { io.Folder.sync(path: "") returned _ }

  @folder.sync()
}

// Adds a generation, which is durable when this returns.
pub fn Store.add(take self, added: Generation) { @write(@next_number(), added) }

// Does the same, and then removes all but the newest five.
pub fn Store.add_and_prune(take self, added: Generation) {
  @write(@next_number(), added)
  for older in @numbers[min(generations_kept - 1, @numbers.size)..] {
    // The save has succeeded whatever happens here, and the next one will try again.
    @remove(older) catch e { Log.line("salvage: an old generation wasn't removed: {e}") }
  }
}

fn Store.next_number(self) -> Number {
  number_after(@numbers.first()) else fail @folder.error("", :too_large)
}

// Returns none if the numbers have run out.
fn number_after(newest: Number?) -> Number? {
  count = (newest else 0) / numbers_per_count + 1
  try (try count.checked_mul(numbers_per_count)).checked_add(random_id(numbers_per_count))
}

fn Store.write(self, number: Number, added: Generation) {
  // Only trouble with its own draft can stop it, and not one that an earlier run left.
  claim if fails { io.Folder.stage failed _ or io.Folder.rename_new failed _ }
  claim before io.Folder.stage(_, _, _, at, _, _, _) { io.Folder.remove(path: at) never failed _ }

  claim if succeeds { io.Folder.rename_new(durable: true) returned _ }
  claim before io.Folder.rename_new(_, from, to, _, _) {
    to == file_name(number) and io.Folder.stage(at: from, durable: true) returned _
  }

  claim before io.Folder.stage(_, _, bytes, at, _, _, _) {
    is_draft(at) and cannot_load(at) and bytes == added.encode(number)
  }

  claim before io.Folder.remove(_, name, _) { is_draft(name) and cannot_load(name) }
  claim never uses files except [io.Folder.remove, io.Folder.stage, io.Folder.rename_new]

  draft = first_free_name(@clear_drafts())
  @folder.stage(file_name(number), added.encode(number), at: draft)
  @folder.rename_new(draft, file_name(number))
}

// Removes every draft, so that interrupted saves can't pile up. Returns those that are stuck.
fn Store.clear_drafts(self) -> Set<Text> {
  var stuck = Set<Text>()
  for draft in @drafts {
    invariant every io.Folder.remove(_, name, _) failed _ { stuck.has(name) }

    @folder.remove(draft, durable: false) catch e {
      Log.line("salvage: an old draft wasn't removed: {e}")
      stuck.add(draft)
    }
  }

  stuck
}

fn first_free_name(stuck: Set<Text>) -> Text {
  claim not stuck.has(result) and is_draft(result) and cannot_load(result)

  var nth = 1
  while stuck.has(draft_name(nth)) { nth += 1 }
  draft_name(nth)
}

fn Store.remove(self, number: Number) {
  claim before io.Folder.remove(_, name, _) { name == file_name(number) }
  claim never uses files except [io.Folder.remove]

  @folder.remove(file_name(number))
}
