// One generation of a save: what's written to its file, and what can still be read from it.
// Every earlier format is still read. README.md lists them by number, under "File formats".
import json { Json }
import ./frames { Frame }
import ./losses { Loss }
import ./save { Ledger, Preferences, Quests, Save, World }

// Generations are put in order by their numbers, since a player can change the clock.
pub type Number = Int where it >= 1

// A section keeps the time at which the game saved it, even in a rebuilt generation. It has no
// time if the game never saved it. Then it either began blank, because no copy could be used, or
// is a log or a world that a repair made from receipts alone, which may have all the progress.
pub data Dated<T> { saved_at: Moment?, contents: T }

pub Dated<T: Json> is Json

pub data Generation {
  quests: Dated<Quests>,
  ledger: Dated<Ledger>,
  world: Dated<World>,
  preferences: Dated<Preferences>,
  // What a rebuild lost. It's saved so that a crash can't keep the player from being told.
  losses: List<Loss> = [],
}

// The sections of a generation that are still intact.
pub data Remains {
  quests: Dated<Quests>? = none,
  ledger: Dated<Ledger>? = none,
  world: Dated<World>? = none,
  preferences: Dated<Preferences>? = none,
  losses: List<Loss> = [],
}

table Part    | tag: u8 {
  quests      | 'Q'
  ledger      | 'I'
  world       | 'W'
  preferences | 'P'
  losses      | 'L'
}

// A section has a good checksum, but this version of the program can't read it. That isn't damage,
// so it's no reason to take the player's progress back.
pub data UnknownFormat { number: Number }

pub fn Generation.of(save: Save, saved_at: Moment?) -> Generation {
  claim identical(result.save(), save) and identical(result.ledger.contents, save.ledger())

  Generation {
    quests: Dated { saved_at, contents: save.quests },
    ledger: Dated { saved_at, contents: save.ledger() },
    world: Dated { saved_at, contents: save.world },
    preferences: Dated { saved_at, contents: save.preferences },
  }
}

pub fn Generation.save(self) -> Save {
  Save {
    quests: @quests.contents,
    inventory: @ledger.contents.inventory,
    world: @world.contents,
    preferences: @preferences.contents,
  }
}

pub spec fn has_own_receipts(whole: Generation) -> Bool {
  whole.ledger.contents.settled_quests == whole.quests.contents.done
    and whole.ledger.contents.settled_flags == whole.world.contents.flags
}

pub spec fn is_damaged(remains: Remains) -> Bool {
  remains.quests is none
    or remains.ledger is none
    or remains.world is none
    or remains.preferences is none
}

pub spec fn is_read_as(remains: Remains, whole: Generation) -> Bool {
  (remains.quests is some(quests) and identical(whole.quests, quests))
    and (remains.ledger is some(ledger) and identical(whole.ledger, ledger))
    and (remains.world is some(world) and identical(whole.world, world))
    and (remains.preferences is some(preferences) and identical(whole.preferences, preferences))
    and whole.losses == remains.losses
}

// Returns none if any section is damaged.
pub fn Remains.whole(self) -> Generation? {
  claim (result is none) == is_damaged(self)
  claim if result is some(whole) { is_read_as(self, whole) }

  Generation {
    quests: try @quests,
    ledger: try @ledger,
    world: try @world,
    preferences: try @preferences,
    losses: @losses,
  }
}

// In a rebuilt generation, each section's JSON is followed by this byte and a copy of the losses.
// They share a checksum, so damage can't leave the section and take the losses.
const losses_separator: u8 = 0  // JSON never has this byte.

pub fn Generation.encode(self, number: Number) -> List<u8> {
  var parts: List<Frame> = [
    frame_of(:quests, @quests),
    frame_of(:ledger, @ledger),
    frame_of(:world, @world),
    frame_of(:preferences, @preferences),
  ]

  if not @losses.is_empty() {
    lost = frame_of(:losses, @losses)
    for edit section in parts {
      section.payload.push(losses_separator)
      section.payload.extend(lost.payload)
    }

    // With a block of their own too, the losses are passed on even if all four sections are lost.
    // In formats 1 and 2, this is their only copy.
    parts.push(lost)
  }

  frames.encode(u64(number), parts)
}

fn frame_of<T: Json>(part: Part, value: T) -> Frame {
  Frame { tag: part.tag, payload: json.encode(value).into_bytes() }
}

pub fn decode(number: Number, file: [u8]) -> Remains {
  // A save of the game's is only read as whole if its sections agree with its receipts.
  claim if succeeds and result.losses.is_empty() and result.whole() is some(whole) {
    has_own_receipts(whole)
  }

  var remains = Remains {}
  for frame in frames.intact(u64(number), file) {
    part = Part.all.first_where(each => each.tag == frame.tag) else fail UnknownFormat { number }
    remains.fill(part, frame.payload) catch _ { fail UnknownFormat { number } }
  }

  // In format 1, a rebuilt generation's receipts needn't be its own.
  if remains.losses.is_empty() { remains.drop_mismatches() }
  remains
}

// In formats 1 to 3 a number has no random digits, so a stale block can pass for part of such a
// file. If the receipts give that away, either side may be the stale one.
fn Remains.drop_mismatches(edit self) {
  ledger = @ledger else return
  has_other_quests =
    @quests is some(quests) and quests.contents.done != ledger.contents.settled_quests
  has_other_flags = @world is some(world) and world.contents.flags != ledger.contents.settled_flags

  if has_other_quests { @quests = none }
  if has_other_flags { @world = none }
  if has_other_quests or has_other_flags { @ledger = none }
}

fn Remains.fill(edit self, part: Part, payload: [u8]) {
  (source, copied_losses) = payload.cut(losses_separator)
  if @losses.is_empty() and copied_losses is some(lost) {
    @losses = json.decode_saved<List<Loss>>(lost)
  }

  match part {
    :quests => @quests = json.decode_saved<Dated<Quests>>(source)
    :ledger => @ledger = json.decode_saved<Dated<Ledger>>(source)
    :world => @world = json.decode_saved<Dated<World>>(source)
    :preferences => @preferences = json.decode_saved<Dated<Preferences>>(source)
    :losses => @losses = json.decode_saved<List<Loss>>(source)
  }
}
