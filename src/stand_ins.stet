// The quest logs and worlds that a recovery can choose from. In a repair, one that's damaged has a
// stand-in, made from the receipts of its generation's inventory. Each `history` is newest first.
import json
import ./generation { Dated, Remains }
import ./save { Quests, World }

// An intact section is borrowed, since the search may look at several large ones.
pub type Candidate<T> = intact(read Dated<T>) | stand_in(Dated<T>)

pub fn Candidate.section(self) -> read Dated<T> {
  match self {
    :intact(section) => section
    :stand_in(section) => section
  }
}

pub spec fn quests_at(history: [Remains], at: Int, may_repair: Bool) -> Dated<Quests>? {
  remains = try history.get(at)
  if remains.quests is not none or not may_repair { return remains.quests }

  done = (try remains.ledger).contents.settled_quests
  match history[at + 1..].first_where(older => older.quests is not none)?.quests {
    some(log) => Dated { ..log, contents: Quests { ..log.contents, done } }
    none => Dated { saved_at: none, contents: Quests { done } }
  }
}

pub spec fn world_at(history: [Remains], at: Int, may_repair: Bool) -> Dated<World>? {
  remains = try history.get(at)
  if remains.world is not none or not may_repair { return remains.world }

  flags = (try remains.ledger).contents.settled_flags
  match history[at + 1..].first_where(older => older.world is not none)?.world {
    some(world) => Dated { ..world, contents: World { ..world.contents, flags } }
    none => Dated { saved_at: none, contents: World { flags } }
  }
}

// Returns a generation's quest log, or else its stand-in, or none if it has neither.
pub fn find_quests(history: [Remains], at: Size, may_repair: Bool) -> Candidate<Quests>? {
  require at < history.size
  claim identical(result?.section(), quests_at(history, at, may_repair))

  if history[at].quests is some(intact) { return :intact(intact) }
  if not may_repair { return none }

  ledger = try history[at].ledger
  older = history[at + 1..].first_where(remains => remains.quests is not none)?.quests
  rest = older?.contents.rest else json.Unknown.empty()
  :stand_in(Dated {
    saved_at: older?.saved_at,
    contents: Quests { done: ledger.contents.settled_quests, rest },
  })
}

// Does the same for its world.
pub fn find_world(history: [Remains], at: Size, may_repair: Bool) -> Candidate<World>? {
  require at < history.size
  claim identical(result?.section(), world_at(history, at, may_repair))

  if history[at].world is some(intact) { return :intact(intact) }
  if not may_repair { return none }

  ledger = try history[at].ledger
  older = history[at + 1..].first_where(remains => remains.world is not none)?.world
  rest = older?.contents.rest else json.Unknown.empty()
  :stand_in(Dated {
    saved_at: older?.saved_at,
    contents: World { flags: ledger.contents.settled_flags, rest },
  })
}
