// Works out what a rebuilt save lacks, as far as the intact sections show.
import json { Json }
import ./generation { Dated, Generation, Remains }
import ./save { Inventory, Ledger }

pub type Section = quests | inventory | world | preferences

pub type Loss =
  | damaged(Fallback)      // The newest copy of a section couldn't be read.
  | rolled_back(Fallback)  // It could, but it didn't fit with the other sections.
  | quest(Undone)
  | flag(Undone)
  | item(Shortfall)

// `back_to` is when the copy that's now in use was saved, or none if the section starts out blank.
pub data Fallback { section: Section, back_to: Moment? }
pub data Undone { id: Text }
pub data Shortfall { id: Text, had: Int, has: Int }

pub Loss is Json { tag = :member("kind") }

// `history` is newest first.
pub fn of(history: [Remains], rebuilt: Generation) -> List<Loss> {
  require history.size > 0

  newest = history[0]
  found = [
    section_loss(:quests, newest.quests, rebuilt.quests),
    section_loss(
      :inventory,
      newest.ledger.map(ledger => without_receipts(ledger)),
      without_receipts(rebuilt.ledger),
    ),
    section_loss(:world, newest.world, rebuilt.world),
    section_loss(:preferences, newest.preferences, rebuilt.preferences),
  ].filter_map(loss => loss)
    + last_known_quests(history)
      .difference(rebuilt.quests.contents.done)
      .map(id => Loss.quest(Undone { id }))
    + last_known_flags(history)
      .difference(rebuilt.world.contents.flags)
      .map(id => Loss.flag(Undone { id }))
    + shortfalls(history, rebuilt.ledger.contents.inventory)

  // If the newest was itself rebuilt, the player may not have seen its losses yet.
  earlier = Set.of(newest.losses)
  newest.losses + found.filter(loss => not earlier.has(loss))
}

fn section_loss<T: Equal>(section: Section, newest: Dated<T>?, used: Dated<T>) -> Loss? {
  fallback = Fallback { section, back_to: used.saved_at }
  intact = newest else return :damaged(fallback)
  if intact.contents == used.contents { none } else { :rolled_back(fallback) }
}

fn without_receipts(ledger: Dated<Ledger>) -> Dated<Inventory> {
  Dated { saved_at: ledger.saved_at, contents: ledger.contents.inventory }
}

// An inventory's receipts show which quests were done, even if the quests themselves are gone.
fn last_known_quests(history: [Remains]) -> Set<Text> {
  for remains in history {
    if remains.quests is some(quests) { return quests.contents.done }
    if remains.ledger is some(ledger) { return ledger.contents.settled_quests }
  }

  Set()
}

fn last_known_flags(history: [Remains]) -> Set<Text> {
  for remains in history {
    if remains.world is some(world) { return world.contents.flags }
    if remains.ledger is some(ledger) { return ledger.contents.settled_flags }
  }

  Set()
}

fn shortfalls(history: [Remains], now_held: Inventory) -> List<Loss> {
  ledger = history.first_where(remains => remains.ledger is not none)?.ledger else return []
  ledger.contents.inventory.items.filter_map((id, had) => {
    has = now_held.count(id)
    if has < had { Loss.item(Shortfall { id, had, has }) } else { none }
  })
}
