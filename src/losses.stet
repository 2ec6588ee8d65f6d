// Works out what a rebuilt save lacks, as far as the intact sections show.
part loss_rules, restorations

import json { Json }
import ./generation { Generation, Remains }
import ./payments
import ./rebuild { Choice }
import ./rules { Rules }
import ./save { Count, Inventory, Ledger, World, count_in }
import ./unlocks { is_granted }

pub type Section = quests | inventory | world | preferences
pub type Progress = quests | inventory | world  // the sections that a repair can restore

pub type Loss =
  | damaged(Fallback)      // The newest copy of a section couldn't be read.
  | rolled_back(Fallback)  // It could, but it didn't fit with the other sections.
  | quest(Undone)
  | flag(Undone)
  | item(Shortfall)
  | restored(Repair)  // A section was made good from the others.

// `back_to` is when the copy that's now in use was saved. It's none if the game never saved that
// copy, which either began blank or was made from receipts alone. A `restored` entry follows the
// second kind.
pub data Fallback { section: Section, back_to: Moment? }
pub data Undone { id: Text }
pub data Shortfall { id: Text, had: Int, has: Int }
pub data Repair { section: Progress }

pub Loss is Json { tag = :member("kind") }

// Where a rebuilt save's progress came from.
pub type Origin = salvaged(Choice) | started_over

// What a rebuild began with, and what it made of that.
pub data Outcome {
  rules: read Rules,
  history: [Remains],  // newest first
  origin: Origin,
  before_top_up: read Inventory,  // after any payment
  rebuilt: read Generation,
}

// If the newest generation was itself rebuilt, the player may not have seen its losses yet. So
// those count too, and are measured again, since this rebuild may end up elsewhere.
pub fn of(outcome: Outcome) -> List<Loss> {
  require outcome.history.size > 0
  claim is_full_account(outcome, result)

  Outcome { history, rebuilt, .. } = outcome
  earlier = history[0].losses
  unpaid = outcome.before_payment() else Inventory { items: Map() }
  section_losses(outcome)
    + lost_quests(history, earlier, rebuilt.quests.contents.done)
    + lost_flags(history, earlier, rebuilt.world.contents.flags)
    + shortfalls(history, earlier, unpaid, rebuilt.ledger.contents.inventory)
}

// The chosen inventory as it was read. Starting over chooses none.
fn Outcome.before_payment(self) -> read Inventory? {
  :salvaged(choice) = @origin else return none
  ledger = @history.get(choice.ledger)?.ledger else panic("the chosen inventory is intact")
  ledger.contents.inventory
}

fn section_losses(outcome: Outcome) -> List<Loss> {
  require outcome.history.size > 0
  claim lists_sections(outcome, result)
  claim lists_repairs(outcome, result)
  claim every loss in result {
    describes(outcome.rebuilt, loss)
      and has_evidence(outcome, loss)
      and loss is :damaged(_) | :rolled_back(_) | :restored(_)
  }

  [
    section_loss(outcome, :quests, outcome.rebuilt.quests.saved_at),
    restoration(outcome, :quests),
    section_loss(outcome, :inventory, outcome.rebuilt.ledger.saved_at),
    restoration(outcome, :inventory),
    section_loss(outcome, :world, outcome.rebuilt.world.saved_at),
    restoration(outcome, :world),
    section_loss(outcome, :preferences, outcome.rebuilt.preferences.saved_at),
  ].filter_map(loss => loss)
}

fn section_loss(outcome: Outcome, section: Section, back_to: Moment?) -> Loss? {
  require outcome.history.size > 0

  spec newest = outcome.history[0]
  spec is_kept = not is_unread(newest, section) and not is_replaced(outcome, section)

  claim match result {
    some(:damaged(said)) => said == Fallback { section, back_to }
      and (is_unread(newest, section) or (is_kept and says_damaged(newest.losses, section)))
    some(:rolled_back(said)) => said == Fallback { section, back_to }
      and (is_replaced(outcome, section) or (is_kept and says_rolled_back(newest.losses, section)))
    some(_) => false
    none => is_kept
      and not says_damaged(newest.losses, section)
      and not says_rolled_back(newest.losses, section)
  }

  fallback = Fallback { section, back_to }
  match outcome.fate(section) {
    :unread => :damaged(fallback)
    :replaced => :rolled_back(fallback)
    :kept => passed_on(outcome.history[0].losses, fallback)
  }
}

// What became of one of the newest generation's sections.
type Fate = unread | replaced | kept

fn Outcome.fate(self, section: Section) -> Fate {
  require @history.size > 0
  claim (result is :unread) == is_unread(@history[0], section)
  claim (result is :replaced) == is_replaced(self, section)

  newest = @history[0]
  is_kept = match section {
    :quests => newest.quests.map(was => was.contents == @rebuilt.quests.contents)
    :inventory => newest.ledger.map(was => @keeps_inventory(was.contents.inventory))
    :world => newest.world.map(was => @keeps_world(was.contents))
    :preferences => newest.preferences.map(was => was.contents == @rebuilt.preferences.contents)
  }

  match is_kept {
    none => :unread
    some(false) => :replaced
    some(true) => :kept
  }
}

// An inventory that was only paid or topped up hasn't gone back.
fn Outcome.keeps_inventory(self, was: Inventory) -> Bool {
  was == @before_payment() or was == @before_top_up or was == @rebuilt.ledger.contents.inventory
}

// Nor has a world that only gained unlocks.
fn Outcome.keeps_world(self, was: World) -> Bool {
  unlocks.grant(@rules, @rebuilt.quests.contents, was) == @rebuilt.world.contents
}

// Repeats what an earlier rebuild said of the section, if it said anything.
fn passed_on(earlier: [Loss], fallback: Fallback) -> Loss? {
  for loss in earlier {
    if loss is :damaged(was) and was.section == fallback.section { return :damaged(fallback) }
    if loss is :rolled_back(was) and was.section == fallback.section {
      return :rolled_back(fallback)
    }
  }

  none
}

fn lost_quests(history: [Remains], earlier: [Loss], done: Set<Text>) -> List<Loss> {
  claim every loss in result { loss is :quest(_) }
  claim every id: Text {
    says_quest(result, id)
      == ((says_quest(earlier, id) or shows_quest(history, id)) and not done.has(id))
  }

  var had = last_known_quests(history)
  for at, loss in earlier {
    invariant every id: Text {
      had.has(id) == (says_quest(earlier[..at], id) or shows_quest(history, id))
    }

    if loss is :quest(quest) { _ = had.add(quest.id) }
  }

  had.difference(done).map(id => Loss.quest(Undone { id }))
}

fn lost_flags(history: [Remains], earlier: [Loss], flags: Set<Text>) -> List<Loss> {
  claim every loss in result { loss is :flag(_) }
  claim every id: Text {
    says_flag(result, id)
      == ((says_flag(earlier, id) or shows_flag(history, id)) and not flags.has(id))
  }

  var had = last_known_flags(history)
  for at, loss in earlier {
    invariant every id: Text {
      had.has(id) == (says_flag(earlier[..at], id) or shows_flag(history, id))
    }

    if loss is :flag(flag) { _ = had.add(flag.id) }
  }

  had.difference(flags).map(id => Loss.flag(Undone { id }))
}

// What a payment took isn't lost, and nor is what a payment or a top-up made good.
fn shortfalls(
  history: [Remains],
  earlier: [Loss],
  unpaid: Inventory,
  now_held: Inventory,
) -> List<Loss> {
  claim every loss in result {
    loss is :item(item)
      and item.has == count_in(now_held, item.id)
      and item.has < item.had
      and count_in(unpaid, item.id) < item.had
      and (says_items(earlier, item.id, item.had) or shows_items(history, item.id, item.had))
  }

  claim every id: Text {
    every had: Int {
      if (says_items(earlier, id, had) or shows_items(history, id, had))
          and count_in(unpaid, id) < had
          and count_in(now_held, id) < had {
        any loss in result { loss is :item(item) and item.id == id and item.had >= had }
      }
    }
  }

  var held = last_known_items(history)
  for loss in earlier {
    invariant every id, had in held {
      says_items(earlier, id, had) or shows_items(history, id, had)
    }

    if loss is :item(item) and item.had > (held.get(item.id) else 0) { held[item.id] = item.had }
  }

  held.filter_map((id, had) => {
    has = now_held.count(id)
    if has < had and unpaid.count(id) < had { Loss.item(Shortfall { id, had, has }) } else { none }
  })
}

// An inventory's receipts show which quests were done, even if the quests themselves are gone.
fn last_known_quests(history: [Remains]) -> Set<Text> {
  claim every id: Text { result.has(id) == shows_quest(history, id) }

  for remains in history {
    if remains.quests is some(quests) { return quests.contents.done }
    if remains.ledger is some(ledger) { return ledger.contents.settled_quests }
  }

  Set()
}

fn last_known_flags(history: [Remains]) -> Set<Text> {
  claim every id: Text { result.has(id) == shows_flag(history, id) }

  for remains in history {
    if remains.world is some(world) { return world.contents.flags }
    if remains.ledger is some(ledger) { return ledger.contents.settled_flags }
  }

  Set()
}

fn last_known_items(history: [Remains]) -> Map<Text, Count> {
  for remains in history {
    if remains.ledger is some(ledger) { return ledger.contents.inventory.items }
  }

  Map()
}
