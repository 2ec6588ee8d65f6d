// Builds a whole generation from what's left of several. Each `history` is newest first.
part rebuild_rules

import ./consistency { is_consistent }
import ./generation { Dated, Generation, Remains }
import ./payments { has_net_pay, is_paid }
import ./rules { Rules }
import ./save { Inventory, Ledger, Preferences, Quests, Save, World }
import ./stand_ins { quests_at, world_at }
import ./unlocks { is_granted }

// The positions in a history that the progress sections come from.
pub data Choice { quests: Size, ledger: Size, world: Size }

pub data Recovery { choice: Choice, whole: Generation }

// Sections that fit together. The world has its unlocks, and the inventory has had any payment.
data Combination {
  choice: Choice,
  quests: Dated<Quests>,
  inventory: Dated<Inventory>,
  world: Dated<World>,
}

// Returns the most recent progress that keeps the rules, with the newest intact preferences.
pub fn salvage(rules: Rules, history: [Remains], may_repair: Bool = false) -> Recovery? {
  claim (result is not none) == is_recoverable(rules, history, may_repair)
  claim if result is some(recovery) {
    keeps_rules(rules, recovery.whole)
      and has_newest_progress(rules, history, may_repair, recovery.choice, recovery.whole)
      and has_newest_preferences(history, recovery.whole)
  }

  found = try newest_combination(rules, history, may_repair)
  Combination { choice, quests, inventory, world } = take found

  // The old receipts can differ on events that move no items. If this generation is damaged in
  // turn, its receipts may be all that shows which quests and flags it had.
  ledger = Ledger {
    inventory: inventory.contents,
    settled_quests: quests.contents.done,
    settled_flags: world.contents.flags,
  }

  whole = Generation {
    quests,
    ledger: Dated { saved_at: inventory.saved_at, contents: ledger },
    world,
    preferences: newest_preferences(history),
  }

  Recovery { choice, whole }
}

fn newest_combination(rules: Rules, history: [Remains], may_repair: Bool) -> Combination? {
  claim (result is not none) == is_recoverable(rules, history, may_repair)
  claim if result is some(found) {
    is_newest(rules, history, may_repair, found.choice)
      and is_taken_from(rules, history, may_repair, found)
      and keeps_rules_with_own_receipts(
        rules, found.quests.contents, found.inventory.contents, found.world.contents,
      )
  }

  for q in 0..history.size {
    candidate = stand_ins.find_quests(history, q, may_repair) else continue
    quests = candidate.section()
    var worlds = List.filled_by(
      history.size,
      w => unlocked_world(rules, quests.contents, history, w, may_repair),
    )
    for l in 0..history.size {
      ledger = history[l].ledger else continue
      for w in 0..history.size {
        world = worlds[w] else continue
        inventory = fitting_inventory(
          rules, may_repair, quests.contents, ledger.contents, world.contents,
        ) else continue
        return Combination {
          choice: Choice { quests: q, ledger: l, world: w },
          quests: copy quests,
          inventory: Dated { saved_at: ledger.saved_at, contents: inventory },
          world: try worlds[w].take(),  // This saves a copy of a large world.
        }
      }
    }
  }

  none
}

fn unlocked_world(
  rules: Rules,
  quests: Quests,
  history: [Remains],
  at: Size,
  may_repair: Bool,
) -> Dated<World>? {
  require at < history.size
  claim (result is none) == (world_at(history, at, may_repair) is none)
  claim if result is some(unlocked) and world_at(history, at, may_repair) is some(found) {
    unlocked.saved_at == found.saved_at
      and identical(unlocked.contents.rest, found.contents.rest)
      and is_granted(rules, quests, found.contents, unlocked.contents)
      and every ledger: Ledger {
        fits(rules, may_repair, quests, ledger, found.contents)
          == agrees(rules, may_repair, quests, ledger, unlocked.contents)
      }
  }

  candidate = try stand_ins.find_world(history, at, may_repair)
  world = candidate.section()
  granted = unlocks.grant(rules, quests, world.contents)
  prove every ledger: Ledger {
    fits(rules, may_repair, quests, ledger, world.contents)
      == agrees(rules, may_repair, quests, ledger, granted)
  } by {
    any_grant_will_do(rules, may_repair, quests, ledger, world.contents, granted)
  }

  Dated { saved_at: world.saved_at, contents: granted }
}

// Returns the ledger's inventory, paid if this is a repair, or none if the sections don't agree.
fn fitting_inventory(
  rules: Rules,
  may_repair: Bool,
  quests: Quests,
  ledger: Ledger,
  world: World,
) -> Inventory? {
  claim (result is not none) == agrees(rules, may_repair, quests, ledger, world)
  claim if result is some(inventory) {
    is_inventory_of(rules, may_repair, quests, ledger, world, inventory)
      and keeps_rules_with_own_receipts(rules, quests, inventory, world)
  }

  paid = if may_repair { try payments.pay(rules, quests, ledger, world) } else { ledger }
  if consistency.violation(rules, quests, paid, world) is none { paid.inventory } else { none }
}

// Returns a game with no progress, and the newest intact preferences.
pub fn start_over(history: [Remains]) -> Generation {
  claim every rules: Rules { keeps_rules(rules, result) }
  claim has_no_progress(result) and has_newest_preferences(history, result)

  blank = Save {
    quests: Quests { done: Set() },
    inventory: Inventory { items: Map() },
    world: World { flags: Set() },
    preferences: Map(),
  }

  Generation { ..Generation.of(blank, none), preferences: newest_preferences(history) }
}

fn newest_preferences(history: [Remains]) -> Dated<Preferences> {
  for remains in history {
    if remains.preferences is some(intact) { return intact }
  }

  Dated { saved_at: none, contents: Map() }
}
