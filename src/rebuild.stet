// Builds a whole generation from what's left of several. Each `history` is newest first.
part fairness, fair_repairs

import ./consistency { is_consistent }
import ./generation { Dated, Generation, Remains }
import ./payments { amount_of, amount_owed, count_in, has_net_pay, is_paid }
import ./rules { Events, Rules, is_itemless }
import ./save { EventKind, Inventory, Ledger, Preferences, Quests, Save, World }
import ./stand_ins { quests_at, world_at }
import ./unlocks { covers, is_granted }

// The positions in a history that the progress sections come from.
pub data Choice { quests: Size, ledger: Size, world: Size }

pub data Recovery { choice: Choice, whole: Generation }

// The sections keep the rules together. In a repair, the inventory is first paid what it's owed.
spec fn agrees(
  rules: Rules,
  may_repair: Bool,
  quests: Quests,
  ledger: Ledger,
  world: World,
) -> Bool {
  if may_repair {
    any paid: Ledger {
      is_paid(rules, quests, ledger, world, paid) and is_consistent(rules, quests, paid, world)
    }
  } else {
    is_consistent(rules, quests, ledger, world)
  }
}

// They agree once the world has the unlocks that it lacks.
spec fn fits(rules: Rules, may_repair: Bool, quests: Quests, ledger: Ledger, world: World) -> Bool {
  any granted: World {
    is_granted(rules, quests, world, granted) and agrees(rules, may_repair, quests, ledger, granted)
  }
}

// The sections at these positions are intact or have stand-ins, and fit.
spec fn passes(rules: Rules, history: [Remains], may_repair: Bool, q: Int, l: Int, w: Int) -> Bool {
  0 <= q < history.size
    and 0 <= l < history.size
    and 0 <= w < history.size
    and quests_at(history, q, may_repair) is some(quests)
    and history[l].ledger is some(ledger)
    and world_at(history, w, may_repair) is some(world)
    and fits(rules, may_repair, quests.contents, ledger.contents, world.contents)
}

// Newer quests count for most, then a newer inventory, and then a newer world.
spec fn is_newer(q: Int, l: Int, w: Int, than: Choice) -> Bool {
  q < than.quests
    or (q == than.quests and (l < than.ledger or (l == than.ledger and w < than.world)))
}

spec fn has_inventory_of(
  rules: Rules,
  may_repair: Bool,
  ledger: Ledger,
  whole: Generation,
) -> Bool {
  inventory = whole.ledger.contents.inventory
  if may_repair {
    has_net_pay(rules, whole.quests.contents, ledger, whole.world.contents, inventory)
  } else {
    identical(inventory, ledger.inventory)
  }
}

spec fn is_taken_from(
  rules: Rules,
  history: [Remains],
  may_repair: Bool,
  choice: Choice,
  whole: Generation,
) -> Bool {
  (quests_at(history, choice.quests, may_repair) is some(quests)
      and identical(whole.quests, quests))
    and (history.get(choice.ledger)?.ledger is some(ledger)
      and whole.ledger.saved_at == ledger.saved_at
      and has_inventory_of(rules, may_repair, ledger.contents, whole))
    and (world_at(history, choice.world, may_repair) is some(world)
      and whole.world.saved_at == world.saved_at
      and identical(whole.world.contents.rest, world.contents.rest)
      and is_granted(rules, whole.quests.contents, world.contents, whole.world.contents))
}

pub spec fn keeps_rules(rules: Rules, whole: Generation) -> Bool {
  is_consistent(rules, whole.quests.contents, whole.ledger.contents, whole.world.contents)
}

// Some combination of the intact sections keeps the rules.
pub spec fn is_recoverable(rules: Rules, history: [Remains], may_repair: Bool) -> Bool {
  any q in 0..history.size {
    any l in 0..history.size {
      any w in 0..history.size { passes(rules, history, may_repair, q, l, w) }
    }
  }
}

spec fn is_newest(rules: Rules, history: [Remains], may_repair: Bool, choice: Choice) -> Bool {
  passes(rules, history, may_repair, choice.quests, choice.ledger, choice.world)
    and every q in 0..history.size {
      every l in 0..history.size {
        every w in 0..history.size {
          if passes(rules, history, may_repair, q, l, w) { not is_newer(q, l, w, choice) }
        }
      }
    }
}

// The save has the most recent progress that keeps the rules.
pub spec fn has_newest_progress(
  rules: Rules,
  history: [Remains],
  may_repair: Bool,
  choice: Choice,
  whole: Generation,
) -> Bool {
  is_newest(rules, history, may_repair, choice)
    and is_taken_from(rules, history, may_repair, choice, whole)
}

pub spec fn has_no_progress(whole: Generation) -> Bool {
  whole.quests.contents.done.size == 0
    and whole.ledger.contents.inventory.items.size == 0
    and whole.world.contents.flags.size == 0
}

pub spec fn has_newest_preferences(history: [Remains], whole: Generation) -> Bool {
  every i in 0..history.size {
    if history[i].preferences is some(intact)
        and every newer in 0..i { history[newer].preferences is none } {
      identical(whole.preferences, intact)
    }
  }
}

fn unlocked_world(
  rules: Rules,
  quests: Quests,
  history: [Remains],
  at: Size,
  may_repair: Bool,
) -> Dated<World>? {
  require at < history.size
  claim (result is none) == (world_at(history, at, may_repair) is none)
  claim if result is some(unlocked) and world_at(history, at, may_repair) is some(found) {
    unlocked.saved_at == found.saved_at
      and identical(unlocked.contents.rest, found.contents.rest)
      and is_granted(rules, quests, found.contents, unlocked.contents)
      and every ledger: Ledger {
        fits(rules, may_repair, quests, ledger, found.contents)
          == agrees(rules, may_repair, quests, ledger, unlocked.contents)
      }
  }

  world = history[at].world else try stand_ins.for_world(history, at, may_repair)
  granted = unlocks.grant(rules, quests, world.contents)
  prove every ledger: Ledger {
    fits(rules, may_repair, quests, ledger, world.contents)
      == agrees(rules, may_repair, quests, ledger, granted)
  } by {
    any_grant_will_do(rules, may_repair, quests, ledger, world.contents, granted)
  }

  Dated { saved_at: world.saved_at, contents: granted }
}

fn can_combine(
  rules: Rules,
  may_repair: Bool,
  quests: Quests,
  ledger: Ledger,
  world: World,
) -> Bool {
  claim result == agrees(rules, may_repair, quests, ledger, world)

  if not may_repair {
    return consistency.violation(rules, quests, ledger, world) is none
  }

  paid = payments.pay(rules, quests, ledger, world) else return false
  consistency.violation(rules, quests, paid, world) is none
}

// A world can only be granted its unlocks in one way, apart from the order of its flags.
pub proof fn any_grant_will_do(
  rules: Rules,
  may_repair: Bool,
  quests: Quests,
  ledger: Ledger,
  world: World,
  granted: World,
) {
  require is_granted(rules, quests, world, granted)
  claim fits(rules, may_repair, quests, ledger, world)
    == agrees(rules, may_repair, quests, ledger, granted)

  prove every other: World {
    if is_granted(rules, quests, world, other)
        and agrees(rules, may_repair, quests, ledger, other) {
      agrees(rules, may_repair, quests, ledger, granted)
    }
  } by {
    prove every flag: Text { other.flags.has(flag) == granted.flags.has(flag) }
    prove every paid: Ledger {
      if is_paid(rules, quests, ledger, other, paid) {
        is_paid(rules, quests, ledger, granted, paid)
      }
    } by {
      payments.ignores_order(rules, quests, ledger, other, granted, paid)
    }
  }
}

// The minimums have no say in which progress is the most recent.
pub proof fn ignores_minimums(
  rules: Rules,
  other: Rules,
  history: [Remains],
  may_repair: Bool,
  choice: Choice,
  whole: Generation,
) {
  require identical(other, Rules { ..rules, at_least: other.at_least })
  require has_newest_progress(rules, history, may_repair, choice, whole)
  claim has_newest_progress(other, history, may_repair, choice, whole)

  prove every quests: Quests {
    every ledger: Ledger {
      every world: World {
        fits(rules, may_repair, quests, ledger, world)
          == fits(other, may_repair, quests, ledger, world)
      }
    }
  }

  prove is_newest(other, history, may_repair, choice)
  prove is_taken_from(other, history, may_repair, choice, whole)
}

fn newest_choice(rules: Rules, history: [Remains], may_repair: Bool) -> Choice? {
  claim (result is not none) == is_recoverable(rules, history, may_repair)
  claim if result is some(choice) { is_newest(rules, history, may_repair, choice) }

  for q in 0..history.size {
    quests = history[q].quests else stand_ins.for_quests(history, q, may_repair) else continue
    worlds = List.filled_by(
      history.size,
      w => unlocked_world(rules, quests.contents, history, w, may_repair),
    )
    for l in 0..history.size {
      ledger = history[l].ledger else continue
      for w in 0..history.size {
        world = worlds[w] else continue
        if can_combine(rules, may_repair, quests.contents, ledger.contents, world.contents) {
          return Choice { quests: q, ledger: l, world: w }
        }
      }
    }
  }

  none
}

// Returns the most recent progress that keeps the rules, with the newest intact preferences.
pub fn salvage(rules: Rules, history: [Remains], may_repair: Bool = false) -> Recovery? {
  claim (result is not none) == is_recoverable(rules, history, may_repair)
  claim if result is some(recovery) {
    keeps_rules(rules, recovery.whole)
      and has_newest_progress(rules, history, may_repair, recovery.choice, recovery.whole)
      and has_newest_preferences(history, recovery.whole)
  }

  choice = try newest_choice(rules, history, may_repair)
  quests = history[choice.quests].quests
    else stand_ins.for_quests(history, choice.quests, may_repair)
    else panic("the chosen quests were found")
  world = unlocked_world(rules, quests.contents, history, choice.world, may_repair)
    else panic("the chosen world was found")
  ledger = history[choice.ledger].ledger else panic("the chosen inventory is intact")
  paid = if may_repair {
    payments.pay(rules, quests.contents, ledger.contents, world.contents)
      else panic("the chosen inventory can be paid")
  } else {
    ledger.contents
  }

  var whole = Generation {
    quests,
    ledger: Dated { saved_at: ledger.saved_at, contents: paid },
    world,
    preferences: newest_preferences(history),
  }

  // The old receipts can differ on events that move no items. If this generation is damaged in
  // turn, its receipts may be all that shows which quests and flags it had.
  whole.ledger.contents = whole.save().ledger()
  Recovery { choice, whole }
}

// Returns a game with no progress, and the newest intact preferences.
pub fn start_over(history: [Remains]) -> Generation {
  claim every rules: Rules { keeps_rules(rules, result) }
  claim has_no_progress(result) and has_newest_preferences(history, result)

  blank = Save {
    quests: Quests { done: Set() },
    inventory: Inventory { items: Map() },
    world: World { flags: Set() },
    preferences: Map(),
  }

  Generation { ..Generation.of(blank, none), preferences: newest_preferences(history) }
}

fn newest_preferences(history: [Remains]) -> Dated<Preferences> {
  for remains in history {
    if remains.preferences is some(intact) { return intact }
  }

  Dated { saved_at: none, contents: Map() }
}
