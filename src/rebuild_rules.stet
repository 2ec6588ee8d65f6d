// What the search has to find. Only claims and proofs use this. Each `history` is newest first.
part of rebuild

// The sections keep the rules together. In a repair, the inventory is first paid what it's owed.
pub spec fn agrees(
  rules: Rules,
  may_repair: Bool,
  quests: Quests,
  ledger: Ledger,
  world: World,
) -> Bool {
  if may_repair {
    any paid: Ledger {
      is_paid(rules, quests, ledger, world, paid) and is_consistent(rules, quests, paid, world)
    }
  } else {
    is_consistent(rules, quests, ledger, world)
  }
}

// They agree once the world has the unlocks that it lacks.
spec fn fits(rules: Rules, may_repair: Bool, quests: Quests, ledger: Ledger, world: World) -> Bool {
  any granted: World {
    is_granted(rules, quests, world, granted) and agrees(rules, may_repair, quests, ledger, granted)
  }
}

// The sections at these positions are intact or have stand-ins, and fit.
pub spec fn passes(
  rules: Rules,
  history: [Remains],
  may_repair: Bool,
  q: Int,
  l: Int,
  w: Int,
) -> Bool {
  0 <= q < history.size
    and 0 <= l < history.size
    and 0 <= w < history.size
    and quests_at(history, q, may_repair) is some(quests)
    and history[l].ledger is some(ledger)
    and world_at(history, w, may_repair) is some(world)
    and fits(rules, may_repair, quests.contents, ledger.contents, world.contents)
}

// Newer quests count for most, then a newer inventory, and then a newer world.
spec fn is_newer(q: Int, l: Int, w: Int, than: Choice) -> Bool {
  q < than.quests
    or (q == than.quests and (l < than.ledger or (l == than.ledger and w < than.world)))
}

spec fn is_inventory_of(
  rules: Rules,
  may_repair: Bool,
  quests: Quests,
  ledger: Ledger,
  world: World,
  inventory: Inventory,
) -> Bool {
  if may_repair {
    has_net_pay(rules, quests, ledger, world, inventory)
  } else {
    identical(inventory, ledger.inventory)
  }
}

// Its sections are those that its choice names, with their unlocks and any payment.
spec fn is_taken_from(
  rules: Rules,
  history: [Remains],
  may_repair: Bool,
  found: Combination,
) -> Bool {
  (quests_at(history, found.choice.quests, may_repair) is some(quests)
      and identical(found.quests, quests))
    and (history.get(found.choice.ledger)?.ledger is some(ledger)
      and found.inventory.saved_at == ledger.saved_at
      and is_inventory_of(
        rules, may_repair, found.quests.contents, ledger.contents, found.world.contents,
        found.inventory.contents,
      ))
    and (world_at(history, found.choice.world, may_repair) is some(world)
      and found.world.saved_at == world.saved_at
      and identical(found.world.contents.rest, world.contents.rest)
      and is_granted(rules, found.quests.contents, world.contents, found.world.contents))
}

spec fn keeps_rules_with_own_receipts(
  rules: Rules,
  quests: Quests,
  inventory: Inventory,
  world: World,
) -> Bool {
  own = Ledger { inventory, settled_quests: quests.done, settled_flags: world.flags }
  is_consistent(rules, quests, own, world)
}

pub spec fn keeps_rules(rules: Rules, whole: Generation) -> Bool {
  is_consistent(rules, whole.quests.contents, whole.ledger.contents, whole.world.contents)
}

// Some combination of the intact sections keeps the rules.
pub spec fn is_recoverable(rules: Rules, history: [Remains], may_repair: Bool) -> Bool {
  any q in 0..history.size {
    any l in 0..history.size {
      any w in 0..history.size { passes(rules, history, may_repair, q, l, w) }
    }
  }
}

spec fn is_newest(rules: Rules, history: [Remains], may_repair: Bool, choice: Choice) -> Bool {
  passes(rules, history, may_repair, choice.quests, choice.ledger, choice.world)
    and every q in 0..history.size {
      every l in 0..history.size {
        every w in 0..history.size {
          if passes(rules, history, may_repair, q, l, w) { not is_newer(q, l, w, choice) }
        }
      }
    }
}

// The save has the most recent progress that keeps the rules.
pub spec fn has_newest_progress(
  rules: Rules,
  history: [Remains],
  may_repair: Bool,
  choice: Choice,
  whole: Generation,
) -> Bool {
  is_newest(rules, history, may_repair, choice)
    and is_taken_from(rules, history, may_repair, combination_in(whole, choice))
}

spec fn combination_in(whole: Generation, choice: Choice) -> Combination {
  inventory = Dated { saved_at: whole.ledger.saved_at, contents: whole.ledger.contents.inventory }
  Combination { choice, quests: whole.quests, inventory, world: whole.world }
}

pub spec fn has_no_progress(whole: Generation) -> Bool {
  whole.quests.contents.done.size == 0
    and whole.ledger.contents.inventory.items.size == 0
    and whole.world.contents.flags.size == 0
}

pub spec fn has_newest_preferences(history: [Remains], whole: Generation) -> Bool {
  every i in 0..history.size {
    if history[i].preferences is some(intact)
        and every newer in 0..i { history[newer].preferences is none } {
      identical(whole.preferences, intact)
    }
  }
}

// A world can only be granted its unlocks in one way, apart from the order of its flags.
pub proof fn any_grant_will_do(
  rules: Rules,
  may_repair: Bool,
  quests: Quests,
  ledger: Ledger,
  world: World,
  granted: World,
) {
  require is_granted(rules, quests, world, granted)
  claim fits(rules, may_repair, quests, ledger, world)
    == agrees(rules, may_repair, quests, ledger, granted)

  prove every other: World {
    if is_granted(rules, quests, world, other)
        and agrees(rules, may_repair, quests, ledger, other) {
      agrees(rules, may_repair, quests, ledger, granted)
    }
  } by {
    prove every flag: Text { other.flags.has(flag) == granted.flags.has(flag) }
    prove every paid: Ledger {
      if is_paid(rules, quests, ledger, other, paid) {
        is_paid(rules, quests, ledger, granted, paid)
      }
    } by {
      payments.ignores_order(rules, quests, ledger, other, granted, paid)
    }
  }
}

// The minimums have no say in which progress is the most recent.
pub proof fn ignores_minimums(
  rules: Rules,
  other: Rules,
  history: [Remains],
  may_repair: Bool,
  choice: Choice,
  whole: Generation,
) {
  require identical(other, Rules { ..rules, at_least: other.at_least })
  require has_newest_progress(rules, history, may_repair, choice, whole)
  claim has_newest_progress(other, history, may_repair, choice, whole)

  prove every quests: Quests {
    every ledger: Ledger {
      every world: World {
        fits(rules, may_repair, quests, ledger, world)
          == fits(other, may_repair, quests, ledger, world)
      }
    }
  }

  prove is_newest(other, history, may_repair, choice)
}
