// Rules 1, 8 and 9 from the player's side, as proofs about any repair before its top-up.
part of rebuild

// Each section that's left is as it was written.
pub spec fn is_left_of(remains: Remains, written: Generation) -> Bool {
  (remains.ledger is some(ledger) and identical(ledger, written.ledger))
    and (remains.quests is none or identical(remains.quests, some(written.quests)))
    and (remains.world is none or identical(remains.world, some(written.world)))
}

// All that's written keeps the rules and has its own receipts. So while the rules are the same and
// the newest inventory is intact, a repair is found, and it has just the progress that was written.
pub proof fn intact_inventory_loses_nothing(rules: Rules, history: [Remains], written: Generation) {
  require keeps_rules(rules, written) and generation.has_own_receipts(written)
  require history.size > 0 and is_left_of(history[0], written)
  claim is_recoverable(rules, history, true)
  claim every choice: Choice {
    every repaired: Generation {
      if has_newest_progress(rules, history, true, choice, repaired) {
        repaired.quests.contents.done == written.quests.contents.done
          and repaired.world.contents.flags == written.world.contents.flags
          and every item: Text {
            count_in(repaired.ledger.contents.inventory, item)
              == count_in(written.ledger.contents.inventory, item)
          }
      }
    }
  }

  spec ledger = written.ledger.contents
  if quests_at(history, 0, true) is some(quests) and world_at(history, 0, true) is some(world) {
    prove quests.contents.done == ledger.settled_quests
      and world.contents.flags == ledger.settled_flags
    prove is_consistent(rules, quests.contents, ledger, world.contents)
    prove is_granted(rules, quests.contents, world.contents, world.contents)
    nothing_is_owed(rules, quests.contents, ledger, world.contents)
    prove passes(rules, history, true, 0, 0, 0)
    prove every choice: Choice {
      every repaired: Generation {
        if has_newest_progress(rules, history, true, choice, repaired) {
          repaired.quests.contents.done == written.quests.contents.done
            and repaired.world.contents.flags == written.world.contents.flags
            and every item: Text {
              count_in(repaired.ledger.contents.inventory, item) == count_in(ledger.inventory, item)
            }
        }
      }
    } by {
      prove choice.quests == 0 and choice.ledger == 0 and choice.world == 0
      prove repaired.world.contents.flags == world.contents.flags
      nothing_is_owed(rules, repaired.quests.contents, ledger, repaired.world.contents)
    }
  }
}

proof fn nothing_is_owed(rules: Rules, quests: Quests, ledger: Ledger, world: World) {
  require quests.done == ledger.settled_quests and world.flags == ledger.settled_flags
  claim is_paid(rules, quests, ledger, world, ledger)
}

// What the rules say that these events pay of an item.
spec fn stated_pay(events: Events, ids: Set<Text>, item: Text) -> Int {
  events.entry_list().sum(entry => {
    if ids.has(entry.key) and not is_itemless(events, entry.key) {
      amount_of(entry.value, item)
    } else {
      0
    }
  })
}

// What the player has found, bought or spent, apart from the stated pay for these quests and flags.
// To pay one twice would raise this, and to miss one would lower it.
pub spec fn own_doing(
  rules: Rules,
  inventory: Inventory,
  done: Set<Text>,
  flags: Set<Text>,
  item: Text,
) -> Int {
  count_in(inventory, item)
    - stated_pay(rules.quests, done, item)
    - stated_pay(rules.flags, flags, item)
}

// The event may move items, and the rules don't say how many.
spec fn is_unstated(events: Events, id: Text) -> Bool {
  not is_itemless(events, id) and events.get(id)?.pays is none
}

// With or without a repair, the player has the stated pay for just the quests and flags that they
// now have, and otherwise what they had in the chosen inventory. Any other event has happened if
// and only if the game itself paid that inventory for it. A rebuilt save has its own receipts, so
// this carries through any number of rebuilds.
pub proof fn every_payment_is_made_once(
  rules: Rules,
  history: [Remains],
  may_repair: Bool,
  choice: Choice,
  recovered: Generation,
  chosen: Ledger,
  item: Text,
) {
  require has_newest_progress(rules, history, may_repair, choice, recovered)
  require history.get(choice.ledger)?.ledger is some(ledger) and identical(ledger.contents, chosen)

  spec (done, flags) = (recovered.quests.contents.done, recovered.world.contents.flags)

  claim own_doing(rules, recovered.ledger.contents.inventory, done, flags, item)
    == own_doing(rules, chosen.inventory, chosen.settled_quests, chosen.settled_flags, item)
  claim every id: Text {
    (if is_unstated(rules.quests, id) { done.has(id) == chosen.settled_quests.has(id) })
      and if is_unstated(rules.flags, id) { flags.has(id) == chosen.settled_flags.has(id) }
  }

  if world_at(history, choice.world, may_repair) is some(found) {
    any_grant_will_do(
      rules, may_repair, recovered.quests.contents, chosen, found.contents,
      recovered.world.contents,
    )
  }

  prove agrees(rules, may_repair, recovered.quests.contents, chosen, recovered.world.contents)
  pay_adds_up(rules.quests, done, chosen.settled_quests, item)
  pay_adds_up(rules.flags, flags, chosen.settled_flags, item)
}

proof fn pay_adds_up(events: Events, happened: Set<Text>, settled: Set<Text>, item: Text) {
  require every id in settled { happened.has(id) or is_itemless(events, id) }
  claim stated_pay(events, happened, item)
    == stated_pay(events, settled, item) + amount_owed(events, happened, settled, item)
}

// Each finished quest is in an intact log or an intact inventory's receipts, and the same goes for
// each flag of the chosen world. `nothing_else_is_opened` says that the other flags are unlocks.
pub proof fn nothing_is_made_up(
  rules: Rules,
  history: [Remains],
  choice: Choice,
  repaired: Generation,
) {
  require has_newest_progress(rules, history, true, choice, repaired)
  claim every id in repaired.quests.contents.done {
    (history[choice.quests].quests is some(log) and log.contents.done.has(id))
      or (history[choice.quests].ledger is some(ledger) and ledger.contents.settled_quests.has(id))
  }

  claim world_at(history, choice.world, true) is some(chosen)
    and every id in chosen.contents.flags {
      (history[choice.world].world is some(world) and world.contents.flags.has(id))
        or (history[choice.world].ledger is some(ledger) and ledger.contents.settled_flags.has(id))
    }
}
