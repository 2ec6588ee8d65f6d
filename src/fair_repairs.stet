// Rule 9: while the newest inventory is intact, a repair loses nothing.
part of loader

// All that's written keeps the rules and has its own receipts. So while the rules are the same and
// the newest inventory is intact, a repair is found, and it has just the progress that was written.
pub proof fn intact_inventory_loses_nothing_before_top_up(
  rules: Rules,
  history: [Remains],
  written: Generation,
) {
  require rebuild.keeps_rules(rules, written) and generation.has_own_receipts(written)
  require history.size > 0 and is_left_of(history[0], written)
  claim is_recoverable(rules, history, true)
  claim every choice: Choice {
    every found: Generation {
      if has_newest_progress(rules, history, true, choice, found) {
        found.quests.contents.done == written.quests.contents.done
          and found.world.contents.flags == written.world.contents.flags
          and every item: Text {
            count_in(found.ledger.contents.inventory, item)
              == count_in(written.ledger.contents.inventory, item)
          }
      }
    }
  }

  spec ledger = written.ledger.contents
  if quests_at(history, 0, true) is some(quests) and world_at(history, 0, true) is some(world) {
    prove quests.contents.done == ledger.settled_quests
      and world.contents.flags == ledger.settled_flags
    prove is_consistent(rules, quests.contents, ledger, world.contents)
    prove is_granted(rules, quests.contents, world.contents, world.contents)
    nothing_is_owed(rules, quests.contents, ledger, world.contents)
    prove rebuild.passes(rules, history, true, 0, 0, 0)
    prove every choice: Choice {
      every found: Generation {
        if has_newest_progress(rules, history, true, choice, found) {
          found.quests.contents.done == written.quests.contents.done
            and found.world.contents.flags == written.world.contents.flags
            and every item: Text {
              count_in(found.ledger.contents.inventory, item) == count_in(ledger.inventory, item)
            }
        }
      }
    } by {
      prove choice.quests == 0 and choice.ledger == 0 and choice.world == 0
      prove found.world.contents.flags == world.contents.flags
      nothing_is_owed(rules, found.quests.contents, ledger, found.world.contents)
    }
  }
}

// So has the save that `load` returns, apart from the items that a top-up may add to.
pub proof fn intact_inventory_loses_nothing_after_top_up(
  rules: Rules,
  history: [Remains],
  may_start_over: Bool,
  written: Generation,
  found: Generation,
  rebuilt: Generation,
  item: Text,
) {
  require rebuild.keeps_rules(rules, written) and generation.has_own_receipts(written)
  require history.size > 0 and is_left_of(history[0], written)
  require is_recovery(rules, history, true, may_start_over, found, rebuilt)
  claim rebuilt.quests.contents.done == written.quests.contents.done
    and rebuilt.world.contents.flags == written.world.contents.flags
  claim if is_never_topped_up(rules, item) {
    count_in(rebuilt.ledger.contents.inventory, item)
      == count_in(written.ledger.contents.inventory, item)
  }

  intact_inventory_loses_nothing_before_top_up(rules, history, written)
}

// Each section that's left is as it was written.
spec fn is_left_of(remains: Remains, written: Generation) -> Bool {
  (remains.ledger is some(ledger) and identical(ledger, written.ledger))
    and (remains.quests is none or identical(remains.quests, some(written.quests)))
    and (remains.world is none or identical(remains.world, some(written.world)))
}

proof fn nothing_is_owed(rules: Rules, quests: Quests, ledger: Ledger, world: World) {
  require quests.done == ledger.settled_quests and world.flags == ledger.settled_flags
  claim is_paid(rules, quests, ledger, world, ledger)
}
