// Rules 1 and 9 for the very save that `load` returns, top-up and all. They're about
// any reward that isn't common, since a top-up may give more of the others.
part of loader

// The rules list it as a unique reward. Or it has no minimum, which covers the reward of a quest
// that they leave out.
spec fn is_never_free(rules: Rules, item: Text) -> Bool {
  is_unique_reward(rules, item) or not rules.at_least.has(item)
}

// Suppose that the game paid the chosen inventory correctly, and that the player had `spent` some
// of that. Then one who finishes everything after a recovery with no repair has been paid just what
// they would have been with no damage: nothing twice, and nothing missed.
pub proof fn every_unique_reward_is_paid_once(
  rules: Rules,
  history: [Remains],
  may_start_over: Bool,
  choice: Choice,
  found: Generation,
  returned: Generation,
  chosen: Ledger,
  item: Text,
  payouts: [Payout],
  spent: Int,
) {
  require is_recovery(rules, history, false, may_start_over, found, returned)
  require has_newest_progress(rules, history, false, choice, found)
  require history.get(choice.ledger)?.ledger is some(ledger) and identical(ledger.contents, chosen)
  require is_never_free(rules, item)
  require every payout in payouts { rebuild.is_possible(rules, payout) }
  require count_in(chosen.inventory, item) + spent
    == earned(payouts, chosen.settled_quests, chosen.settled_flags)

  spec (done, flags) = (returned.quests.contents.done, returned.world.contents.flags)

  claim count_in(returned.ledger.contents.inventory, item)
      + spent
      + rebuild.still_on_offer(payouts, returned)
    == payouts.sum(payout => payout.amount)

  // Its receipts are its own quests and flags, so the same holds if it's recovered from in turn.
  claim count_in(returned.ledger.contents.inventory, item) + spent == earned(payouts, done, flags)

  prove count_in(returned.ledger.contents.inventory, item) == count_in(chosen.inventory, item)
  if stand_ins.world_at(history, choice.world, false) is some(world) {
    rebuild.any_grant_will_do(
      rules, false, found.quests.contents, chosen, world.contents, found.world.contents,
    )
  }

  prove every payout in payouts {
    rebuild.is_due(payout, done, flags)
      == rebuild.is_due(payout, chosen.settled_quests, chosen.settled_flags)
  }

  prove earned(payouts, done, flags) == earned(payouts, chosen.settled_quests, chosen.settled_flags)
}

// With or without a repair, the player has the stated pay for just the quests and flags that they
// now have, and otherwise what they had in the chosen inventory. So what they'd spent stays spent,
// through any number of rebuilds.
pub proof fn every_unique_payment_is_made_once(
  rules: Rules,
  history: [Remains],
  may_repair: Bool,
  may_start_over: Bool,
  choice: Choice,
  found: Generation,
  returned: Generation,
  chosen: Ledger,
  item: Text,
) {
  require is_recovery(rules, history, may_repair, may_start_over, found, returned)
  require has_newest_progress(rules, history, may_repair, choice, found)
  require history.get(choice.ledger)?.ledger is some(ledger) and identical(ledger.contents, chosen)
  require is_never_free(rules, item)

  spec (done, flags) = (returned.quests.contents.done, returned.world.contents.flags)

  claim own_doing(rules, returned.ledger.contents.inventory, done, flags, item)
    == own_doing(rules, chosen.inventory, chosen.settled_quests, chosen.settled_flags, item)

  rebuild.every_payment_is_made_once(rules, history, may_repair, choice, found, chosen, item)
}

// While the rules are the same and the newest inventory is intact, a repair returns just the
// quests, flags and rewards that were written.
pub proof fn intact_inventory_keeps_its_rewards(
  rules: Rules,
  history: [Remains],
  may_start_over: Bool,
  written: Generation,
  found: Generation,
  returned: Generation,
  item: Text,
) {
  require rebuild.keeps_rules(rules, written) and generation.has_own_receipts(written)
  require history.size > 0 and rebuild.is_left_of(history[0], written)
  require is_recovery(rules, history, true, may_start_over, found, returned)
  claim returned.quests.contents.done == written.quests.contents.done
    and returned.world.contents.flags == written.world.contents.flags
  claim if is_never_free(rules, item) {
    count_in(returned.ledger.contents.inventory, item)
      == count_in(written.ledger.contents.inventory, item)
  }

  rebuild.intact_inventory_loses_nothing(rules, history, written)
}

// A player who starts over has every reward still to earn, and holds none.
pub proof fn starting_over_gives_no_reward(
  rules: Rules,
  history: [Remains],
  may_repair: Bool,
  found: Generation,
  returned: Generation,
  item: Text,
) {
  require history.size > 0 and not is_recoverable(rules, history, may_repair)
  require is_recovery(rules, history, may_repair, true, found, returned)
  require is_never_free(rules, item)
  claim count_in(returned.ledger.contents.inventory, item) == 0
}
