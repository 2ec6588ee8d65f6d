// Rule 1: the player is paid each reward just once.
//
// That's proved in two ways. "Every reward" goes by what the game really pays, and so covers random
// loot and quests that the rules leave out, but not a repair. "Every payment" goes by the rules'
// `pays`, and covers a repair too.
part of loader

// Suppose that the game paid the chosen inventory correctly. Then a player who finishes everything
// after a recovery with no repair has been paid just what they would have been with no damage:
// nothing twice, and nothing missed.
pub proof fn every_reward_is_paid_once_before_top_up(
  rules: Rules,
  history: [Remains],
  choice: Choice,
  found: Generation,
  chosen: Ledger,
  payouts: [Payout],
  income: fn(Inventory) -> Int,
) {
  require has_newest_progress(rules, history, false, choice, found)
  require is_chosen(history, choice, chosen)
  require every payout in payouts { is_possible(rules, payout) }
  require is_paid_up(payouts, income, chosen)

  spec (done, flags) = (found.quests.contents.done, found.world.contents.flags)

  claim income(found.ledger.contents.inventory) == earned(payouts, done, flags)
  claim income(found.ledger.contents.inventory) + still_on_offer(payouts, found)
    == payouts.sum(payout => payout.amount)

  // So the same holds if this save is later recovered from in turn.
  claim if generation.has_own_receipts(found) { is_paid_up(payouts, income, found.ledger.contents) }

  if world_at(history, choice.world, false) is some(world) {
    rebuild.any_grant_will_do(
      rules, false, found.quests.contents, chosen, world.contents, found.world.contents,
    )
  }

  prove every payout in payouts {
    is_due(payout, done, flags) == is_due(payout, chosen.settled_quests, chosen.settled_flags)
  }

  prove earned(payouts, done, flags) == earned(payouts, chosen.settled_quests, chosen.settled_flags)
}

// The same holds of the final count of an item that's never topped up, whatever the player had
// `spent` of it.
pub proof fn every_reward_is_paid_once_after_top_up(
  rules: Rules,
  history: [Remains],
  may_start_over: Bool,
  choice: Choice,
  found: Generation,
  rebuilt: Generation,
  chosen: Ledger,
  item: Text,
  payouts: [Payout],
  spent: Int,
) {
  require is_recovery(rules, history, false, may_start_over, found, rebuilt)
  require has_newest_progress(rules, history, false, choice, found)
  require is_chosen(history, choice, chosen)
  require is_never_topped_up(rules, item)
  require every payout in payouts { is_possible(rules, payout) }
  require count_in(chosen.inventory, item) + spent
    == earned(payouts, chosen.settled_quests, chosen.settled_flags)

  spec (done, flags) = (rebuilt.quests.contents.done, rebuilt.world.contents.flags)

  claim count_in(rebuilt.ledger.contents.inventory, item) + spent + still_on_offer(payouts, rebuilt)
    == payouts.sum(payout => payout.amount)

  // Its receipts are its own quests and flags, so the same holds if it's recovered from in turn.
  claim count_in(rebuilt.ledger.contents.inventory, item) + spent == earned(payouts, done, flags)

  every_reward_is_paid_once_before_top_up(
    rules,
    history,
    choice,
    found,
    chosen,
    payouts,
    inventory => count_in(inventory, item) + spent,
  )
}

// With or without a repair, the player has the stated pay for just the quests and flags that they
// now have, and otherwise what they had in the chosen inventory. Any other event has happened if
// and only if the game itself paid that inventory for it. A rebuilt save has its own receipts, so
// this carries through any number of rebuilds.
pub proof fn every_payment_is_made_once_before_top_up(
  rules: Rules,
  history: [Remains],
  may_repair: Bool,
  choice: Choice,
  found: Generation,
  chosen: Ledger,
  item: Text,
) {
  require has_newest_progress(rules, history, may_repair, choice, found)
  require is_chosen(history, choice, chosen)

  spec (done, flags) = (found.quests.contents.done, found.world.contents.flags)

  claim own_doing(rules, found.ledger.contents.inventory, done, flags, item)
    == own_doing(rules, chosen.inventory, chosen.settled_quests, chosen.settled_flags, item)
  claim every id: Text {
    (if is_unstated(rules.quests, id) { done.has(id) == chosen.settled_quests.has(id) })
      and if is_unstated(rules.flags, id) { flags.has(id) == chosen.settled_flags.has(id) }
  }

  if world_at(history, choice.world, may_repair) is some(world) {
    rebuild.any_grant_will_do(
      rules, may_repair, found.quests.contents, chosen, world.contents, found.world.contents,
    )
  }

  prove rebuild.agrees(rules, may_repair, found.quests.contents, chosen, found.world.contents)
  pay_adds_up(rules.quests, done, chosen.settled_quests, item)
  pay_adds_up(rules.flags, flags, chosen.settled_flags, item)
}

// The same holds of the final count of an item that's never topped up. So what the player had spent
// of it stays spent, through any number of rebuilds.
pub proof fn every_payment_is_made_once_after_top_up(
  rules: Rules,
  history: [Remains],
  may_repair: Bool,
  may_start_over: Bool,
  choice: Choice,
  found: Generation,
  rebuilt: Generation,
  chosen: Ledger,
  item: Text,
) {
  require is_recovery(rules, history, may_repair, may_start_over, found, rebuilt)
  require has_newest_progress(rules, history, may_repair, choice, found)
  require is_chosen(history, choice, chosen)
  require is_never_topped_up(rules, item)

  spec (done, flags) = (rebuilt.quests.contents.done, rebuilt.world.contents.flags)

  claim own_doing(rules, rebuilt.ledger.contents.inventory, done, flags, item)
    == own_doing(rules, chosen.inventory, chosen.settled_quests, chosen.settled_flags, item)

  every_payment_is_made_once_before_top_up(rules, history, may_repair, choice, found, chosen, item)
}

// A player who starts over has every reward still to earn, and holds none.
pub proof fn starting_over_gives_no_reward(
  rules: Rules,
  history: [Remains],
  may_repair: Bool,
  found: Generation,
  rebuilt: Generation,
  item: Text,
) {
  require history.size > 0 and not is_recoverable(rules, history, may_repair)
  require is_recovery(rules, history, may_repair, true, found, rebuilt)
  require is_never_topped_up(rules, item)
  claim count_in(rebuilt.ledger.contents.inventory, item) == 0
}

spec fn is_chosen(history: [Remains], choice: Choice, chosen: Ledger) -> Bool {
  history.get(choice.ledger)?.ledger is some(ledger) and identical(ledger.contents, chosen)
}

// What a quest or a flag really pays, in gold or any other item. A cost is negative.
pub spec data Payout { kind: EventKind, id: Text, amount: Int }

// The studio hasn't listed the event as one that gives and takes nothing. It may have left it out.
spec fn is_possible(rules: Rules, payout: Payout) -> Bool {
  events = if payout.kind is :quest { rules.quests } else { rules.flags }
  not (events.get(payout.id) is some(event) and event.gives.size + event.takes.size == 0)
}

spec fn is_due(payout: Payout, done: Set<Text>, flags: Set<Text>) -> Bool {
  if payout.kind is :quest { done.has(payout.id) } else { flags.has(payout.id) }
}

spec fn earned(payouts: [Payout], done: Set<Text>, flags: Set<Text>) -> Int {
  payouts.sum(payout => if is_due(payout, done, flags) { payout.amount } else { 0 })
}

spec fn still_on_offer(payouts: [Payout], whole: Generation) -> Int {
  payouts.sum(payout => {
    if is_due(payout, whole.quests.contents.done, whole.world.contents.flags) {
      0
    } else {
      payout.amount
    }
  })
}

// `income` is all that an inventory has been paid, whether it's still there or has been spent.
spec fn is_paid_up(payouts: [Payout], income: fn(Inventory) -> Int, ledger: Ledger) -> Bool {
  income(ledger.inventory) == earned(payouts, ledger.settled_quests, ledger.settled_flags)
}

// What the rules say that these events pay of an item.
spec fn stated_pay(events: Events, ids: Set<Text>, item: Text) -> Int {
  events.entry_list().sum(entry => {
    if ids.has(entry.key) and not is_itemless(events, entry.key) {
      amount_of(entry.value, item)
    } else {
      0
    }
  })
}

// What the player has found, bought or spent, apart from the stated pay for these quests and flags.
// To pay one twice would raise this, and to miss one would lower it.
spec fn own_doing(
  rules: Rules,
  inventory: Inventory,
  done: Set<Text>,
  flags: Set<Text>,
  item: Text,
) -> Int {
  count_in(inventory, item)
    - stated_pay(rules.quests, done, item)
    - stated_pay(rules.flags, flags, item)
}

// The event may move items, and the rules don't say how many.
spec fn is_unstated(events: Events, id: Text) -> Bool {
  not is_itemless(events, id) and events.get(id)?.pays is none
}

proof fn pay_adds_up(events: Events, happened: Set<Text>, settled: Set<Text>, item: Text) {
  require every id in settled { happened.has(id) or is_itemless(events, id) }
  claim stated_pay(events, happened, item)
    == stated_pay(events, settled, item) + amount_owed(events, happened, settled, item)
}
