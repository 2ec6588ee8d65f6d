// Rules 1, 2 and 8 from the player's side, as proofs about any recovery before its top-up.
// They're worded without the consistency check, so they'd fail if that let something unfair pass.
part of rebuild

// What a quest or a flag really pays, in gold or any other item. A cost is negative.
pub spec data Payout { kind: EventKind, id: Text, amount: Int }

// The studio hasn't listed the event as one that gives and takes nothing. It may have left it out.
pub spec fn is_possible(rules: Rules, payout: Payout) -> Bool {
  events = if payout.kind is :quest { rules.quests } else { rules.flags }
  not (events.get(payout.id) is some(event) and event.gives.size + event.takes.size == 0)
}

pub spec fn is_due(payout: Payout, done: Set<Text>, flags: Set<Text>) -> Bool {
  if payout.kind is :quest { done.has(payout.id) } else { flags.has(payout.id) }
}

pub spec fn earned(payouts: [Payout], done: Set<Text>, flags: Set<Text>) -> Int {
  payouts.sum(payout => if is_due(payout, done, flags) { payout.amount } else { 0 })
}

pub spec fn still_on_offer(payouts: [Payout], whole: Generation) -> Int {
  payouts.sum(payout => {
    if is_due(payout, whole.quests.contents.done, whole.world.contents.flags) {
      0
    } else {
      payout.amount
    }
  })
}

// `income` is all that an inventory has been paid, whether it's still there or has been spent.
spec fn is_paid_up(payouts: [Payout], income: fn(Inventory) -> Int, ledger: Ledger) -> Bool {
  income(ledger.inventory) == earned(payouts, ledger.settled_quests, ledger.settled_flags)
}

// Suppose that the game paid correctly. Then a player who finishes everything after a recovery with
// no repair has been paid just what they would have been with no damage: nothing twice, and nothing
// missed.
pub proof fn every_reward_is_paid_once(
  rules: Rules,
  history: [Remains],
  choice: Choice,
  recovered: Generation,
  payouts: [Payout],
  income: fn(Inventory) -> Int,
) {
  require has_newest_progress(rules, history, false, choice, recovered)
  require every payout in payouts { is_possible(rules, payout) }
  require every remains in history {
    if remains.ledger is some(ledger) { is_paid_up(payouts, income, ledger.contents) }
  }

  claim income(recovered.ledger.contents.inventory) + still_on_offer(payouts, recovered)
    == payouts.sum(payout => payout.amount)

  // So the same holds if this save is later recovered from in turn.
  claim if generation.has_own_receipts(recovered) {
    is_paid_up(payouts, income, recovered.ledger.contents)
  }

  spec (done, flags) = (recovered.quests.contents.done, recovered.world.contents.flags)
  prove any remains in history {
    remains.ledger is some(ledger)
      and identical(ledger.contents.inventory, recovered.ledger.contents.inventory)
      and every payout in payouts {
        is_due(payout, done, flags)
          == is_due(payout, ledger.contents.settled_quests, ledger.contents.settled_flags)
      }
  }

  prove income(recovered.ledger.contents.inventory) == earned(payouts, done, flags)
}

spec fn unlocks(events: Events, id: Text, flag: Text) -> Bool {
  events.get(id) is some(event) and event.unlocks.has(flag)
}

// A finished quest leaves nothing shut, however long the chain of flags that it sets off.
pub proof fn every_unlock_is_open(
  rules: Rules,
  history: [Remains],
  may_repair: Bool,
  choice: Choice,
  recovered: Generation,
  quest: Text,
  chain: [Text],
) {
  require has_newest_progress(rules, history, may_repair, choice, recovered)
  require recovered.quests.contents.done.has(quest)
  require chain.size > 0 and unlocks(rules.quests, quest, chain[0])
  require every i in 1..chain.size { unlocks(rules.flags, chain[i - 1], chain[i]) }
  claim recovered.world.contents.flags.has(chain[chain.size - 1])

  if chain.size > 1 {
    every_unlock_is_open(
      rules,
      history,
      may_repair,
      choice,
      recovered,
      quest,
      chain[..chain.size - 1],
    )
  }
}

// Say that `explained` has the chosen world's flags, whatever the finished quests unlock, and
// whatever its own flags unlock. A recovery sets no others, not even two that unlock each other.
pub proof fn nothing_else_is_opened(
  rules: Rules,
  history: [Remains],
  may_repair: Bool,
  choice: Choice,
  recovered: Generation,
  explained: Set<Text>,
) {
  require has_newest_progress(rules, history, may_repair, choice, recovered)
  require if world_at(history, choice.world, may_repair) is some(chosen) {
    every flag in chosen.contents.flags { explained.has(flag) }
  }

  require every id in recovered.quests.contents.done {
    every flag: Text {
      if unlocks(rules.quests, id, flag) { explained.has(flag) }
    }
  }

  require every id in explained {
    every flag: Text {
      if unlocks(rules.flags, id, flag) { explained.has(flag) }
    }
  }

  claim every flag in recovered.world.contents.flags { explained.has(flag) }

  // The rules on unlocks can be met with just those flags.
  spec enough = World { ..recovered.world.contents, flags: explained }
  prove if world_at(history, choice.world, may_repair) is some(chosen) {
    covers(rules, recovered.quests.contents, chosen.contents, enough)
  }
}
