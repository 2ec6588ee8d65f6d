// Judges whether a quest log, an inventory and a world belong together, by the studio's rules.
import ./rules { Events, Rules, is_itemless, moves_items }
import ./save { EventKind, Inventory, Ledger, Quests, World, count_in }

// A way in which sections disagree about an event.
pub type Fault =
  | paid_early  // The inventory was paid for it, so it could pay again.
  | unpaid      // It has happened, and so can never pay.
  | holds_reward(item: Text)
  | lacks_unlock(flag: Text)

pub data Violation { kind: EventKind, id: Text, fault: Fault }

Violation is Shown {
  fn text(self) -> LogLine {
    event: LogLine = "{@kind.noun} {@id}"
    match @fault {
      :paid_early => "{event} hasn't happened, but the inventory was paid for it"
      :unpaid => "{event} has happened, but the inventory wasn't paid for it"
      :holds_reward(item) => "{event} hasn't happened, but the inventory has its reward {item}"
      :lacks_unlock(flag) => "{event} has happened, but the world lacks its unlock {flag}"
    }
  }
}

// No reward can be collected a second time, and none is out of reach for good.
pub spec fn is_consistent(rules: Rules, quests: Quests, ledger: Ledger, world: World) -> Bool {
  receipts_agree(rules.quests, quests.done, ledger.settled_quests)
    and receipts_agree(rules.flags, world.flags, ledger.settled_flags)
    and rewards_are_earned(rules.quests, quests.done, ledger.inventory, rules.common_items)
    and rewards_are_earned(rules.flags, world.flags, ledger.inventory, rules.common_items)
    and unlocks_are_present(rules.quests, quests.done, world)
    and unlocks_are_present(rules.flags, world.flags, world)
}

// The inventory was paid for just the events that have happened, apart from any that move no items.
pub spec fn receipts_agree(events: Events, happened: Set<Text>, settled: Set<Text>) -> Bool {
  (every id in settled { happened.has(id) or is_itemless(events, id) })
    and every id in happened { settled.has(id) or is_itemless(events, id) }
}

// The inventory has no unique reward of an event that's still on offer.
pub spec fn rewards_are_earned(
  events: Events,
  happened: Set<Text>,
  inventory: Inventory,
  common_items: Set<Text>,
) -> Bool {
  every id, event in events {
    happened.has(id)
      or every item in event.gives { common_items.has(item) or count_in(inventory, item) == 0 }
  }
}

pub spec fn unlocks_are_present(events: Events, happened: Set<Text>, world: World) -> Bool {
  every id, event in events {
    not happened.has(id) or every flag in event.unlocks { world.flags.has(flag) }
  }
}

// Returns a rule that these sections break, or none if they belong together.
pub fn violation(rules: Rules, quests: Quests, ledger: Ledger, world: World) -> Violation? {
  claim (result is none) == is_consistent(rules, quests, ledger, world)

  inventory = ledger.inventory
  receipt_violation(:quest, rules.quests, quests.done, ledger.settled_quests)
    else receipt_violation(:flag, rules.flags, world.flags, ledger.settled_flags)
    else reward_violation(:quest, rules.quests, quests.done, inventory, rules.common_items)
    else reward_violation(:flag, rules.flags, world.flags, inventory, rules.common_items)
    else unlock_violation(:quest, rules.quests, quests.done, world)
    else unlock_violation(:flag, rules.flags, world.flags, world)
}

fn receipt_violation(
  kind: EventKind,
  events: Events,
  happened: Set<Text>,
  settled: Set<Text>,
) -> Violation? {
  claim (result is none) == receipts_agree(events, happened, settled)

  for id in settled {
    if not happened.has(id) and moves_items(events, id) {
      return Violation { kind, id, fault: :paid_early }
    }
  }

  for id in happened {
    if not settled.has(id) and moves_items(events, id) {
      return Violation { kind, id, fault: :unpaid }
    }
  }

  none
}

fn reward_violation(
  kind: EventKind,
  events: Events,
  happened: Set<Text>,
  inventory: Inventory,
  common_items: Set<Text>,
) -> Violation? {
  claim (result is none) == rewards_are_earned(events, happened, inventory, common_items)

  for id, event in events {
    if happened.has(id) { continue }
    for item in event.gives {
      if inventory.count(item) > 0 and not common_items.has(item) {
        return Violation { kind, id, fault: :holds_reward(item) }
      }
    }
  }

  none
}

fn unlock_violation(
  kind: EventKind,
  events: Events,
  happened: Set<Text>,
  world: World,
) -> Violation? {
  claim (result is none) == unlocks_are_present(events, happened, world)

  for id, event in events {
    if not happened.has(id) { continue }
    for flag in event.unlocks {
      if not world.flags.has(flag) { return Violation { kind, id, fault: :lacks_unlock(flag) } }
    }
  }

  none
}
