// What a payment has to do. Only claims use this.
part of payments

// The event has happened, and still needs a receipt.
pub spec fn is_owed(events: Events, happened: Set<Text>, settled: Set<Text>, id: Text) -> Bool {
  happened.has(id) and not settled.has(id) and not is_itemless(events, id)
}

pub spec fn is_anything_owed(rules: Rules, quests: Quests, ledger: Ledger, world: World) -> Bool {
  (any id in quests.done {
    is_owed(rules.quests, quests.done, ledger.settled_quests, id)
  }) or any id in world.flags { is_owed(rules.flags, world.flags, ledger.settled_flags, id) }
}

// `paid` is the ledger once it's been paid for all that it's owed, and has those receipts.
pub spec fn is_paid(
  rules: Rules,
  quests: Quests,
  ledger: Ledger,
  world: World,
  paid: Ledger,
) -> Bool {
  all_are_payable(rules, quests, ledger, world)
    and has_net_pay(rules, quests, ledger, world, paid.inventory)
    and has_receipts(rules.quests, quests.done, ledger.settled_quests, paid.settled_quests)
    and has_receipts(rules.flags, world.flags, ledger.settled_flags, paid.settled_flags)
}

spec fn all_are_payable(rules: Rules, quests: Quests, ledger: Ledger, world: World) -> Bool {
  every id: Text {
    (if is_owed(rules.quests, quests.done, ledger.settled_quests, id) {
      is_payable(rules.quests, id, ledger.inventory, rules.common_items)
    })
      and if is_owed(rules.flags, world.flags, ledger.settled_flags, id) {
        is_payable(rules.flags, id, ledger.inventory, rules.common_items)
      }
  }
}

// The rules say what the event pays, and the inventory has none of its unique rewards.
spec fn is_payable(
  events: Events,
  id: Text,
  inventory: Inventory,
  common_items: Set<Text>,
) -> Bool {
  events.get(id) is some(event)
    and event.pays is not none
    and every item in event.gives { common_items.has(item) or count_in(inventory, item) == 0 }
}

// Each count has changed by the sum that was owed, and an item that this left at zero is gone. If a
// count would be negative or too large, no inventory meets this.
pub spec fn has_net_pay(
  rules: Rules,
  quests: Quests,
  ledger: Ledger,
  world: World,
  after: Inventory,
) -> Bool {
  identical(after.rest, ledger.inventory.rest) and every item: Text {
    is_named = is_item_owed(rules.quests, quests.done, ledger.settled_quests, item)
      or is_item_owed(rules.flags, world.flags, ledger.settled_flags, item)
    count = count_in(ledger.inventory, item)
      + amount_owed(rules.quests, quests.done, ledger.settled_quests, item)
      + amount_owed(rules.flags, world.flags, ledger.settled_flags, item)

    count_in(after, item) == count
      and after.items.has(item)
        == if is_named { count > 0 } else { ledger.inventory.items.has(item) }
  }
}

spec fn is_item_owed(events: Events, happened: Set<Text>, settled: Set<Text>, item: Text) -> Bool {
  any id, event in events {
    is_owed(events, happened, settled, id) and names(event, item)
  }
}

pub spec fn amount_owed(
  events: Events,
  happened: Set<Text>,
  settled: Set<Text>,
  item: Text,
) -> Int {
  events.entry_list().sum(entry => {
    if is_owed(events, happened, settled, entry.key) { amount_of(entry.value, item) } else { 0 }
  })
}

spec fn has_receipts(
  events: Events,
  happened: Set<Text>,
  before: Set<Text>,
  after: Set<Text>,
) -> Bool {
  every id: Text {
    after.has(id) == (before.has(id) or is_owed(events, happened, before, id))
  }
}

spec fn names(event: Event, item: Text) -> Bool { event.pays is some(pays) and pays.has(item) }

pub spec fn amount_of(event: Event, item: Text) -> Int {
  if event.pays is some(pays) { pays.get(item) else 0 } else { 0 }
}

spec fn change_in(changes: Changes, item: Text) -> Int { changes.get(item) else 0 }

spec fn total_of(events: [MapEntry<Text, Event>], ids: Set<Text>, item: Text) -> Int {
  events.sum(entry => if ids.has(entry.key) { amount_of(entry.value, item) } else { 0 })
}

// The order of a world's flags makes no difference to a payment.
pub proof fn ignores_order(
  rules: Rules,
  quests: Quests,
  ledger: Ledger,
  a: World,
  b: World,
  paid: Ledger,
) {
  require every flag: Text { a.flags.has(flag) == b.flags.has(flag) }
  require is_paid(rules, quests, ledger, a, paid)
  claim is_paid(rules, quests, ledger, b, paid)

  prove every item: Text {
    amount_owed(rules.flags, a.flags, ledger.settled_flags, item)
      == amount_owed(rules.flags, b.flags, ledger.settled_flags, item)
  }
}
