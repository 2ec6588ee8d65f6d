// Pays an inventory for the quests and flags that have happened, but that it has no receipts for.
part payment_rules

import ./rules { Event, Events, Rules, is_itemless, moves_items }
import ./save { Count, Inventory, Ledger, Quests, World, count_in }

// The net change to each item. Amounts that overflow an Int along the way may still cancel out.
type Changes = Map<Text, i128>

// Returns none if the payment can't be made. It takes nothing back for an event that's been undone,
// so the result still has to be judged.
pub fn pay(rules: Rules, quests: Quests, ledger: Ledger, world: World) -> Ledger? {
  claim if result is some(paid) { is_paid(rules, quests, ledger, world, paid) }
  claim if result is none {
    every paid: Ledger { not is_paid(rules, quests, ledger, world, paid) }
  }

  owed_quests = owed(rules.quests, quests.done, ledger.settled_quests)
  owed_flags = owed(rules.flags, world.flags, ledger.settled_flags)
  if not can_pay(rules.quests, owed_quests, ledger.inventory, rules.common_items)
      or not can_pay(rules.flags, owed_flags, ledger.inventory, rules.common_items) {
    return none
  }

  var changes = Changes()
  add_pays(edit changes, rules.quests, owed_quests)
  add_pays(edit changes, rules.flags, owed_flags)
  prove every item: Text {
    total_of(rules.quests.entry_list(), owed_quests, item)
      == amount_owed(rules.quests, quests.done, ledger.settled_quests, item)
  }

  prove every item: Text {
    total_of(rules.flags.entry_list(), owed_flags, item)
      == amount_owed(rules.flags, world.flags, ledger.settled_flags, item)
  }

  prove every item: Text {
    changes.has(item)
      == (is_item_owed(rules.quests, quests.done, ledger.settled_quests, item)
        or is_item_owed(rules.flags, world.flags, ledger.settled_flags, item))
  }

  Ledger {
    inventory: try changed(ledger.inventory, changes),
    settled_quests: ledger.settled_quests.union(owed_quests),
    settled_flags: ledger.settled_flags.union(owed_flags),
  }
}

pub fn is_due(rules: Rules, quests: Quests, ledger: Ledger, world: World) -> Bool {
  claim result == is_anything_owed(rules, quests, ledger, world)

  not owed(rules.quests, quests.done, ledger.settled_quests).is_empty()
    or not owed(rules.flags, world.flags, ledger.settled_flags).is_empty()
}

fn owed(events: Events, happened: Set<Text>, settled: Set<Text>) -> Set<Text> {
  claim every id: Text { result.has(id) == is_owed(events, happened, settled, id) }

  happened.filter(id => not settled.has(id) and moves_items(events, id))
}

fn can_pay(events: Events, ids: Set<Text>, inventory: Inventory, common_items: Set<Text>) -> Bool {
  claim result == every id in ids { is_payable(events, id, inventory, common_items) }

  ids.all(id => {
    events.get(id) is some(event)
      and event.pays is not none
      and event.gives.all(item => common_items.has(item) or inventory.count(item) == 0)
  })
}

fn add_pays(edit changes: Changes, events: Events, ids: Set<Text>) {
  claim every item: Text {
    change_in(changes, item)
      == change_in(old changes, item) + total_of(events.entry_list(), ids, item)
  }

  claim every item: Text {
    changes.has(item)
      == ((old changes).has(item) or any id, event in events { ids.has(id) and names(event, item) })
  }

  for at in 0..events.size {
    invariant every item: Text {
      change_in(changes, item)
        == change_in(old changes, item) + total_of(events.entry_list()[..at], ids, item)
    }

    if ids.has(events.key_at(at)) { add_pay(edit changes, events.value_at(at)) }
  }
}

fn add_pay(edit changes: Changes, event: Event) {
  claim every item: Text {
    change_in(changes, item) == change_in(old changes, item) + amount_of(event, item)
      and changes.has(item) == ((old changes).has(item) or names(event, item))
  }

  pays = event.pays else return
  for item, amount in pays {
    edit change = changes.get_or_insert(item, 0)
    change = change.checked_add(amount) else panic("the rules have fewer than 2^64 amounts")
  }
}

// Returns none if a count would end below zero, or too large to save.
fn changed(inventory: Inventory, changes: Changes) -> Inventory? {
  claim if result is none {
    any item, change in changes {
      not (0 <= count_in(inventory, item) + change <= Int.max_value())
    }
  }

  claim if result is some(after) {
    identical(after.rest, inventory.rest) and every item: Text {
      count_in(after, item) == count_in(inventory, item) + change_in(changes, item)
        and after.items.has(item)
          == if changes.has(item) { count_in(after, item) > 0 } else { inventory.items.has(item) }
    }
  }

  var items = copy inventory.items
  for item, change in changes {
    invariant every id: Text {
      if changes.has(id) and not _rest.has(id) {
        items.get(id) is some(count) and count == count_in(inventory, id) + change_in(changes, id)
      } else {
        items.get(id) == inventory.items.get(id)
      }
    }

    items[item] = try Count.of(try change.checked_add(inventory.count(item)))
  }

  items.retain((item, count) => count > 0 or not changes.has(item))
  Inventory { items, rest: inventory.rest }
}
