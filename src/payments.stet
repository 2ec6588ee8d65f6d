// Pays an inventory for the quests and flags that have happened, but that it has no receipts for.
part payment_rules

import ./rules { Event, Events, Rules, is_itemless, moves_items }
import ./save { Count, Inventory, Ledger, Quests, World }

// The net change to each item. Amounts that overflow an Int along the way may still cancel out.
type Changes = Map<Text, i128>

// Returns none if the payment can't be made. It takes nothing back for an event that's been undone,
// so the result still has to be judged.
pub fn pay(rules: Rules, quests: Quests, ledger: Ledger, world: World) -> Ledger? {
  claim if result is some(paid) { is_paid(rules, quests, ledger, world, paid) }
  claim if result is none {
    every paid: Ledger { not is_paid(rules, quests, ledger, world, paid) }
  }

  owed_quests = owed(rules.quests, quests.done, ledger.settled_quests)
  owed_flags = owed(rules.flags, world.flags, ledger.settled_flags)
  if not can_pay(rules.quests, owed_quests, ledger.inventory, rules.common_items)
      or not can_pay(rules.flags, owed_flags, ledger.inventory, rules.common_items) {
    return none
  }

  var changes = Changes()
  add_pays(edit changes, rules.quests, owed_quests)
  add_pays(edit changes, rules.flags, owed_flags)
  Ledger {
    inventory: try changed(ledger.inventory, changes),
    settled_quests: ledger.settled_quests.union(owed_quests),
    settled_flags: ledger.settled_flags.union(owed_flags),
  }
}

pub fn is_due(rules: Rules, quests: Quests, ledger: Ledger, world: World) -> Bool {
  claim result == is_anything_owed(rules, quests, ledger, world)

  not owed(rules.quests, quests.done, ledger.settled_quests).is_empty()
    or not owed(rules.flags, world.flags, ledger.settled_flags).is_empty()
}

fn owed(events: Events, happened: Set<Text>, settled: Set<Text>) -> Set<Text> {
  claim every id: Text { result.has(id) == is_owed(events, happened, settled, id) }

  happened.filter(id => not settled.has(id) and moves_items(events, id))
}

fn can_pay(events: Events, ids: Set<Text>, inventory: Inventory, common_items: Set<Text>) -> Bool {
  claim result == every id in ids { is_payable(events, id, inventory, common_items) }

  ids.all(id => {
    events.get(id) is some(event)
      and event.pays is not none
      and event.gives.all(item => common_items.has(item) or inventory.count(item) == 0)
  })
}

fn add_pays(edit changes: Changes, events: Events, ids: Set<Text>) {
  for id, event in events {
    if ids.has(id) and event.pays is some(pays) {
      for item, amount in pays {
        edit change = changes.get_or_insert(item, 0)
        change = change.checked_add(amount) else panic("the rules have fewer than 2^64 amounts")
      }
    }
  }
}

// Returns none if a count would end below zero, or too large to save.
fn changed(inventory: Inventory, changes: Changes) -> Inventory? {
  var items = copy inventory.items
  for item, change in changes {
    items[item] = try Count.of(try change.checked_add(inventory.count(item)))
  }

  items.retain((item, count) => count > 0 or not changes.has(item))
  Inventory { items, rest: inventory.rest }
}
