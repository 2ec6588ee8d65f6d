// Raises a rebuilt save's counts to the rules' minimums, so that the player has enough to play on.
import ./generation { Generation }
import ./rebuild { keeps_rules }
import ./rules { Minimum, Rules, has_fair_minimums }
import ./save { Inventory, Ledger, count_in }

spec fn minimum_in(minimums: Map<Text, Minimum>, item: Text) -> Int { minimums.get(item) else 0 }

// Each count that was below its minimum is now at it, and the sections are otherwise the same.
pub spec fn is_topped_up(rules: Rules, before: Generation, after: Generation) -> Bool {
  (was, now) = (before.ledger.contents, after.ledger.contents)
  identical(after.quests, before.quests)
    and identical(after.world, before.world)
    and identical(after.preferences, before.preferences)
    and after.ledger.saved_at == before.ledger.saved_at
    and identical(now, Ledger { ..was, inventory: now.inventory })
    and identical(now.inventory.rest, was.inventory.rest)
    and every item: Text {
      minimum = minimum_in(rules.at_least, item)
      count_in(now.inventory, item) == max(count_in(was.inventory, item), minimum)
        and now.inventory.items.has(item) == (was.inventory.items.has(item) or minimum > 0)
    }
}

pub fn apply(rules: Rules, edit rebuilt: Generation) {
  claim is_topped_up(rules, old rebuilt, rebuilt)
  claim if has_fair_minimums(rules) and keeps_rules(rules, old rebuilt) {
    keeps_rules(rules, rebuilt)
  }

  raise(edit rebuilt.ledger.contents.inventory, rules.at_least)
}

fn raise(edit inventory: Inventory, minimums: Map<Text, Minimum>) {
  claim identical(inventory.rest, (old inventory).rest)
  claim every item: Text {
    count_in(inventory, item) == max(count_in(old inventory, item), minimum_in(minimums, item))
      and inventory.items.has(item) == ((old inventory).items.has(item) or minimums.has(item))
  }

  for item, minimum in minimums {
    invariant every id: Text {
      if not _rest.has(id) and count_in(old inventory, id) < minimum_in(minimums, id) {
        inventory.items.get(id) is some(count) and count == minimum_in(minimums, id)
      } else {
        inventory.items.get(id) == (old inventory).items.get(id)
      }
    }

    if inventory.count(item) < minimum { inventory.items[item] = minimum }
  }
}
