// Raises a rebuilt save's counts to the rules' minimums, so that the player has enough to play on.
import ./generation { Generation }
import ./payments { count_in }
import ./rebuild { keeps_rules }
import ./rules { Events, Minimum, Rules }
import ./save { Inventory, Ledger }

// The item can only come from an event that's still to come.
spec fn is_on_offer(rules: Rules, events: Events, happened: Set<Text>, item: Text) -> Bool {
  not rules.common_items.has(item)
    and any id, event in events { not happened.has(id) and event.gives.has(item) }
}

spec fn minimum_for(rules: Rules, whole: Generation, item: Text) -> Int {
  is_held_back = is_on_offer(rules, rules.quests, whole.quests.contents.done, item)
    or is_on_offer(rules, rules.flags, whole.world.contents.flags, item)
  if is_held_back { 0 } else { rules.at_least.get(item) else 0 }
}

// Each count that was below its minimum is now at it, and the sections are otherwise the same.
pub spec fn is_topped_up(rules: Rules, before: Generation, after: Generation) -> Bool {
  (was, now) = (before.ledger.contents, after.ledger.contents)
  identical(after.quests, before.quests)
    and identical(after.world, before.world)
    and identical(after.preferences, before.preferences)
    and after.ledger.saved_at == before.ledger.saved_at
    and identical(now, Ledger { ..was, inventory: now.inventory })
    and identical(now.inventory.rest, was.inventory.rest)
    and every item: Text {
      minimum = minimum_for(rules, before, item)
      count_in(now.inventory, item) == max(count_in(was.inventory, item), minimum)
        and now.inventory.items.has(item) == (was.inventory.items.has(item) or minimum > 0)
    }
}

pub fn apply(rules: Rules, edit rebuilt: Generation) {
  claim is_topped_up(rules, old rebuilt, rebuilt)
  claim if keeps_rules(rules, old rebuilt) { keeps_rules(rules, rebuilt) }

  on_offer = rewards_on_offer(rules, rules.quests, rebuilt.quests.contents.done)
    .union(rewards_on_offer(rules, rules.flags, rebuilt.world.contents.flags))

  minimums = rules.at_least.filter((item, _) => not on_offer.has(item))
  prove every item: Text {
    minimum_in(minimums, item) == minimum_for(rules, rebuilt, item)
  }

  raise(edit rebuilt.ledger.contents.inventory, minimums)
}

spec fn minimum_in(minimums: Map<Text, Minimum>, item: Text) -> Int { minimums.get(item) else 0 }

fn raise(edit inventory: Inventory, minimums: Map<Text, Minimum>) {
  claim identical(inventory.rest, (old inventory).rest)
  claim every item: Text {
    count_in(inventory, item) == max(count_in(old inventory, item), minimum_in(minimums, item))
      and inventory.items.has(item) == ((old inventory).items.has(item) or minimums.has(item))
  }

  for item, minimum in minimums {
    invariant every id: Text {
      if not _rest.has(id) and count_in(old inventory, id) < minimum_in(minimums, id) {
        inventory.items.get(id) is some(count) and count == minimum_in(minimums, id)
      } else {
        inventory.items.get(id) == (old inventory).items.get(id)
      }
    }

    if inventory.count(item) < minimum { inventory.items[item] = minimum }
  }
}

// The items with minimums that can only come from an event that's still to come. No save may hold
// one, or the player could have that reward twice.
fn rewards_on_offer(rules: Rules, events: Events, happened: Set<Text>) -> Set<Text> {
  claim every item: Text {
    result.has(item) == (rules.at_least.has(item) and is_on_offer(rules, events, happened, item))
  }

  var rewards = Set<Text>()
  for id, event in events {
    invariant every item: Text {
      rewards.has(item)
        == (rules.at_least.has(item)
          and not rules.common_items.has(item)
          and any seen, giver in events {
            not _rest.has(seen) and not happened.has(seen) and giver.gives.has(item)
          })
    }

    wanted =
      event.gives.filter(item => rules.at_least.has(item) and not rules.common_items.has(item))
    if not happened.has(id) { rewards.extend(wanted) }
  }

  rewards
}
