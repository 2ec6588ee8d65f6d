// Raises a rebuilt save's counts to the rules' minimums, so that the player has enough to play on.
import ./generation { Generation }
import ./rules { Events, Rules }

pub fn apply(rules: Rules, edit rebuilt: Generation) {
  on_offer = rewards_on_offer(rules, rules.quests, rebuilt.quests.contents.done)
    .union(rewards_on_offer(rules, rules.flags, rebuilt.world.contents.flags))

  edit inventory = rebuilt.ledger.contents.inventory
  for item, minimum in rules.at_least {
    if inventory.count(item) < minimum and not on_offer.has(item) {
      inventory.items[item] = minimum
    }
  }
}

// The items with minimums that can only come from an event that's still to come. No save may hold
// one, or the player could have that reward twice.
fn rewards_on_offer(rules: Rules, events: Events, happened: Set<Text>) -> Set<Text> {
  var rewards = Set<Text>()
  for id, event in events {
    for item in event.gives {
      if rules.at_least.has(item) and not rules.common_items.has(item) and not happened.has(id) {
        _ = rewards.add(item)
      }
    }
  }

  rewards
}
