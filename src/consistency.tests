import ./samples { game_rules, save_of }
import ./save { Save }

// Takes the quests from one save, the inventory from another and the world from a third.
fn mix(quests: Save, inventory: Save, world: Save) -> Violation? {
  violation(game_rules(), quests.quests, inventory.ledger(), world.world)
}

test "a quest isn't offered again to someone who was paid, even if it's all been spent" {
  before = save_of()
  spent = save_of(done: "rats")
  expect mix(spent, spent, spent) is none
  expect mix(before, spent, spent) == Violation { kind: :quest, id: "rats", fault: :paid_early }
}

test "a quest isn't done for someone who was never paid, even if they have gold" {
  before = save_of(items: "gold")
  after = save_of(done: "rats", items: "gold gold iron_key")
  expect mix(after, before, after) == Violation { kind: :quest, id: "rats", fault: :unpaid }
}

test "a unique reward can't be held while its quest is on offer" {
  early = save_of(items: "ember_sword")
  expect mix(early, early, early)
    == Violation { kind: :quest, id: "dragon", fault: :holds_reward("ember_sword") }
}

test "a quest that's done needs its unlocks, but an unlock may outlast its quest" {
  before = save_of()
  after = save_of(done: "ferry", flags: "marsh")
  expect mix(after, after, before)
    == Violation { kind: :quest, id: "ferry", fault: :lacks_unlock("marsh") }
  expect mix(before, after, after) is none
  expect mix(after, before, after) is none
}

test "a chest can't be opened twice, and a door can't lock again once its key is gone" {
  before = save_of(done: "rats", items: "iron_key")
  chest = save_of(done: "rats", items: "iron_key gold", flags: "mill_chest")
  door = save_of(done: "rats", flags: "vault")
  expect mix(chest, chest, before)
    == Violation { kind: :flag, id: "mill_chest", fault: :paid_early }
  expect mix(chest, before, chest) == Violation { kind: :flag, id: "mill_chest", fault: :unpaid }
  expect mix(door, door, before) == Violation { kind: :flag, id: "vault", fault: :paid_early }
}

test "an event that the rules don't list is taken to pay" {
  before = save_of()
  after = save_of(done: "daily_7", flags: "well")
  expect mix(after, after, after) is none
  expect mix(before, after, after) == Violation { kind: :quest, id: "daily_7", fault: :paid_early }
  expect mix(after, after, before) == Violation { kind: :flag, id: "well", fault: :paid_early }
}
