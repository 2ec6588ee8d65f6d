import ./samples { game_rules, save_of }
import ./save { Save }

// Takes the quests from one save, the inventory from another and the world from a third.
fn mix(quests: Save, inventory: Save, world: Save) -> Violation? {
  game_rules().violation(quests.quests, inventory.ledger(), world.world)
}

test "a quest isn't offered again to someone who was paid, even if it's all been spent" {
  before = save_of()
  spent = save_of(done: "rats")
  expect mix(spent, spent, spent) is none
  expect mix(before, spent, spent) == Violation { kind: :quest, id: "rats", fault: :paid_early }
}

test "a quest isn't done for someone who was never paid, even if they have gold" {
  before = save_of(items: "gold")
  after = save_of(done: "rats", items: "gold gold iron_key")
  expect mix(after, before, after) == Violation { kind: :quest, id: "rats", fault: :unpaid }
}

test "a unique reward can't be held while its quest is on offer" {
  early = save_of(items: "ember_sword")
  expect mix(early, early, early)
    == Violation { kind: :quest, id: "dragon", fault: :holds_reward("ember_sword") }
}

test "a quest that's done needs its unlocks, but an unlock may outlast its quest" {
  before = save_of()
  after = save_of(done: "ferry", flags: "marsh")
  expect mix(after, after, before)
    == Violation { kind: :quest, id: "ferry", fault: :lacks_unlock("marsh") }
  expect mix(before, after, after) is none
  expect mix(after, before, after) is none
}

test "a chest can't be opened twice, and a door can't lock again once its key is gone" {
  before = save_of(done: "rats", items: "iron_key")
  chest = save_of(done: "rats", items: "iron_key gold", flags: "mill_chest")
  door = save_of(done: "rats", flags: "vault")
  expect mix(chest, chest, before)
    == Violation { kind: :flag, id: "mill_chest", fault: :paid_early }
  expect mix(chest, before, chest) == Violation { kind: :flag, id: "mill_chest", fault: :unpaid }
  expect mix(door, door, before) == Violation { kind: :flag, id: "vault", fault: :paid_early }
}

test "an event that the rules don't list is taken to pay" {
  before = save_of()
  after = save_of(done: "daily_7", flags: "well")
  expect mix(after, after, after) is none
  expect mix(before, after, after) == Violation { kind: :quest, id: "daily_7", fault: :paid_early }
  expect mix(after, after, before) == Violation { kind: :flag, id: "well", fault: :paid_early }
}

test "rules with a misspelled member, or two sources for a unique item, are refused" {
  expect parse(`{"quests":{"a":{"unlock":["x"]}}}`) fails json.Error { .. }

  twice = `"quests":{"a":{"gives":["gem"]}},"flags":{"b":{"gives":["gem"]}}`
  expect parse("\{{twice}}") fails SharedReward { item: "gem" }
  expect parse("\{{twice},\"common_items\":[\"gem\"]}").common_items.has("gem")
}

test "a minimum is refused for a reward that isn't common, whatever else moves it or it pays" {
  event = each(
    `{"a":{"gives":["gem"]}}`,
    `{"a":{"gives":["gem"],"takes":["gem"],"pays":{"gem":-1}}}`,
    `{"a":{"takes":["gem"]},"b":{"gives":["key","gem"]}}`,
  )
  members = `"at_least":{"arrow":1,"gem":1},"quests":` + each("", `{},"flags":`) + event
  expect parse("\{{members}}") fails FreeReward { item: "gem" }
  expect parse("\{{members},\"common_items\":[\"gem\"]}").at_least.has("gem")
}

// The event gives a gem, takes a key, and may do either with gold.
fn pays_mismatch(kind: EventKind, pays: Str) -> (Text, Mismatch)? {
  event = `{"a":{"gives":["gem","gold"],"takes":["key","gold"],"pays":` + pays + "}}"
  events = if kind is :quest { event } else { `{},"flags":` + event }
  _ = parse(`{"quests":` + events + "}") catch WrongPay(e) { return (e.item, e.mismatch) }
  none
}

test pays_mismatch {
  :quest, `{"gem":1,"key":-1,"gold":5}`          => none
  :quest, `{"gem":0,"key":0,"gold":-5}`          => none
  :quest, `{"key":-1,"gold":5}`                  => ("gem", :left_out)
  :flag, `{"gem":1,"gold":5}`                    => ("key", :left_out)
  :flag, `{}`                                    => ("gem", :left_out)
  :quest, `{"gem":1,"key":-1,"gold":5,"pear":0}` => ("pear", :not_moved)
  :quest, `{"gem":1,"key":1,"gold":5}`           => ("key", :not_given)
  :flag, `{"gem":-1,"key":-1,"gold":5}`          => ("gem", :not_taken)
}
