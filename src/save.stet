// A player's save, in its four sections. The loader reads one member of each progress section.
// Whatever else the game puts in a section is its `rest`, which is kept as it came.
import json { Json }

// A quest that isn't done is one that the game can still offer.
pub data Quests { done: Set<Text>, rest: json.Unknown = json.Unknown.empty() }

pub type Count = Int where it >= 0
pub data Inventory { items: Map<Text, Count>, rest: json.Unknown = json.Unknown.empty() }

pub fn Inventory.count(self, item: Str) -> Count { @items.get(item) else 0 }

// Every claim counts an item with this, so that a slip in `count` can't change the claims too.
pub spec fn count_in(inventory: Inventory, item: Text) -> Int { inventory.items.get(item) else 0 }

// A flag is something that has happened in the world, such as an unlocked area or an opened chest.
pub data World { flags: Set<Text>, rest: json.Unknown = json.Unknown.empty() }

pub type Preferences = Map<Text, json.RawJson>

// What the game hands over, and gets back.
pub data Save { quests: Quests, inventory: Inventory, world: World, preferences: Preferences }

pub Quests is Json
pub Inventory is Json
pub World is Json
pub Save is Json

// The two kinds of event that can pay a player.
pub table EventKind | noun: LogLine {
  quest             | "quest"
  flag              | "flag"
}

// An inventory, with receipts for the quests and flags whose items have gone into it or out of it.
// The items alone can't show that, since gold from a quest looks like any other, and gets spent.
pub data Ledger { inventory: Inventory, settled_quests: Set<Text>, settled_flags: Set<Text> }

pub Ledger is Json

pub fn Save.ledger(self) -> Ledger {
  // An inventory has a receipt for just those events that had happened when the game saved it.
  claim result.settled_quests == @quests.done and result.settled_flags == @world.flags
  claim identical(result.inventory, @inventory)

  Ledger { inventory: @inventory, settled_quests: @quests.done, settled_flags: @world.flags }
}

pub fn parse(source: [u8]) -> Save { json.decode_strict<Save>(source) }

const sample = `{"quests":{"done":["rats"],"active":{"dragon":2}},"inventory":{"items":{"gold":5}},`
  + `"world":{"flags":["bridge"],"x":1.50},"preferences":{"volume":0.5}}`

test "a save keeps the members that only the game understands" {
  expect json.encode(parse(sample)) == sample
}

test "a misspelled member or a negative count is refused" {
  expect parse(sample.replace("done", "dnoe")) fails json.Error { .. }
  expect parse(sample.replace("preferences", "settings")) fails json.Error { .. }
  expect parse(sample.replace(`"gold":5`, `"gold":-5`)) fails json.Error { .. }
}
