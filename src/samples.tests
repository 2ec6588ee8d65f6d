// The example game's rules, and short ways to write its saves.
import json
import ./generation { Generation, Remains }
import ./rules { Rules }
import ./rules_file
import ./save { Count, Inventory, Quests, Save, World }

pub const rules_json: [u8] = embed "../example/rules.json"
pub const before_json: [u8] = embed "../example/before.json"
pub const after_json: [u8] = embed "../example/after.json"

pub fn game_rules() -> Rules { rules_file.parse(rules_json) }

// Each argument is a list of words. An item that's named twice has a count of two.
pub fn save_of(done: Str = "", items: Str = "", flags: Str = "", volume: Int = 5) -> Save {
  var counts = Map<Text, Count>()
  for item in items.words() { counts.get_or_insert(item, 0) += 1 }

  Save {
    quests: Quests { done: word_set(done) },
    inventory: Inventory { items: counts },
    world: World { flags: word_set(flags) },
    preferences: Map.of_pairs([("volume", json.encode_raw(volume))]),
  }
}

// Gives the world a member that only the game understands.
pub fn standing_at(position: Str, saved: Save) -> Save {
  world = json.object().put("flags", saved.world.flags).put("position", position)
  Save { ..saved, world: json.decode<World>(world.finish()) }
}

fn word_set(words: Str) -> Set<Text> {
  var set = Set<Text>()
  for word in words.words() { set.add(word) }
  set
}

pub const noon = Moment.from_seconds(1_799_409_600)

// What's left of a save that was made `minute` minutes after noon. `damaged` has the first letter
// of each section that's gone: q for quests, i for inventory, w for world and p for preferences.
pub fn remains_of(saved: Save, minute: Int, damaged: Str = "") -> Remains {
  whole = Generation.of(saved, noon + 1m * minute)
  Remains {
    quests: if damaged.has('q') { none } else { whole.quests },
    ledger: if damaged.has('i') { none } else { whole.ledger },
    world: if damaged.has('w') { none } else { whole.world },
    preferences: if damaged.has('p') { none } else { whole.preferences },
  }
}
