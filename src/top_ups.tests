import json
import ./rules { Minimum }
import ./samples { game_rules, save_of }
import ./save { Inventory }

// Tops up a save of the example game that has these items, quests and flags.
fn topped_up(at_least: Str, items: Str, done: Str, flags: Str) -> Text {
  var saved = save_of(done, flags: flags)
  saved.inventory = json.decode<Inventory>(`{"items":` + items + "}")
  var whole = Generation.of(saved, none)
  apply(Rules { ..game_rules(), at_least: json.decode<Map<Text, Minimum>>(at_least) }, edit whole)
  json.encode(whole.save().inventory.items)
}

test topped_up {
  `{"a":20}`, `{"a":19}`, "", ""                 => `{"a":20}`
  `{"a":20}`, `{"a":20}`, "", ""                 => `{"a":20}`
  `{"a":20}`, `{"a":21}`, "", ""                 => `{"a":21}`
  `{"a":9223372036854775807}`, `{"a":1}`, "", "" => `{"a":9223372036854775807}`
  // New items go at the end, in the rules' order. The others keep their places, even at zero.
  `{"z":1,"a":2,"b":3}`, `{"a":0,"c":0}`, "", "" => `{"a":2,"c":0,"z":1,"b":3}`
  // A reward has to be common, or to have been earned.
  `{"iron_key":1,"gold":5}`, `{}`, "", ""        => `{"gold":5}`
  `{"iron_key":1}`, `{"iron_key":0}`, "", "rats" => `{"iron_key":0}`
  `{"iron_key":1}`, `{}`, "rats", "vault"        => `{"iron_key":1}`
}

test "a flag's unique reward is only topped up once the flag is set" {
  studio = rules.parse(`{"quests":{},"flags":{"chest":{"gives":["map"]}},"at_least":{"map":1}}`)
  (flags, items) = each(("", ""), ("chest", "map"))
  var whole = Generation.of(save_of(flags: flags), none)
  apply(studio, edit whole)
  expect whole.save() == save_of(items: items, flags: flags)
}
