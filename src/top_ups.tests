import json
import ./rules { Minimum }
import ./samples { game_rules, save_of }
import ./save { Inventory }

// Tops up a save of the example game that has these items.
fn topped_up(at_least: Str, items: Str) -> Text {
  var saved = save_of()
  saved.inventory = json.decode<Inventory>(`{"items":` + items + "}")
  var whole = Generation.of(saved, none)
  apply(Rules { ..game_rules(), at_least: json.decode<Map<Text, Minimum>>(at_least) }, edit whole)
  json.encode(whole.save().inventory.items)
}

test topped_up {
  `{"a":20}`, `{"a":19}`                 => `{"a":20}`
  `{"a":20}`, `{"a":20}`                 => `{"a":20}`
  `{"a":20}`, `{"a":21}`                 => `{"a":21}`
  `{"a":9223372036854775807}`, `{"a":1}` => `{"a":9223372036854775807}`
  // New items go at the end, in the rules' order. The others keep their places, even at zero.
  `{"z":1,"a":2,"b":3}`, `{"a":0,"c":0}` => `{"a":2,"c":0,"z":1,"b":3}`
  // A common reward is topped up even if it hasn't been earned.
  `{"gold":5}`, `{}`                     => `{"gold":5}`
}
