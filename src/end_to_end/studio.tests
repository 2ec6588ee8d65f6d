// Helpers that change the rules on the simulated machine, as a studio's update would.
import json
import server/scenarios { write_file }
import ../rules_file
import ../samples { rules_json }

// Adds `at_least` to the example's rules, or to an update of them.
pub fn set_minimums(at_least: Str, source: [u8] = rules_json) {
  member = `"common_items"`
  write_file("rules.json", source.replace(member, `"at_least":` + "{at_least},{member}"))
}

// The example's rules after an update in which the ferry also unlocks `island`.
pub fn update_rules(new_flags: Str) {
  var updated = samples.game_rules()
  updated.quests["ferry"].unlocks.push("island")
  for id, event in rules_file.parse(`{"quests":{},"flags":` + new_flags + "}").flags {
    updated.flags[id] = event
  }

  write_file("rules.json", json.encode(updated))
}
