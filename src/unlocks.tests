import ./rules_file
import ./samples { save_of }

const rules_json = `{"quests":{"ferry":{"unlocks":["pier"]}},"flags":{"tower":{"unlocks":["isle"]},`
  + `"isle":{"unlocks":["tower"]},"pier":{"unlocks":["isle"]},"echo":{"unlocks":["echo"]}}}`

fn granted(done: Str, flags: Str) -> Text {
  saved = save_of(done, flags: flags)
  grant(rules_file.parse(rules_json), saved.quests, saved.world).flags.keys().join(" ")
}

// The world's own flags come first, in the order that the game gave them.
test granted {
  "", ""                => ""
  "ferry", ""           => "pier isle tower"
  "", "tower"           => "tower isle"
  "ferry", "well tower" => "well tower pier isle"
  "pier", "ferry echo"  => "ferry echo"
}
