// Helpers that run the real main on a simulated machine, and read what it prints.
import json
import server/scenarios { CommandResult, run_command }
import ../losses { Loss, Section }
import ../main as tool
import ../samples { after_json, before_json, rules_json, save_of }
import ../save { Save }
import ./slots { damage }

pub const save_command = "save slot --rules rules.json"
pub const load_command = "load slot --rules rules.json"
pub const repair_command = "load slot --rules rules.json --repair"

pub fn in_folder(command: Str, folder: Str) -> Text { command.replace("slot", folder) }

// The machine starts with the example game's rules, and no save.
pub fn with_tool(scene: fn()) {
  scenarios.run(tool.main, autostart: false, files: [("rules.json", rules_json)], scene)
}

pub fn play(saved: Save, folder: Str = "slot") {
  expect run_command(in_folder(save_command, folder), input: json.encode(saved)) == CommandResult {}
}

pub fn play_example() {
  play(save.parse(before_json))
  play(save.parse(after_json))
}

// Five generations, so that the next save removes the oldest. The newest has a damaged inventory.
pub fn fill_slot_and_damage() {
  for volume in 1..=4 { play(save_of(items: "apple", volume: volume)) }
  play(save_of(done: "rats", items: "apple gold", volume: 9))
  damage(5, [:inventory])
}

pub fn output_of(command: Str) -> Text {
  result = run_command(command)
  expect result.exit_code == 0
  result.stdout
}

pub fn loaded_save(command: Str = load_command) -> Save {
  json.parse(output_of(command)).at("save").decode<Save>()
}

// The items are given as JSON, which shows their order.
pub fn loaded_items(command: Str = load_command) -> Text {
  json.encode(loaded_save(command).inventory.items)
}

pub fn loaded_losses() -> List<Loss> {
  json.parse(output_of(load_command)).at("lost").decode<List<Loss>>()
}

pub fn loaded_notice(command: Str) -> List<Text> {
  json.parse(output_of(command)).at("notice").decode<List<Text>>()
}

pub fn damaged_sections(lost: [Loss]) -> List<Section> {
  lost.filter_map(loss => if loss is :damaged(fallback) { fallback.section } else { none })
}

pub fn check_only_lost(sections: [Section]) {
  lost = loaded_losses()
  expect damaged_sections(lost) == sections and lost.size == sections.size
}

pub fn check_only_restored(section: Section) {
  expect loaded_losses() is [:damaged(fallback), :restored(repair)]
    and fallback.section == section
    and repair.section.name == section.name
}

pub fn loaded_with_no_notice(saved: Save) -> CommandResult {
  CommandResult { stdout: `{"save":` + json.encode(saved) + `,"lost":[],"notice":[]}` + "\n" }
}

pub fn stopped(exit_code: Int, message: Str) -> CommandResult {
  CommandResult { exit_code, stderr: "salvage: {message}\n" }
}

pub fn unrecovered() -> CommandResult {
  stopped(5, "no progress can be recovered, and nothing was changed (see --start-over)")
}
