// After a lost write, a block can still hold part of a file that was deleted. That may have been
// any save on the disk: one that was interrupted, or one from another slot.
import json
import server/scenarios { read_file_bytes, run_command, write_file }
import ./frames { block_size }
import ./main as tool
import ./samples { rules_json, save_of }
import ./save { Save }
import ./slots { path_of }

fn with_tool(scene: fn()) {
  scenarios.run(tool.main, autostart: false, files: [("rules.json", rules_json)], scene)
}

fn play(folder: Str, saved: Save) {
  expect run_command("save {folder} --rules rules.json", input: json.encode(saved)).exit_code == 0
}

fn load(folder: Str) -> Text {
  result = run_command("load {folder} --rules rules.json")
  expect result.exit_code == 0
  result.stdout
}

fn loaded_save(folder: Str) -> Save { json.parse(load(folder)).at("save").decode<Save>() }

fn contents(path: Str) -> List<u8> { read_file_bytes(path) else panic("that generation exists") }

// Replaces a block with the same block of `other`, or with zeros if that's too short.
fn replace_block(path: Str, block: Int, other: [u8]) {
  at = block * block_size
  var stale = copy (other.slice(at, at + block_size) else [])
  stale.grow_to(block_size, 0)

  file = contents(path)
  write_file(path, file[..at] + stale + file[at + block_size..])
}

test "a stale inventory in a rebuilt save doesn't let a quest pay twice" with scenarios {
  with_tool(() => {
    paid = save_of(done: "rats", items: "gold iron_key")
    for _ in 0..3 { play("other", paid) }

    play("slot", save_of())
    play("slot", paid)
    replace_block(path_of(2), 1, [])
    expect loaded_save("slot") == save_of()

    replace_block(path_of(3), 1, contents(path_of(3, "other")))
    expect loaded_save("slot") == save_of()
  })
}

test "another slot's inventory or preferences aren't taken for the player's" with scenarios {
  with_tool(() => {
    for _ in 0..2 {
      play("other", save_of(items: "pear", volume: 9))
      play("slot", save_of(items: "apple"))
    }

    replace_block(path_of(2), each(1, 3), contents(path_of(2, "other")))
    expect loaded_save("slot") == save_of(items: "apple")
  })
}
