// After a lost write, a block can still hold part of a file that was deleted. That may have been
// any save on the disk: one that was interrupted, or one from another slot.
import json
import server/scenarios { read_file_bytes, run_command, write_file }
import ./frames { block_size }
import ./main as tool
import ./samples { rules_json, save_of }
import ./save { Save }
import ./slots { path_of }

fn with_tool(scene: fn()) {
  scenarios.run(tool.main, autostart: false, files: [("rules.json", rules_json)], scene)
}

fn play(folder: Str, saved: Save) {
  expect run_command("save {folder} --rules rules.json", input: json.encode(saved)).exit_code == 0
}

fn load(folder: Str) -> Text {
  result = run_command("load {folder} --rules rules.json")
  expect result.exit_code == 0
  result.stdout
}

fn loaded_save(folder: Str) -> Save { json.parse(load(folder)).at("save").decode<Save>() }

fn contents(path: Str) -> List<u8> { read_file_bytes(path) else panic("that generation exists") }

// Replaces a block with the same block of `other`, or with zeros if that's too short.
fn replace_block(path: Str, block: Int, other: [u8]) {
  at = block * block_size
  var stale = copy (other.slice(at, at + block_size) else [])
  stale.grow_to(block_size, 0)

  file = contents(path)
  write_file(path, file[..at] + stale + file[at + block_size..])
}

test "a stale inventory in a rebuilt save doesn't let a quest pay twice" with scenarios {
  with_tool(() => {
    paid = save_of(done: "rats", items: "gold iron_key")
    for _ in 0..3 { play("other", paid) }

    play("slot", save_of())
    play("slot", paid)
    replace_block(path_of(2), 1, [])
    expect loaded_save("slot") == save_of()

    replace_block(path_of(3), 1, contents(path_of(3, "other")))
    expect loaded_save("slot") == save_of()
  })
}

test "another slot's inventory or preferences aren't taken for the player's" with scenarios {
  with_tool(() => {
    for _ in 0..2 {
      play("other", save_of(items: "pear", volume: 9))
      play("slot", save_of(items: "apple"))
    }

    replace_block(path_of(2), each(1, 3), contents(path_of(2, "other")))
    expect loaded_save("slot") == save_of(items: "apple")
  })
}

type Few = Int where 0 <= it <= 3
type Write = save(has_done_rats: Bool, apples: Few, volume: Few) | rebuild(wiped_block: Few)
type Writes = List<Write> where it.size <= 2

// Adds a folder's `nth` generation.
fn add(folder: Str, nth: Int, write: Write) {
  match write {
    :save(has_done_rats, apples, volume) => {
      done = if has_done_rats { "rats" } else { "" }
      play(folder, save_of(done, "apple ".repeat(apples), volume: volume))
    }
    :rebuild(wiped_block) => {
      replace_block(path_of(nth - 1, folder), wiped_block, [])
      _ = load(folder)
    }
  }
}

// The first generation is never damaged, so there's always something to recover.
fn fill(folder: Str, writes: [Write]) {
  for _ in 0..2 { play(folder, save_of()) }
  for at, write in writes { add(folder, 3 + at, write) }
}

fn copy_slot(folder: Str, generations: Int) {
  for nth in 1..=generations {
    write_file(path_of(nth).replace("slot", folder), contents(path_of(nth)))
  }
}

test "blocks from any other write load just as if they'd been wiped" (
  earlier: Writes,
  last: Write,
  other: Write,
  was_interrupted: Bool,
  is_stale: [Bool; 5],
) with scenarios {
  with_tool(() => {
    newest = earlier.size + 3
    fill("slot", earlier)

    // An interrupted write began from the very same files as the one that took its place.
    if was_interrupted { copy_slot("other", newest - 1) } else { fill("other", earlier) }
    add("other", newest, other)
    add("slot", newest, last)

    copy_slot("wiped", newest)
    for block in 0..contents(path_of(newest)).size / block_size {
      if is_stale[block] {
        replace_block(path_of(newest), block, contents(path_of(newest, "other")))
        replace_block(path_of(newest, "wiped"), block, [])
      }
    }

    expect load("slot") == load("wiped")
  })
}
