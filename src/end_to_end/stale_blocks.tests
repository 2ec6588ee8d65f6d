// After a lost write, a block can still hold part of a file that was deleted. That may have been
// any save on the disk: one that was interrupted, or one from another slot.
import json
import server/scenarios { run_command, write_file }
import ../frames { block_size }
import ../main as tool
import ../samples { rules_json, save_of }
import ../save { Save }
import ./slots { Block, SectionBlock, bytes_of, damage, path_of }

fn with_tool(scene: fn()) {
  scenarios.run(tool.main, autostart: false, files: [("rules.json", rules_json)], scene)
}

fn play(folder: Str, saved: Save) {
  expect run_command("save {folder} --rules rules.json", input: json.encode(saved)).exit_code == 0
}

fn load(folder: Str) -> Text {
  result = run_command("load {folder} --rules rules.json")
  expect result.exit_code == 0
  result.stdout
}

fn loaded_save(folder: Str) -> Save { json.parse(load(folder)).at("save").decode<Save>() }

test "a stale inventory in a rebuilt save doesn't let a quest pay twice" with scenarios {
  with_tool(() => {
    paid = save_of(done: "rats", items: "gold iron_key")
    for _ in 0..3 { play("other", paid) }

    play("slot", save_of())
    play("slot", paid)
    damage(2, [:inventory])
    expect loaded_save("slot") == save_of()

    damage(3, [:inventory], :stale(bytes_of(3, "other")))
    expect loaded_save("slot") == save_of()
  })
}

test "another slot's inventory or preferences aren't taken for the player's" with scenarios {
  with_tool(() => {
    for _ in 0..2 {
      play("other", save_of(items: "pear", volume: 9))
      play("slot", save_of(items: "apple"))
    }

    damage(2, [each(Block.inventory, Block.preferences)], :stale(bytes_of(2, "other")))
    expect loaded_save("slot") == save_of(items: "apple")
  })
}

type Few = Int where 0 <= it <= 3
type Write = save(has_done_rats: Bool, apples: Few, volume: Few) | rebuild(wiped: SectionBlock)
type Writes = List<Write> where it.size <= 2

// Adds a folder's `nth` generation.
fn add(folder: Str, nth: Int, write: Write) {
  match write {
    :save(has_done_rats, apples, volume) => {
      done = if has_done_rats { "rats" } else { "" }
      play(folder, save_of(done, "apple ".repeat(apples), volume: volume))
    }
    :rebuild(wiped) => {
      damage(nth - 1, [wiped], folder: folder)
      _ = load(folder)
    }
  }
}

// The first generation is never damaged, so there's always something to recover.
fn fill(folder: Str, writes: [Write]) {
  for _ in 0..2 { play(folder, save_of()) }
  for at, write in writes { add(folder, 3 + at, write) }
}

fn copy_slot(folder: Str, generations: Int) {
  for nth in 1..=generations {
    write_file(path_of(nth).replace("slot", folder), bytes_of(nth))
  }
}

test "blocks from any other write load just as if they'd been wiped" (
  earlier: Writes,
  last: Write,
  other: Write,
  was_interrupted: Bool,
  is_stale: [Bool; 5],
) with scenarios {
  with_tool(() => {
    newest = earlier.size + 3
    fill("slot", earlier)

    // An interrupted write began from the very same files as the one that took its place.
    if was_interrupted { copy_slot("other", newest - 1) } else { fill("other", earlier) }
    add("other", newest, other)
    add("slot", newest, last)

    copy_slot("wiped", newest)
    blocks = Block.all[..bytes_of(newest).size / block_size].filter(block => is_stale[Int(block)])
    damage(newest, blocks, :stale(bytes_of(newest, "other")))
    damage(newest, blocks, folder: "wiped")

    expect load("slot") == load("wiped")
  })
}
