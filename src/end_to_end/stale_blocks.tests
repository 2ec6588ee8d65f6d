// After a lost write, a block can still hold part of a file that was deleted. That may have been
// any save on the disk: one that was interrupted, or one from another slot.
import server/scenarios { write_file }
import ../frames { block_size }
import ../generation { Generation }
import ../samples { save_of }
import ./commands {
  in_folder, load_command, loaded_losses, loaded_save, output_of, play, with_tool,
}
import ./slots { Block, SectionBlock, bytes_of, damage, number_of, path_of }

type Few = Int where 0 <= it <= 3
type Write = save(has_done_rats: Bool, apples: Few, volume: Few) | rebuild(wiped: SectionBlock)
type Writes = List<Write> where it.size <= 2

// Adds a folder's `nth` generation.
fn add(folder: Str, nth: Int, write: Write) {
  match write {
    :save(has_done_rats, apples, volume) => {
      done = if has_done_rats { "rats" } else { "" }
      play(save_of(done, "apple ".repeat(apples), volume: volume), folder)
    }
    :rebuild(wiped) => {
      damage(nth - 1, [wiped], folder: folder)
      _ = output_of(in_folder(load_command, folder))
    }
  }
}

// The first generation is never damaged, so there's always something to recover.
fn fill(folder: Str, writes: [Write]) {
  for _ in 0..2 { play(save_of(), folder) }
  for at, write in writes { add(folder, 3 + at, write) }
}

fn copy_slot(folder: Str, generations: Int) {
  for nth in 1..=generations {
    write_file(path_of(nth).replace("slot", folder), bytes_of(nth))
  }
}

test "a stale inventory in a rebuilt save doesn't let a quest pay twice" with scenarios {
  with_tool(() => {
    paid = save_of(done: "rats", items: "gold iron_key")
    for _ in 0..3 { play(paid, "other") }

    play(save_of())
    play(paid)
    damage(2, [:inventory])
    expect loaded_save() == save_of()

    damage(3, [:inventory], :stale(bytes_of(3, "other")))
    expect loaded_save() == save_of()
  })
}

test "another slot's inventory or preferences aren't taken for the player's" with scenarios {
  with_tool(() => {
    for _ in 0..2 {
      play(save_of(items: "pear", volume: 9), "other")
      play(save_of(items: "apple"))
    }

    damage(2, [each(Block.inventory, Block.preferences)], :stale(bytes_of(2, "other")))
    expect loaded_save() == save_of(items: "apple")
  })
}

test "blocks from any other write load just as if they'd been wiped" (
  earlier: Writes,
  last: Write,
  other: Write,
  was_interrupted: Bool,
  is_stale: [Bool; 5],
) with scenarios {
  with_tool(() => {
    newest = earlier.size + 3
    fill("slot", earlier)

    // An interrupted write began from the very same files as the one that took its place.
    if was_interrupted { copy_slot("other", newest - 1) } else { fill("other", earlier) }
    add("other", newest, other)
    add("slot", newest, last)

    copy_slot("wiped", newest)
    blocks = Block.all[..bytes_of(newest).size / block_size].filter(block => is_stale[Int(block)])
    damage(newest, blocks, :stale(bytes_of(newest, "other")))
    damage(newest, blocks, folder: "wiped")

    expect output_of(load_command) == output_of(in_folder(load_command, "wiped"))
  })
}

test "a block that's left from an interrupted save of the same number isn't loaded" with scenarios {
  with_tool(() => {
    earlier = save_of(items: "apple")
    play(earlier)
    play(save_of(done: "rats", items: "gold gold", flags: "mill_chest"))

    // The checksum and the number are good. With this block, a reward could be had twice, or never.
    interrupted = Generation.of(earlier, samples.noon).encode(number_of(2))
    damage(2, [each(Block.quests, Block.inventory, Block.world)], :stale(interrupted))

    expect loaded_save() == earlier
    expect not loaded_losses().is_empty()
  })
}
