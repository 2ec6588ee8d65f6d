// Rebuilding a damaged save from older sections, or starting over.
import server/scenarios { run_command, write_file }
import ../samples { save_of }
import ./commands { load_command, loaded_save, play, unrecovered, with_tool }
import ./slots { Block, damage, path_of, slot_files }

test "a damaged save is rebuilt once, as a new generation beside the original" with scenarios {
  with_tool(() => {
    play(save_of(items: "apple"))
    play(save_of(done: "rats", items: "apple gold iron_key", volume: 9))
    damage(2, [:inventory])
    before = slot_files()

    expect loaded_save() == save_of(items: "apple", volume: 9)
    expect loaded_save() == save_of(items: "apple", volume: 9)
    expect slot_files().filter((path, _) => path != path_of(3)) == before
    expect slot_files().has(path_of(3))
  })
}

test "a recovery reaches the oldest generation, for progress or for preferences" with scenarios {
  with_tool(() => {
    for volume in 1..=5 {
      play(save_of(items: "apple ".repeat(volume), volume: volume))
    }

    lost = each(Block.inventory, Block.preferences)
    for number in 2..=5 { damage(number, [lost]) }

    expect run_command("{load_command} --start-over").exit_code == 0
    expect loaded_save()
      == if lost is :inventory {
        save_of(items: "apple", volume: 5)
      } else {
        save_of(items: "apple ".repeat(5), volume: 1)
      }
  })
}

test "a rebuild keeps the only intact original, and the next save leaves five" with scenarios {
  with_tool(() => {
    for volume in 1..=5 { play(save_of(volume: volume)) }
    for number in 2..=5 { write_file(path_of(number), "") }

    expect loaded_save() == save_of(volume: 1)
    expect slot_files().keys().sorted() == [1, 2, 3, 4, 5, 6].map(n => path_of(n))

    play(save_of())
    expect slot_files().keys().sorted() == [3, 4, 5, 6, 7].map(n => path_of(n))
  })
}

test "progress is only given up when the game asks, and the preferences are kept" with scenarios {
  with_tool(() => {
    play(save_of(done: "rats", items: "gold", volume: 9))
    damage(1, [:inventory])
    before = slot_files()

    expect run_command(load_command) == unrecovered()
    expect slot_files() == before

    expect run_command("{load_command} --start-over").exit_code == 0
    expect loaded_save() == save_of(volume: 9)
  })
}

test "--start-over does nothing to progress that can be recovered" with scenarios {
  with_tool(() => {
    play(save_of(items: "apple"))
    play(save_of(items: "pear"))
    damage(2, [:quests, :inventory, :world, :preferences])
    expect run_command("{load_command} --start-over").exit_code == 0
    expect loaded_save() == save_of(items: "apple")
  })
}
