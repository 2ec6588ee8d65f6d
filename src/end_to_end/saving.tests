// Saving, and loading a save that has no damage.
import json
import server/scenarios { CommandResult, read_file, run_command, write_file }
import ../generation { Generation }
import ../samples { save_of }
import ./commands { loaded_save, output_of, play, repair_command, save_command, stopped, with_tool }
import ./slots { damage, path_of, slot_files }

test "the newest save loads, even if the clock has gone back" with scenarios {
  with_tool(() => {
    play(save_of())
    scenarios.move_clock(-48h)
    play(save_of(done: "rats", items: "gold"))
    expect loaded_save() == save_of(done: "rats", items: "gold")
  })
}

test "five generations are kept, and other files are left alone" with scenarios {
  with_tool(() => {
    write_file("slot/1.save", "mine")
    for volume in 1..=8 { play(save_of(volume: volume)) }
    expect slot_files().keys().sorted() == ["slot/1.save"] + [4, 5, 6, 7, 8].map(n => path_of(n))
    expect read_file("slot/1.save") == "mine"
  })
}

test "generations with no random digits are recovered from, and age out" with scenarios {
  with_tool(() => {
    write_file("slot/000007.save", Generation.of(save_of(items: "apple"), samples.noon).encode(7))
    expect loaded_save() == save_of(items: "apple")

    play(save_of(items: "pear", volume: 9))
    damage(1, [:inventory])
    expect loaded_save() == save_of(items: "apple", volume: 9)

    for _ in 0..3 { play(save_of()) }
    expect slot_files().keys().sorted() == [1, 2, 3, 4, 5].map(n => path_of(n))
  })
}

test "a save that's cut short or breaks the rules is refused" with scenarios {
  with_tool(() => {
    play(save_of())
    before = slot_files()
    expect run_command(save_command, input: `{"quests":{"done":[]`).exit_code == 1
    expect run_command(save_command, input: json.encode(save_of(done: "ferry"))) == stopped(
      1,
      "that save breaks the rules: quest ferry has happened, but the world lacks its unlock marsh",
    )
    expect slot_files() == before
  })
}

test "an undamaged save loads even if an update has changed the rules" with scenarios {
  with_tool(() => {
    play(save_of(done: "rats"))
    write_file("rules.json", `{"quests":{"rats":{"unlocks":["sewers"]}}}`)
    expect loaded_save() == save_of(done: "rats")
  })
}

test "a save with an unearned reward or a negative count is refused" with scenarios {
  with_tool(() => {
    unearned = run_command(save_command, input: json.encode(save_of(items: "ember_sword")))
    expect unearned.exit_code == 1 and unearned.stdout == ""
    expect unearned.stderr.contains("ember_sword")

    debt = json.encode(save_of(items: "gold")).replace(`"gold":1`, `"gold":-1`)
    negative = run_command(save_command, input: debt)
    expect negative.exit_code == 1 and negative.stdout == ""
  })
}

test "a save comes back as it was spelled, with all that only the game understands" with scenarios {
  with_tool(() => {
    source = `{"quests":{"done":["daily_7"],"seed":123456789012345678901234567890},`
      + `"inventory":{"items":{"ember_sword":0,"apple":2},"worn":"hat"},`
      + `"world":{"flags":["peak"],"x":1.50},"preferences":{"name":"Zoë"}}`
    expect run_command(save_command, input: source) == CommandResult {}
    expect output_of("{repair_command} --start-over")
      == `{"save":` + source + `,"lost":[],"notice":[]}` + "\n"
  })
}
