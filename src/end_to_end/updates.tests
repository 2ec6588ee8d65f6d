// Recoveries in which the world lacks an unlock, mostly because an update has added it.
import server/scenarios { run_command, write_file }
import ../losses { Section }
import ../samples { after_json, save_of, standing_at }
import ../save
import ./commands {
  check_only_lost, load_command, loaded_save, loaded_with_no_notice, play, save_command, stopped,
  unrecovered, with_tool,
}
import ./slots { damage, path_of, slot_files }
import ./studio { update_rules }

test "an update that adds an unlock costs no progress in a recovery" with scenarios {
  with_tool(() => {
    play(save_of(done: "ferry", flags: "marsh"))
    play(save_of(done: "ferry rats", items: "gold iron_key", flags: "marsh", volume: 9))
    damage(2, [:preferences])
    update_rules(`{"island":{}}`)

    expect loaded_save()
      == save_of(done: "ferry rats", items: "gold iron_key", flags: "marsh island")
    check_only_lost([:preferences])
  })
}

test "an unlock that may move items isn't given without its receipt" with scenarios {
  with_tool(() => {
    play(save_of(done: "ferry", flags: "marsh"))
    damage(1, [:preferences])
    update_rules(
      each(
        "\{}",
        `{"island":{"gives":["gold"]}}`,
        `{"island":{"takes":["gold"]}}`,
        `{"island":{"unlocks":["mill_chest"]}}`,
      )
    )
    expect run_command(load_command).exit_code == 5
  })
}

test "the example's save comes through an update and four ruined saves" with scenarios {
  with_tool(() => {
    looping = `{"island":{"unlocks":["lighthouse"]},"lighthouse":{"unlocks":["island"]}}`
    after = save.parse(after_json)
    play(after)
    update_rules(looping)
    expect run_command(load_command) == loaded_with_no_notice(after)

    for number in 2..=5 { write_file(path_of(number), "") }
    for needs_receipt in [`{"island":{"gives":["gold"]}}`, "\{}"] {
      update_rules(needs_receipt)
      expect run_command(load_command) == unrecovered()
    }

    update_rules(looping)
    var unlocked = copy after
    unlocked.world.flags.extend(["island", "lighthouse"])
    expect loaded_save() == unlocked
    check_only_lost(Section.all)
    expect loaded_save() == unlocked and slot_files().size == 6

    expect run_command(save_command, input: after_json) == stopped(
      1,
      "that save breaks the rules: quest ferry has happened, but the world lacks its unlock island",
    )
    play(unlocked)
    expect slot_files().size == 5
  })
}

test "an unlock that has paid is set again, and isn't listed as lost" with scenarios {
  with_tool(() => {
    update_rules(each("\{}", `{"island":{"gives":["gold"]}}`))
    paid = save_of(done: "ferry", items: "gold", flags: "marsh island")
    play(save_of())
    play(paid)
    damage(2, [:world])

    expect loaded_save() == paid
    check_only_lost([:world])
  })
}

test "a quest outlasts the world that had its unlock" with scenarios {
  with_tool(() => {
    slain = save_of(done: "dragon", items: "gold ember_sword", flags: "peak")
    play(standing_at("mill", save_of()))
    play(standing_at("lair", slain))
    damage(2, [:world])

    expect loaded_save() == standing_at("mill", slain)
    check_only_lost([:world])
  })
}
