// Which minimums the rules may give, and the top-ups that follow.
import json
import server/scenarios { run_command, write_file }
import ../losses { Section }
import ../samples { after_json, rules_json, save_of }
import ./commands {
  check_only_lost, check_only_restored, load_command, loaded_items, loaded_save,
  loaded_with_no_notice, play, play_example, repair_command, save_command, unrecovered, with_tool,
}
import ./slots { Block, damage, path_of, slot_files }
import ./studio { set_minimums }

test "both commands refuse rules with a wrong minimum, and name the item" with scenarios {
  with_tool(() => {
    item = each("torch", "pine torch", "torch.lit", "факел")
    for wrong in ["0", "-1", "1.5", "1.0", "1e1", `"1"`, "null", "9223372036854775808"] {
      set_minimums(`{"arrow":20,"` + item + `":` + wrong + "}")
      for command in [save_command, load_command] {
        result = run_command(command, input: json.encode(save_of()))
        expect result.exit_code == 2 and result.stdout == "" and result.stderr.contains(item)
      }
    }
  })
}

test "both commands refuse a minimum for a unique reward, and name the item" with scenarios {
  with_tool(() => {
    play_example()
    if each(false, true) { play(save_of(done: "ferry rats", flags: "marsh vault")) }
    damage(slot_files().size, [:preferences])
    before = slot_files()

    set_minimums(each(`{"arrow":20,"iron_key":3}`, `{"iron_key":1}`))
    command = each(save_command, load_command, "{repair_command} --start-over")
    result = run_command(command, input: after_json)
    expect result.exit_code == 2 and result.stdout == "" and result.stderr.contains("iron_key")
    expect slot_files() == before
  })
}

test "a flag's reward may have a minimum if it's common, as may what's only taken" with scenarios {
  with_tool(() => {
    write_file(path_of(1), "")
    updated = rules_json
      .replace(`"gives": ["gold"]`, `"gives": ["gold","gem"]`)
      .replace(`"flags": {`, `"flags": {"beacon":{"takes":["torch"]},`)

    set_minimums(`{"torch":2,"gem":1}`, updated)
    result = run_command("{load_command} --start-over")
    expect result.exit_code == 2 and result.stdout == "" and result.stderr.contains("gem")

    common = updated.replace(`"common_items": ["gold"]`, `"common_items": ["gold","gem"]`)
    set_minimums(`{"torch":2,"gem":1}`, common)
    expect loaded_items("{load_command} --start-over") == `{"torch":2,"gem":1}`
    check_only_lost(Section.all)
  })
}

test "counts below their minimums are saved, and load as they are if undamaged" with scenarios {
  with_tool(() => {
    set_minimums(`{"arrow":20,"torch":1}`)
    play(save_of(items: "arrow"))
    expect run_command(each(load_command, repair_command) + each("", " --start-over"))
      == loaded_with_no_notice(save_of(items: "arrow"))
  })
}

test "starting over gives the minimums, which are saved and not announced" with scenarios {
  with_tool(() => {
    write_file(path_of(1), "")
    set_minimums(`{"torch":1,"arrow":20}`)
    first = run_command("{load_command} --start-over")

    set_minimums(`{"torch":3,"arrow":50}`)
    expect run_command(load_command) == first
    expect loaded_items() == `{"torch":1,"arrow":20}`
    check_only_lost(Section.all)
    expect first.stderr.lines().size == 5
  })
}

test "a top-up can't cover a payment, and a loss gives the final count" with scenarios {
  with_tool(() => {
    set_minimums(`{"arrow":20,"torch":1}`)
    early = save_of(done: "ferry", items: "arrow ".repeat(5) + "gold ".repeat(12), flags: "marsh")
    play(early)
    expect run_command(repair_command) == loaded_with_no_notice(early)

    items = "arrow ".repeat(900) + "gold ".repeat(42) + "iron_key"
    play(save_of(done: "ferry rats", items: items, flags: "marsh"))
    write_file(path_of(3), "")

    // An update has the ferry light a beacon, which takes a torch.
    with_beacon = rules_json
      .replace(`["marsh"]`, `["marsh","beacon"]`)
      .replace(`"flags": {`, `"flags": {"beacon":{"takes":["torch"],"pays":{"torch":-1}},`)
    set_minimums(`{"arrow":20,"torch":1}`, with_beacon)
    expect run_command(repair_command) == unrecovered()

    // Another has the rats unlock a flag that it doesn't list.
    with_sewer = rules_json.replace(`"rats": {`, `"rats": {"unlocks":["sewer"],`)
    set_minimums(`{"arrow":777,"torch":1}`, with_sewer)
    expect run_command(load_command).stderr.contains("arrow: you had 900, and now have 777\n")
    expect loaded_items() == `{"arrow":777,"gold":12,"torch":1}`
  })
}

test "a top-up follows the payment, and isn't added again by a second rebuild" with scenarios {
  with_tool(() => {
    set_minimums(`{"gold":50}`)
    play_example()
    damage(2, [:inventory])
    expect loaded_items(repair_command) == `{"gold":50,"iron_key":1}`
    check_only_restored(:inventory)

    damage(3, each([:quests], [:inventory], Block.all))
    expect loaded_items(repair_command) == `{"gold":50,"iron_key":1}`
  })
}

test "the game can save what a top-up gave it" with scenarios {
  with_tool(() => {
    set_minimums(`{"torch":1}`)
    play_example()
    damage(2, [:inventory])
    expect loaded_items() == `{"gold":12,"torch":1}`
    play(loaded_save())
  })
}
