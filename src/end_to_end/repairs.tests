// What `load --repair` restores, and what it tells the player.
import json
import server/scenarios { run_command, write_file }
import ../losses { Repair }
import ../samples { after_json, before_json, save_of }
import ../save { Save }
import ./commands {
  check_only_restored, load_command, loaded_losses, loaded_notice, loaded_save,
  loaded_with_no_notice, play, play_example, repair_command, unrecovered, with_tool,
}
import ./slots { Block, damage, path_of }
import ./studio { update_rules }

// An update in which the island pays 5 gold, and unlocks a bridge with this toll.
fn charge_toll(gold: Int) {
  update_rules(
    `{"island":{"gives":["gold"],"pays":{"gold":5},"unlocks":["bridge"]},`
      + `"bridge":{"takes":["gold"],"pays":{"gold":@}}}`.replace("@", "{-gold}")
  )
}

test "a repair gets the finished quests back from the receipts" with scenarios {
  with_tool(() => {
    play_example()
    damage(2, [:quests])

    var expected = save.parse(after_json)
    expected.quests.rest = save.parse(before_json).quests.rest
    expect loaded_save(repair_command) == expected
    check_only_restored(:quests)
  })
}

test "a repair pays an older inventory, once" with scenarios {
  with_tool(() => {
    play_example()
    damage(2, [:inventory])
    expect loaded_save(repair_command) == save.parse(after_json)
    check_only_restored(:inventory)

    // The rebuilt save is damaged in turn, and its inventory is either kept or paid afresh.
    (wiped, command) = each<(List<Block>, Str)>(
      ([:quests, :world, :preferences], load_command),
      ([:quests, :world, :preferences], repair_command),
      ([:inventory], repair_command),
      (Block.all, repair_command),
    )
    damage(3, wiped)
    expect loaded_save(command).inventory == save.parse(after_json).inventory
    expect loaded_losses().count(loss => loss == :restored(Repair { section: :inventory })) == 1
  })
}

test "a repair offers a quest again if the rules don't say what it pays" with scenarios {
  with_tool(() => {
    play(save_of(items: "apple"))
    play(save_of(done: "dragon", items: "gold ember_sword", flags: "peak"))
    damage(2, [:inventory])
    expect loaded_save(repair_command) == save_of(items: "apple", flags: "peak")
    expect not loaded_losses().any(loss => loss is :restored(_))
  })
}

test "a repair gets the only save's flags back, so there's no need to start over" with scenarios {
  with_tool(() => {
    play(save.parse(after_json))
    damage(1, [:world])
    expect run_command(load_command).exit_code == 5

    expected = Save { ..save.parse(after_json), world: save_of(flags: "marsh").world }
    expect loaded_save(repair_command + each("", " --start-over")) == expected
    expect json.parse(run_command(load_command).stdout).at("lost").json()
      == `[{"kind":"damaged","section":"world"},{"kind":"restored","section":"world"}]`
  })
}

test "a log or a world that was made from receipts alone isn't said to start afresh"
    with scenarios {
  with_tool(() => {
    (section, noun, news) = each(
      (Block.quests, "quest log", "We restored your finished quests."),
      (Block.world, "world", "We restored what you had opened and unlocked."),
    )
    expected: List<Text> = [
      "We couldn't read your latest {noun}, so we had to rebuild it without its details.",
      "{news}",
    ]

    play(save.parse(after_json))
    damage(1, [section])
    expect loaded_notice(repair_command)[1..] == expected
    repaired = loaded_save()

    // The second of these rebuilds takes the section from the first.
    command = each(load_command, repair_command)
    for number in [3, 5] {
      play(save.parse(after_json))
      write_file(path_of(number), "")
      expect loaded_notice(command).join("\n").contains(expected.join("\n"))
      expect loaded_losses().count(loss => loss is :restored(_)) == 1
      expect loaded_save() == repaired
    }
  })
}

test "nor is such a log when it's rolled back to" with scenarios {
  with_tool(() => {
    play(save.parse(after_json))
    damage(1, [:quests])
    _ = loaded_save(repair_command)
    play(save_of(done: "ferry rats dragon", flags: "marsh peak"))
    damage(3, [:inventory])

    expect loaded_notice(each(load_command, repair_command))[1..3] == [
      "To keep your quest log in step with the rest, we had to rebuild it without its details.",
      "We restored your finished quests.",
    ]
  })
}

test "a repair needs an intact inventory" with scenarios {
  with_tool(() => {
    play(save_of(done: "rats", items: "gold iron_key", volume: 9))
    damage(1, [:inventory])
    expect run_command(repair_command).exit_code == 5
    expect loaded_save("{repair_command} --start-over") == save_of(volume: 9)
  })
}

test "the example's save is paid for an update's unlocks, if it can afford them" with scenarios {
  with_tool(() => {
    news = "We brought your inventory up to date with your progress.\n"
    paying = `{"island":{"gives":["gold"],"pays":{"gold":5}}}`

    var expected = save.parse(after_json)
    play(expected)
    update_rules(paying)
    expect run_command(repair_command) == loaded_with_no_notice(expected)

    write_file(path_of(2), "")
    expect run_command(load_command) == unrecovered()
    update_rules(`{"island":{"gives":["gold"]}}`)
    expect run_command(repair_command) == unrecovered()

    update_rules(paying)
    expect run_command(repair_command).stderr.contains(news)
    expected.world.flags.add("island")
    expected.inventory.items["gold"] = 47
    expect loaded_save() == expected

    write_file(path_of(4), "")
    charge_toll(48)
    expect run_command(repair_command) == unrecovered()

    charge_toll(47)
    expect run_command(repair_command).stderr.contains(news)
    expected.world.flags.add("bridge")
    expected.inventory = save_of(items: "iron_key").inventory
    expect loaded_save() == expected
    expect not loaded_losses().any(loss => loss is :item(_))
  })
}

test "a repair can make nothing of an empty file" with scenarios {
  with_tool(() => {
    write_file("slot/000007.save", "")
    expect run_command(repair_command) == unrecovered()
  })
}
