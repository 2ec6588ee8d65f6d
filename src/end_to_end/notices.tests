// Where the player is told what was lost, and for how long.
import json
import server/scenarios { run_command }
import ../losses { Undone }
import ../samples { save_of }
import ./commands {
  load_command, loaded_losses, loaded_save, loaded_with_no_notice, play, with_tool,
}
import ./slots { damage }

test "the player's notice is in the output, and on standard error" with scenarios {
  with_tool(() => {
    play(save_of())
    expect run_command(load_command) == loaded_with_no_notice(save_of())

    play(save_of(done: "rats", items: "gold"))
    damage(2, [:quests])
    result = run_command(load_command)
    expect result.stderr.contains("Quest to finish again: Rats in the Cellar\n")
    expect json.parse(result.stdout).at("notice").decode<List<Text>>().join("\n") + "\n"
      == result.stderr
  })
}

test "losses are repeated at each load, until the game saves again" with scenarios {
  with_tool(() => {
    play(save_of())
    play(save_of(done: "rats", items: "gold"))
    damage(2, [:inventory])

    first = loaded_losses()
    expect first.has(:quest(Undone { id: "rats" }))
    expect loaded_losses() == first

    play(save_of(items: "apple"))
    expect loaded_losses().is_empty()
  })
}

test "a rebuilt save still says what it lost when its last blocks are damaged" with scenarios {
  with_tool(() => {
    play(save_of())
    play(save_of(done: "rats", items: "gold"))
    damage(2, [:inventory])
    first = loaded_losses()
    expect first.has(:quest(Undone { id: "rats" }))

    damage(3, each([:losses], [:preferences, :losses]))
    again = loaded_losses()
    expect first.filter(loss => not again.has(loss)) == []
  })
}

test "a quest that one rebuild kept is reported when the next one loses it" with scenarios {
  with_tool(() => {
    play(save_of())
    play(save_of(done: "ferry", flags: "marsh"))

    // The quest pays nothing, so it survives with an inventory from before it was done.
    damage(2, [:inventory])
    expect loaded_save() == save_of(done: "ferry", flags: "marsh")

    damage(2, [:quests, :world])
    damage(3, [:quests, :world])
    expect loaded_save() == save_of()
    expect loaded_losses().has(:quest(Undone { id: "ferry" }))
    expect loaded_losses().has(:flag(Undone { id: "marsh" }))
  })
}
