import ./samples { game_rules, remains_of, save_of }

fn salvaged(history: [Remains]) -> Save? { (try salvage(game_rules(), history)).whole.save() }

test "a damaged inventory takes a quest that paid back with it, but not the preferences" {
  history = [
    remains_of(
      save_of(done: "rats", items: "gold iron_key", flags: "marsh", volume: 9),
      2,
      damaged: "i",
    ),
    remains_of(save_of(items: "apple"), 1),
  ]
  expect salvaged(history) == save_of(items: "apple", flags: "marsh", volume: 9)
}

test "sections come from three generations when that's the most recent combination" {
  history = [
    remains_of(save_of(done: "ferry", items: "apple pear", flags: "marsh peak"), 3, damaged: "iwp"),
    remains_of(save_of(items: "apple", flags: "marsh peak", volume: 2), 2, damaged: "qw"),
    remains_of(save_of(flags: "marsh"), 1, damaged: "qi"),
  ]
  expect salvaged(history) == save_of(done: "ferry", items: "apple", flags: "marsh", volume: 2)
}

test "when two combinations can't both be had, the newer quests win" {
  // The player finished one quest, lost it in a recovery, and then finished another.
  history = [
    remains_of(save_of(done: "daily_2", items: "pear"), 3, damaged: "q"),
    remains_of(save_of(done: "daily_1", items: "apple"), 2),
    remains_of(save_of(done: "daily_2", items: "pear"), 1),
  ]
  expect salvaged(history) == save_of(done: "daily_1", items: "apple")
}

test "with nothing that fits together, only starting over is left" {
  history = [
    remains_of(save_of(done: "rats", items: "gold", volume: 9), 2, damaged: "i"),
    remains_of(save_of(), 1, damaged: "q"),
  ]
  expect salvaged(history) is none
  expect salvaged([]) is none
  expect start_over(history).save() == save_of(volume: 9)
  expect start_over([]).save().preferences.is_empty()
}
