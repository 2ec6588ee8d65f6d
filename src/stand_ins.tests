import ./samples { noon, remains_of, save_of, standing_at }

test "an intact section needs no stand-in" {
  history = [remains_of(save_of(done: "ferry", flags: "marsh"), 1)]
  may_repair = each(false, true)
  expect find_quests(history, 0, may_repair) is some(:intact(log)) and log == history[0].quests
  expect find_world(history, 0, may_repair) is some(:intact(world)) and world == history[0].world
}

test "a stand-in takes a repair, and its own generation's inventory" {
  (damaged, may_repair) = each(("qw", false), ("qiw", true))
  history = [remains_of(save_of(), 2, damaged), remains_of(save_of(), 1)]
  expect find_quests(history, 0, may_repair) is none
  expect find_world(history, 0, may_repair) is none
}

test "a stand-in has the receipts, and the rest of the newest older section that's intact" {
  history = [
    remains_of(standing_at("peak", save_of()), 5),
    remains_of(standing_at("cellar", save_of(done: "rats", flags: "vault")), 4, damaged: "qw"),
    remains_of(standing_at("road", save_of(done: "dragon", flags: "peak")), 3, damaged: "w"),
    remains_of(standing_at("mill", save_of(flags: "marsh")), 2),
    remains_of(standing_at("home", save_of()), 1),
  ]

  restored = standing_at("mill", save_of(done: "rats", flags: "vault"))
  expect find_quests(history, 1, true)?.section()
    == Dated { saved_at: noon + 3m, contents: restored.quests }
  expect find_world(history, 1, true)?.section()
    == Dated { saved_at: noon + 2m, contents: restored.world }
}

test "with no older section, a stand-in has no time and no other members" {
  restored = save_of(done: "rats", flags: "vault")
  history = [remains_of(standing_at("cellar", restored), 1, damaged: "qw")]
  expect find_quests(history, 0, true)?.section()
    == Dated { saved_at: none, contents: restored.quests }
  expect find_world(history, 0, true)?.section()
    == Dated { saved_at: none, contents: restored.world }
}
