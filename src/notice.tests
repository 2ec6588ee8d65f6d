import ./losses { Repair, Shortfall, Undone }
import ./samples { game_rules, noon }

expect lines(game_rules(), []).is_empty()

test "each kind of loss has a line, with an id where the rules have no title" {
  expect lines(game_rules(), [
    :damaged(Fallback { section: :inventory, back_to: noon }),
    :damaged(Fallback { section: :preferences, back_to: none }),
    :rolled_back(Fallback { section: :quests, back_to: noon }),
    :quest(Undone { id: "rats" }),
    :quest(Undone { id: "daily_7" }),
    :flag(Undone { id: "mill_chest" }),
    :item(Shortfall { id: "gold", had: 30, has: 5 }),
    :item(Shortfall { id: "apple", had: 1, has: 0 }),
    :restored(Repair { section: :quests }),
    :restored(Repair { section: :inventory }),
    :restored(Repair { section: :world }),
  ])
    == [
      "Your save was damaged, so we rebuilt it from what we could recover.",
      "We couldn't read your latest inventory, so we went back to 8 Jan 2027, 12:00 UTC.",
      "We couldn't read your latest preferences, so we had to start afresh.",
      "To keep your quest log in step with the rest, we went back to 8 Jan 2027, 12:00 UTC.",
      "Quest to finish again: Rats in the Cellar",
      "Quest to finish again: daily_7",
      "Reset in the world: The chest in the mill",
      "Gold: you had 30, and now have 5",
      "apple: you had 1, and now have 0",
      "We restored your finished quests.",
      "We brought your inventory up to date with your progress.",
      "We restored what you had opened and unlocked.",
    ]
}

test "a section with no time starts afresh, unless it's a log or a world and was restored" {
  (section, restored, ending) = each(
    (Section.quests, Progress.quests, "had to rebuild it without its details."),
    (Section.world, Progress.world, "had to rebuild it without its details."),
    (Section.inventory, Progress.inventory, "had to start afresh."),
    (Section.quests, Progress.inventory, "had to start afresh."),
    (Section.quests, Progress.world, "had to start afresh."),
  )
  fallback = Fallback { section, back_to: none }
  entry = each(Loss.damaged(fallback), Loss.rolled_back(fallback))
  expect lines(game_rules(), [entry, :restored(Repair { section: restored })])[1].ends_with(ending)
}
