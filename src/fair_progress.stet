// Rules 2 and 8: a finished quest has its unlocks, and no progress is made up. A top-up changes no
// quest or flag, so these hold after it too.
part of loader

// A finished quest leaves nothing shut, however long the chain of flags that it sets off.
pub proof fn every_unlock_is_open(
  rules: Rules,
  history: [Remains],
  may_repair: Bool,
  choice: Choice,
  found: Generation,
  quest: Text,
  chain: [Text],
) {
  require has_newest_progress(rules, history, may_repair, choice, found)
  require found.quests.contents.done.has(quest)
  require chain.size > 0 and unlocks(rules.quests, quest, chain[0])
  require every i in 1..chain.size { unlocks(rules.flags, chain[i - 1], chain[i]) }
  claim found.world.contents.flags.has(chain[chain.size - 1])

  if chain.size > 1 {
    every_unlock_is_open(rules, history, may_repair, choice, found, quest, chain[..chain.size - 1])
  }
}

// Each finished quest is in an intact log or an intact inventory's receipts, and the same goes for
// each flag of the chosen world. `nothing_else_is_opened` says that the other flags are unlocks.
pub proof fn nothing_is_made_up(
  rules: Rules,
  history: [Remains],
  choice: Choice,
  found: Generation,
) {
  require has_newest_progress(rules, history, true, choice, found)
  claim every id in found.quests.contents.done {
    (history[choice.quests].quests is some(log) and log.contents.done.has(id))
      or (history[choice.quests].ledger is some(ledger) and ledger.contents.settled_quests.has(id))
  }

  claim world_at(history, choice.world, true) is some(chosen)
    and every id in chosen.contents.flags {
      (history[choice.world].world is some(world) and world.contents.flags.has(id))
        or (history[choice.world].ledger is some(ledger) and ledger.contents.settled_flags.has(id))
    }
}

// Say that `explained` has the chosen world's flags, whatever the finished quests unlock, and
// whatever its own flags unlock. A recovery sets no others, not even two that unlock each other.
pub proof fn nothing_else_is_opened(
  rules: Rules,
  history: [Remains],
  may_repair: Bool,
  choice: Choice,
  found: Generation,
  explained: Set<Text>,
) {
  require has_newest_progress(rules, history, may_repair, choice, found)
  require if world_at(history, choice.world, may_repair) is some(chosen) {
    every flag in chosen.contents.flags { explained.has(flag) }
  }

  require every id in found.quests.contents.done {
    every flag: Text {
      if unlocks(rules.quests, id, flag) { explained.has(flag) }
    }
  }

  require every id in explained {
    every flag: Text {
      if unlocks(rules.flags, id, flag) { explained.has(flag) }
    }
  }

  claim every flag in found.world.contents.flags { explained.has(flag) }

  // The rules on unlocks can be met with just those flags.
  spec enough = World { ..found.world.contents, flags: explained }
  prove if world_at(history, choice.world, may_repair) is some(chosen) {
    covers(rules, found.quests.contents, chosen.contents, enough)
  }
}

spec fn unlocks(events: Events, id: Text, flag: Text) -> Bool {
  events.get(id) is some(event) and event.unlocks.has(flag)
}
