// What a list of losses has to say. Only claims use this. Each `history` is newest first.
part of losses

// The list has all that was lost, and nothing else.
pub spec fn is_full_account(outcome: Outcome, lost: [Loss]) -> Bool {
  (every loss in lost {
    describes(outcome.rebuilt, loss) and has_evidence(outcome, loss)
  })
    and lists_sections(outcome, lost)
    and lists_repairs(outcome, lost)
    and lists_quests(outcome.history, outcome.rebuilt, lost)
    and lists_flags(outcome.history, outcome.rebuilt, lost)
    and lists_items(outcome, lost)
}

// A player who looks at the save finds it as the loss says.
pub spec fn describes(whole: Generation, loss: Loss) -> Bool {
  match loss {
    :damaged(fallback) | :rolled_back(fallback) => {
      fallback.back_to == saved_at(whole, fallback.section)
    }
    :quest(quest) => not whole.quests.contents.done.has(quest.id)
    :flag(flag) => not whole.world.contents.flags.has(flag.id)
    :item(item) =>
      item.has == count_in(whole.ledger.contents.inventory, item.id) and item.has < item.had
    :restored(_) => true
  }
}

// No loss is made up.
spec fn has_evidence(outcome: Outcome, loss: Loss) -> Bool {
  newest = outcome.history[0]
  match loss {
    :damaged(fallback) => {
      is_unread(newest, fallback.section) or says_damaged(newest.losses, fallback.section)
    }
    :rolled_back(fallback) => {
      is_replaced(outcome, fallback.section) or says_rolled_back(newest.losses, fallback.section)
    }
    :quest(quest) => had_quest(outcome.history, quest.id)
    :flag(flag) => had_flag(outcome.history, flag.id)
    :item(item) =>
      had_items(outcome.history, item.id, item.had) and unpaid_count(outcome, item.id) < item.had
    :restored(repair) =>
      is_restored(outcome, repair.section) or is_unlisted_copy(outcome, repair.section)
  }
}

spec fn lists_sections(outcome: Outcome, lost: [Loss]) -> Bool {
  newest = outcome.history[0]
  every section: Section {
    if is_unread(newest, section) {
      says_damaged(lost, section)
    } else if is_replaced(outcome, section) {
      says_rolled_back(lost, section)
    } else if says_damaged(newest.losses, section) or says_rolled_back(newest.losses, section) {
      says_damaged(lost, section) or says_rolled_back(lost, section)
    }
  }
}

spec fn lists_repairs(outcome: Outcome, lost: [Loss]) -> Bool {
  every section: Progress {
    if is_restored(outcome, section) { says_restored(lost, section) }
  }
}

spec fn lists_quests(history: [Remains], rebuilt: Generation, lost: [Loss]) -> Bool {
  every id: Text {
    if had_quest(history, id) { rebuilt.quests.contents.done.has(id) or says_quest(lost, id) }
  }
}

spec fn lists_flags(history: [Remains], rebuilt: Generation, lost: [Loss]) -> Bool {
  every id: Text {
    if had_flag(history, id) { rebuilt.world.contents.flags.has(id) or says_flag(lost, id) }
  }
}

spec fn lists_items(outcome: Outcome, lost: [Loss]) -> Bool {
  every id: Text {
    every had: Int {
      if had_items(outcome.history, id, had)
          and unpaid_count(outcome, id) < had
          and count_in(outcome.rebuilt.ledger.contents.inventory, id) < had {
        any loss in lost { loss is :item(item) and item.id == id and item.had >= had }
      }
    }
  }
}

// The player had what the newest intact section on the matter shows. They also had what the newest
// generation's own list of losses names, since the game hasn't saved after that list was made.
spec fn had_quest(history: [Remains], id: Text) -> Bool {
  says_quest(history[0].losses, id) or shows_quest(history, id)
}

spec fn had_flag(history: [Remains], id: Text) -> Bool {
  says_flag(history[0].losses, id) or shows_flag(history, id)
}

spec fn had_items(history: [Remains], id: Text, had: Int) -> Bool {
  says_items(history[0].losses, id, had) or shows_items(history, id, had)
}

spec fn shows_quest(history: [Remains], id: Text) -> Bool {
  history.first_where(each => each.quests is not none or each.ledger is not none) is some(last)
    and match last.quests {
      some(quests) => quests.contents.done.has(id)
      none => last.ledger is some(ledger) and ledger.contents.settled_quests.has(id)
    }
}

spec fn shows_flag(history: [Remains], id: Text) -> Bool {
  history.first_where(each => each.world is not none or each.ledger is not none) is some(last)
    and match last.world {
      some(world) => world.contents.flags.has(id)
      none => last.ledger is some(ledger) and ledger.contents.settled_flags.has(id)
    }
}

spec fn shows_items(history: [Remains], id: Text, had: Int) -> Bool {
  history.first_where(each => each.ledger is not none)?.ledger is some(ledger)
    and count_in(ledger.contents.inventory, id) == had
}

spec fn says_damaged(lost: [Loss], section: Section) -> Bool {
  any loss in lost { loss is :damaged(fallback) and fallback.section == section }
}

spec fn says_rolled_back(lost: [Loss], section: Section) -> Bool {
  any loss in lost {
    loss is :rolled_back(fallback) and fallback.section == section
  }
}

spec fn says_restored(lost: [Loss], section: Progress) -> Bool {
  any loss in lost { loss is :restored(repair) and repair.section == section }
}

spec fn says_quest(lost: [Loss], id: Text) -> Bool {
  any loss in lost { loss is :quest(quest) and quest.id == id }
}

spec fn says_flag(lost: [Loss], id: Text) -> Bool {
  any loss in lost { loss is :flag(flag) and flag.id == id }
}

spec fn says_items(lost: [Loss], id: Text, had: Int) -> Bool {
  any loss in lost { loss is :item(item) and item.id == id and item.had == had }
}

spec fn is_unread(newest: Remains, section: Section) -> Bool {
  match section {
    :quests => newest.quests is none
    :inventory => newest.ledger is none
    :world => newest.world is none
    :preferences => newest.preferences is none
  }
}

// The newest copy is intact, but the rebuilt save has something else. Gained unlocks don't count,
// and nor does a payment or a top-up.
spec fn is_replaced(outcome: Outcome, section: Section) -> Bool {
  Outcome { rules, history, rebuilt, .. } = outcome
  newest = history[0]
  match section {
    :quests => newest.quests is some(was) and was.contents != rebuilt.quests.contents
    :inventory => {
      newest.ledger is some(was)
        and was.contents.inventory != rebuilt.ledger.contents.inventory
        and was.contents.inventory != outcome.before_top_up
        and not (chosen_ledger(outcome) is some(unpaid)
          and was.contents.inventory == unpaid.inventory)
    }
    :world => {
      newest.world is some(was)
        and not is_granted(rules, rebuilt.quests.contents, was.contents, rebuilt.world.contents)
    }
    :preferences => newest.preferences is some(was) and was.contents != rebuilt.preferences.contents
  }
}

// The section is a stand-in, was paid or was made from receipts alone. Or it's kept from a newest
// generation that lists it as restored.
spec fn is_restored(outcome: Outcome, section: Progress) -> Bool {
  Outcome { rules, history, rebuilt, .. } = outcome
  :salvaged(chosen) = outcome.origin else return false
  was_restored = history.first() is some(newest) and says_restored(newest.losses, section)
  match section {
    :quests => {
      history.get(chosen.quests)?.quests is none
        or is_from_receipts(history[chosen.quests], section)
        or (chosen.quests == 0 and was_restored)
    }
    :inventory => {
      (chosen_ledger(outcome) is some(unpaid)
          and payments.is_anything_owed(
            rules, rebuilt.quests.contents, unpaid, rebuilt.world.contents,
          ))
        or (chosen.ledger == 0 and was_restored)
    }
    :world => {
      history.get(chosen.world)?.world is none
        or is_from_receipts(history[chosen.world], section)
        or (chosen.world == 0 and was_restored)
    }
  }
}

// A log or a world with no time would pass for a blank one. But a repair made this one, since its
// generation says so, or since it has finished quests.
spec fn is_from_receipts(source: Remains, section: Progress) -> Bool {
  match section {
    :quests => source.quests is some(log)
      and log.saved_at is none
      and (says_restored(source.losses, section) or log.contents.done.size > 0)
    :inventory => false
    :world => source.world is some(world)
      and world.saved_at is none
      and says_restored(source.losses, section)
  }
}

// The chosen world has no time, and just the flags of one that was made from receipts alone. In
// format 5, a rebuild could copy such a world without listing it as restored.
spec fn is_unlisted_copy(outcome: Outcome, section: Progress) -> Bool {
  :salvaged(chosen) = outcome.origin else return false
  section is :world
    and outcome.history.get(chosen.world)?.world is some(world)
    and world.saved_at is none
    and world.contents.flags.size > 0
    and any other in outcome.history {
      is_from_receipts(other, :world)
        and other.world is some(original)
        and original.contents.flags == world.contents.flags
    }
}

// The inventory that was chosen, before any payment. Starting over chooses none.
spec fn chosen_ledger(outcome: Outcome) -> Ledger? {
  :salvaged(chosen) = outcome.origin else return none
  outcome.history.get(chosen.ledger)?.ledger?.contents
}

spec fn unpaid_count(outcome: Outcome, id: Text) -> Int {
  unpaid = chosen_ledger(outcome) else return 0
  count_in(unpaid.inventory, id)
}

spec fn saved_at(whole: Generation, section: Section) -> Moment? {
  match section {
    :quests => whole.quests.saved_at
    :inventory => whole.ledger.saved_at
    :world => whole.world.saved_at
    :preferences => whole.preferences.saved_at
  }
}
