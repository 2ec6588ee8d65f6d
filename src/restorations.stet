// Decides which of a rebuilt save's sections are listed as restored.
part of losses

fn restoration(outcome: Outcome, section: Progress) -> Loss? {
  claim if is_restored(outcome, section) { result is not none }
  claim if result is some(loss) {
    loss == Loss.restored(Repair { section })
      and (is_restored(outcome, section) or is_unlisted_copy(outcome, section))
  }

  :salvaged(choice) = outcome.origin else return none
  at = match section {
    :quests => choice.quests
    :inventory => choice.ledger
    :world => choice.world
  }

  source = outcome.history.get(at) else panic("the chosen sections are in the history")
  is_repaired = needed_stand_in(source, section)
    or needed_payment(outcome, source, section)
    or was_made_from_receipts(source, section)

  // The player may not have seen the newest generation's own notice yet.
  is_passed_on = at == 0 and lists_as_restored(source, section)
  is_old_copy = section is :world and copies_restored_world(source, outcome.history[at + 1..])

  if is_repaired or is_passed_on or is_old_copy { :restored(Repair { section }) } else { none }
}

fn lists_as_restored(source: Remains, section: Progress) -> Bool {
  source.losses.has(:restored(Repair { section }))
}

fn needed_stand_in(source: Remains, section: Progress) -> Bool {
  match section {
    :quests => source.quests is none
    :inventory => false
    :world => source.world is none
  }
}

fn needed_payment(outcome: Outcome, source: Remains, section: Progress) -> Bool {
  Outcome { rules, rebuilt, .. } = outcome
  section is :inventory
    and source.ledger is some(ledger)
    and payments.is_due(rules, rebuilt.quests.contents, ledger.contents, rebuilt.world.contents)
}

// An intact log or world with no time was made from receipts alone by an earlier repair, or else
// by starting over. A blank log never gains a quest.
fn was_made_from_receipts(source: Remains, section: Progress) -> Bool {
  match section {
    :quests => source.quests is some(log)
      and log.saved_at is none
      and (lists_as_restored(source, section) or not log.contents.done.is_empty())
    :inventory => false
    :world => undated_world(source) is not none and lists_as_restored(source, section)
  }
}

// In format 5 (see README.md), a rebuild could copy a world that was made from receipts without
// listing it as restored. Its flags alone don't show that, since a blank world can gain unlocks. So
// this looks for the original.
fn copies_restored_world(source: Remains, older: [Remains]) -> Bool {
  world = undated_world(source) else return false
  if world.flags.is_empty() { return false }

  for remains in older {
    other = undated_world(remains) else continue
    if other.flags != world.flags { return false }
    if lists_as_restored(remains, :world) { return true }
  }

  false
}

fn undated_world(remains: Remains) -> read World? {
  world = try remains.world
  if world.saved_at is none { world.contents } else { none }
}
