// Rules 10 and 11: a top-up only raises counts to their minimums, and changes no progress.
part of loader

// A count only changes by going up, and then ends no higher than its minimum.
pub proof fn counts_only_rise_to_their_minimums(
  rules: Rules,
  found: Generation,
  rebuilt: Generation,
  item: Text,
) {
  require is_topped_up(rules, found, rebuilt)

  spec had = count_in(found.ledger.contents.inventory, item)
  spec has = count_in(rebuilt.ledger.contents.inventory, item)

  claim has == had or (rules.at_least.get(item) is some(minimum) and had < has <= minimum)
}

// From the same files, rules that differ only in their minimums recover the same quests and flags.
pub proof fn minimums_change_no_progress(
  rules: Rules,
  other: Rules,
  history: [Remains],
  may_repair: Bool,
  may_start_over: Bool,
  found: Generation,
  rebuilt: Generation,
  other_found: Generation,
  other_rebuilt: Generation,
) {
  require history.size > 0 and identical(other, Rules { ..rules, at_least: other.at_least })
  claim is_recoverable(rules, history, may_repair) == is_recoverable(other, history, may_repair)
  claim if is_recovery(rules, history, may_repair, may_start_over, found, rebuilt)
      and is_recovery(other, history, may_repair, may_start_over, other_found, other_rebuilt) {
    rebuilt.quests.contents.done == other_rebuilt.quests.contents.done
      and rebuilt.world.contents.flags == other_rebuilt.world.contents.flags
  }

  prove every choice: Choice {
    every other_choice: Choice {
      if has_newest_progress(rules, history, may_repair, choice, found)
          and has_newest_progress(other, history, may_repair, other_choice, other_found) {
        found.quests.contents.done == other_found.quests.contents.done
          and found.world.contents.flags == other_found.world.contents.flags
      }
    }
  } by {
    rebuild.ignores_minimums(other, rules, history, may_repair, other_choice, other_found)

    // Both are then the newest choice under the same rules, and there's only one of those.
    prove choice == other_choice
    prove identical(found.quests, other_found.quests)
    prove every flag: Text {
      found.world.contents.flags.has(flag) == other_found.world.contents.flags.has(flag)
    }
  }
}

// The rules list it as a unique reward. Or it has no minimum, which covers the reward of a quest
// that they leave out.
spec fn is_never_topped_up(rules: Rules, item: Text) -> Bool {
  is_unique_reward(rules, item) or not rules.at_least.has(item)
}
