// Loads the newest save, and rebuilds it first if it's damaged.
//
// `load` claims that a rebuilt save meets `is_recovery`. The parts prove, from the player's side,
// that any such save keeps these rules of NOTES.md:
//
//     fair_rewards   1       Each reward is paid just once.
//     fair_progress  2, 8    Unlocks are kept, and no progress is made up.
//     fair_repairs   9       While the newest inventory is intact, a repair loses nothing.
//     fair_top_ups   10, 11  A top-up only raises counts to their minimums.
//
// What they promise is worded without the consistency check, so they'd fail if that let something
// unfair pass. A rule about items has two proofs. The one before the top-up covers every item, and
// the one after it covers the items that a top-up can't give. In all of them, `found` is the save
// before its top-up, and `rebuilt` is the one that `load` returns.
part fair_rewards, fair_progress, fair_repairs, fair_top_ups

import ./consistency { is_consistent }
import ./generation { Generation, Number, Remains, is_damaged, is_read_as }
import ./losses { Origin, Outcome }
import ./payments { amount_of, amount_owed, is_paid }
import ./rebuild {
  Choice, has_newest_preferences, has_newest_progress, has_no_progress, is_recoverable,
}
import ./rules { Events, Rules, has_fair_minimums, is_itemless, is_unique_reward }
import ./save { EventKind, Inventory, Ledger, Quests, World, count_in }
import ./stand_ins { quests_at, world_at }
import ./store { Store }
import ./top_ups { is_topped_up }
import ./unlocks { covers, is_granted }

pub type LoadError = no_save | unrecoverable

spec fn was_read(number: Number, remains: Remains) -> Bool {
  any Store.read(_, asked) returned found { asked == number and identical(found, remains) }
}

// The folder's newest generation had no damage, and this is it.
spec fn is_newest_as_read(loaded: Generation) -> Bool {
  any store.open(_) returned some(saves) {
    any Store.read(_, number) returned newest {
      saves.numbers.first() == number and is_read_as(newest, loaded)
    }
  }
}

// `history` is what was read from every generation in the folder, and the newest is damaged.
spec fn is_damaged_history(history: [Remains]) -> Bool {
  (history.first() is some(newest) and is_damaged(newest))
    and any store.open(_) returned some(saves) {
      history.size == saves.numbers.size
        and every i in 0..history.size { was_read(saves.numbers[i], history[i]) }
    }
}

// `found` is the save as it was before the top-up.
spec fn is_recovery(
  rules: Rules,
  history: [Remains],
  may_repair: Bool,
  may_start_over: Bool,
  found: Generation,
  rebuilt: Generation,
) -> Bool {
  rebuild.keeps_rules(rules, rebuilt)
    and has_newest_preferences(history, rebuilt)
    and is_topped_up(rules, found, rebuilt)
    and (every item: Text {
      if is_unique_reward(rules, item) {
        count_in(rebuilt.ledger.contents.inventory, item)
          == count_in(found.ledger.contents.inventory, item)
      }
    })
    and if is_recoverable(rules, history, may_repair) {
      any choice: Choice {
        has_newest_progress(rules, history, may_repair, choice, found)
          and lists_its_losses(rules, history, :salvaged(choice), found, rebuilt)
      }
    } else {
      may_start_over
        and has_no_progress(found)
        and lists_its_losses(rules, history, :started_over, found, rebuilt)
    }
}

spec fn lists_its_losses(
  rules: Rules,
  history: [Remains],
  origin: Origin,
  found: Generation,
  rebuilt: Generation,
) -> Bool {
  before_top_up = found.ledger.contents.inventory
  losses.is_full_account(Outcome { rules, history, origin, before_top_up, rebuilt }, rebuilt.losses)
}

pub fn load(folder: Path, rules: Rules, may_repair: Bool, may_start_over: Bool) -> Generation {
  proved require has_fair_minimums(rules)

  // The game gets its newest save as it was. Or, if that's damaged, it gets the best that can be
  // made of all the generations, which has been saved.
  claim if succeeds {
    (is_newest_as_read(result) and Store.sync called and Store.write never called)
      or any read_history(_, _) returned history {
        is_damaged_history(history)
          and (any found: Generation {
            is_recovery(rules, history, may_repair, may_start_over, found, result)
          })
          and any Store.write(_, _, written) returned _ { identical(written, result) }
      }
  }

  // Once the newest generation has been read with no damage, nothing stops it from loading.
  claim if fails {
    every store.open(_) returned found {
      every Store.read(_, number) returned remains {
        if found is some(saves) and saves.numbers.first() == number { is_damaged(remains) }
      }
    }
  }

  // It only gives up when there's nothing to be had.
  claim if fails LoadError.no_save {
    any store.open(_) returned found {
      found is none or (found is some(saves) and saves.numbers.size == 0)
    }
  }

  claim if fails LoadError.unrecoverable {
    not may_start_over and Store.write never called and any read_history(_, _) returned history {
      is_damaged_history(history) and not is_recoverable(rules, history, may_repair)
    }
  }

  // Those claims are about this folder, and no other.
  claim before store.open(opened) { opened == folder and store.open never called }

  saves = store.open(folder) else fail LoadError.no_save
  newest = saves.read(saves.numbers.first() else fail LoadError.no_save)

  // An undamaged save isn't judged again, so that new rules can't take progress away.
  if newest.whole() is some(whole) {
    saves.sync() catch e { Log.line("salvage: the folder wasn't synced: {e}") }
    return whole
  }

  history = read_history(saves, newest)
  var (origin, rebuilt) = match take rebuild.salvage(rules, history, may_repair) {
    some(recovery) => (Origin.salvaged(recovery.choice), recovery.whole)
    none if may_start_over => (Origin.started_over, rebuild.start_over(history))
    none => fail LoadError.unrecoverable
  }

  // The top-up comes last, so that it can't sway the choice or cover a payment.
  spec found = rebuilt
  before_top_up = rebuilt.ledger.contents.inventory
  top_ups.apply(rules, edit rebuilt)
  rebuilt.losses = losses.of(Outcome { rules, history, origin, before_top_up, rebuilt })
  prove if origin is :salvaged(choice) {
    has_newest_progress(rules, history, may_repair, choice, found)
  }

  prove is_topped_up(rules, found, rebuilt)
  prove lists_its_losses(rules, history, origin, found, rebuilt)
  prove is_recovery(rules, history, may_repair, may_start_over, found, rebuilt)
  saves.add(rebuilt)
  rebuilt
}

fn read_history(saves: Store, take newest: Remains) -> List<Remains> {
  require saves.numbers.size > 0
  claim if succeeds {
    result.size == saves.numbers.size
      and identical(result[0], old newest)
      and every i in 1..result.size { was_read(saves.numbers[i], result[i]) }
  }

  var history: List<Remains> = [newest]
  for at in 1..saves.numbers.size { history.push(saves.read(saves.numbers[at])) }
  history
}
