// Loads the newest save, and rebuilds it first if it's damaged.
import ./generation { Generation }
import ./losses
import ./rebuild
import ./rules { Rules }
import ./store

pub type LoadError = no_save | unrecoverable

pub fn load(folder: Path, rules: Rules, may_start_over: Bool) -> Generation {
  // The game gets either a generation that was read whole, or a rebuilt one that keeps the rules.
  claim if succeeds {
    rebuild.keeps_rules(rules, result)
      or any generation.Remains.whole(_) returned some(whole) { identical(result, whole) }
  }

  saves = store.open(folder) else fail LoadError.no_save
  newest = saves.read(saves.numbers.first() else fail LoadError.no_save)

  // An undamaged save isn't judged again, so that new rules can't take progress away.
  if newest.whole() is some(whole) {
    saves.sync()
    return whole
  }

  history = [newest] + saves.numbers[1..].map(number => saves.read(number))
  var rebuilt = rebuild.salvage(rules, history) else {
    if not may_start_over { fail LoadError.unrecoverable }
    rebuild.start_over(history)
  }

  rebuilt.losses = losses.of(history, rebuilt)
  saves.add(rebuilt)
  rebuilt
}
