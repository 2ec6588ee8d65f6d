// Plays the example game through the real main, with damage between sessions, beside a plain model.
// The model knows nothing of rules or receipts. It counts the player's coins, keys and swords.
import json
import server/scenarios { run_command }
import ../samples { save_of }
import ../save { Save }
import ./commands { load_command, play, with_tool }
import ./slots { Block, SectionBlock, damage }

data Log { rats: Bool = false, ferry: Bool = false, dragon: Bool = false }
data Bag { gold: Int = 0, candles: Int = 0, keys: Int = 0, swords: Int = 0 }
data Land { marsh: Bool = false, peak: Bool = false, chest: Bool = false, vault: Bool = false }
data Game { log: Log = Log {}, bag: Bag = Bag {}, land: Land = Land {}, volume: Int? = 0 }

type Move = rats | ferry | dragon | chest | vault | buy_candle | turn_up

fn Game.play(edit self, move: Move) {
  match move {
    :rats => if not @log.rats {
      (@log.rats, @bag.gold, @bag.keys) = (true, @bag.gold + 1, @bag.keys + 1)
    }
    :ferry => (@log.ferry, @land.marsh) = (true, true)
    :dragon => if not @log.dragon {
      (@log.dragon, @land.peak) = (true, true)
      (@bag.gold, @bag.swords) = (@bag.gold + 2, @bag.swords + 1)
    }
    :chest => if not @land.chest { (@land.chest, @bag.gold) = (true, @bag.gold + 4) }
    :vault => if @bag.keys > 0 { (@land.vault, @bag.keys) = (true, @bag.keys - 1) }
    :buy_candle => if @bag.gold > 0 {
      (@bag.gold, @bag.candles) = (@bag.gold - 1, @bag.candles + 1)
    }
    :turn_up => @volume = (@volume else 0) + 1
  }
}

fn count(happened: Bool) -> Int {
  if happened { 1 } else { 0 }
}

// The player has all that they've earned, and nothing more.
fn is_fair(log: Log, bag: Bag, land: Land) -> Bool {
  bag.gold + bag.candles == count(log.rats) + 2 * count(log.dragon) + 4 * count(land.chest)
    and bag.keys + count(land.vault) == count(log.rats)
    and bag.swords == count(log.dragon)
    and (land.marsh or not log.ferry)
    and (land.peak or not log.dragon)
}

fn word(name: Str, happened: Bool) -> Text { "{name} ".repeat(count(happened)) }

fn Game.to_save(self) -> Save {
  var saved = save_of(
    done: word("rats", @log.rats) + word("ferry", @log.ferry) + word("dragon", @log.dragon),
    items: "gold ".repeat(@bag.gold)
      + "candle ".repeat(@bag.candles)
      + "iron_key ".repeat(@bag.keys)
      + "ember_sword ".repeat(@bag.swords),
    flags: word("marsh", @land.marsh)
      + word("peak", @land.peak)
      + word("mill_chest", @land.chest)
      + word("vault", @land.vault),
    volume: @volume else 0,
  )
  if @volume is none { saved.preferences.clear() }
  saved
}

data Slot { number: Int, game: Game, damaged: List<Block> = [] }

fn Land.opened_by(self, log: Log) -> Land {
  Land { ..self, marsh: @marsh or log.ferry, peak: @peak or log.dragon }
}

// `slots` is newest first, so the first fair combination is the most recent.
fn model_load(slots: [Slot]) -> Game? {
  volume = slots.first_where(slot => not slot.damaged.has(:preferences))?.game.volume
  for a in slots.filter(slot => not slot.damaged.has(:quests)) {
    for b in slots.filter(slot => not slot.damaged.has(:inventory)) {
      for c in slots.filter(slot => not slot.damaged.has(:world)) {
        land = c.game.land.opened_by(a.game.log)
        if is_fair(a.game.log, b.game.bag, land) {
          return Game { log: a.game.log, bag: b.game.bag, land, volume }
        }
      }
    }
  }

  none
}

fn add_slot(edit slots: List<Slot>, game: Game) {
  slots.insert(0, Slot { number: (slots.first()?.number else 0) + 1, game })
}

// The player saves after each move. Then some recent sections are damaged, and the game restarts.
data Session { moves: Moves, damage: Damage }
type Moves = List<Move> where 1 <= it.size <= 4
type Age = Int where 0 <= it <= 2
type Damage = List<(Age, SectionBlock)> where it.size <= 5
type Sessions = List<Session> where 1 <= it.size <= 4

test "a playthrough agrees with the model" (sessions: Sessions) with scenarios {
  with_tool(() => {
    var game = Game {}, slots = List<Slot>()
    for session in sessions {
      for move in session.moves {
        game.play(move)
        play(game.to_save())
        add_slot(edit slots, game)
        slots.truncate(5)
      }

      for (age, block) in session.damage {
        edit slot = slots[age % slots.size]
        damage(slot.number, [block], :garbled)
        slot.damaged.push(block)
      }

      result = run_command(load_command)
      game = model_load(slots) else {
        expect result.exit_code == 5
        return
      }

      output = json.parse(result.stdout)
      expect output.at("save").decode<Save>() == game.to_save()

      was_damaged = not slots[0].damaged.is_empty()
      expect result.stderr.is_empty() == not was_damaged
      if not slots[0].damaged.has(:quests) or not slots[0].damaged.has(:inventory) {
        lost_dragon = slots[0].game.log.dragon and not game.log.dragon
        expect result.stderr.contains("The Marsh Dragon") == lost_dragon
      }

      if was_damaged { add_slot(edit slots, game) }
    }
  })
}
