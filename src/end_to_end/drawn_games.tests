// Draws a game's rules, and plays it through the real main beside a plain model. The model has no
// receipts, and never reads the rules file. It counts what's in the player's bag.
import json
import server/scenarios { run_command, write_file }
import ../losses { Loss, Progress }
import ../rules { Event, Rules }
import ../samples { save_of }
import ../save { Count, Inventory, Save }
import ./commands { load_command, save_command, with_tool }
import ./slots { Block, damage }

// Each pays a different power of two, so that the player's wealth shows which of them have paid.
table Deed | is_quest: Bool | wage: Int {
  rats     | true           | 1
  ferry    | true           | 2
  dragon   | true           | 4
  chest    | false          | 8
  gate     | false          | 16
  vault    | false          | 32
}

type Flag = Deed where it is :chest | :gate | :vault
type Flags = List<Flag> where it.size <= 2

type Trade =
  | nothing
  | wage
  | relic             // It gives an item that nothing else does.
  | herb              // It takes a herb of its own kind, and gives nothing.
  | relic_swap(Deed)  // It takes another deed's relic, and pays its wage.
  | unlisted_wage     // The studio has left it out of the rules, so it unlocks nothing.

// A vague deed has no `pays` in the rules.
data Design { trade: Trade, unlocks: Flags, is_vague: Bool }
type Designs = [Design; 6]

fn Design.opens(self) -> List<Flag> {
  if @trade is :unlisted_wage { [] } else { @unlocks }
}

// What a deed adds to the bag, or takes from it.
fn changes(designs: Designs, deed: Deed) -> List<(Text, Int)> {
  match designs[Int(deed)].trade {
    :nothing => []
    :wage | :unlisted_wage => [("gold", deed.wage)]
    :relic => [("{deed.name}_relic", 1)]
    :herb => [("{deed.name}_herb", -1)]
    :relic_swap(other) => [("{other.name}_relic", -1), ("gold", deed.wage)]
  }
}

// The items that the studio may give a minimum. No deed gives or takes arrows.
type Supply = gold | arrow | relic(Deed) | herb(Deed)
type Amount = Int where 1 <= it <= 9
type Minimums = Map<Supply, Amount> where it.size <= 4

fn Supply.item(self) -> Text {
  match self {
    :gold => "gold"
    :arrow => "arrow"
    :relic(deed) => "{deed.name}_relic"
    :herb(deed) => "{deed.name}_herb"
  }
}

fn Supply.is_unique(self, designs: Designs) -> Bool {
  self is :relic(deed) and designs[Int(deed)].trade is :relic
}

fn rules_of(designs: Designs, minimums: Minimums) -> Rules {
  var studio = Rules { quests: Map(), common_items: Set.of(["gold"]) }
  for supply, amount in minimums { studio.at_least[supply.item()] = amount }
  for deed in Deed.all {
    design = designs[Int(deed)]
    if design.trade is :unlisted_wage { continue }

    var event = Event { unlocks: design.unlocks.map(flag => "{flag.name}") }
    for (item, change) in changes(designs, deed) {
      if change > 0 { event.gives.push(item) } else { event.takes.push(item) }
    }

    if not design.is_vague { event.pays = Map.of_pairs(changes(designs, deed)) }
    if deed.is_quest { studio.quests[deed.name] = event } else { studio.flags[deed.name] = event }
  }

  studio
}

type Bag = Map<Text, Int>

// `gifts` is all that top-ups have put in this bag, whether it's still there or has been spent.
data Game {
  log: Set<Deed> = Set(),
  bag: Bag = Map(),
  gifts: Bag = Map(),
  land: Set<Deed> = Set(),
  volume: Int? = none,
}

fn add(edit bag: Bag, item: Str, change: Int) {
  bag.get_or_insert(item, 0) += change
  bag.retain((_, count) => count != 0)
}

// A basket has one herb of each kind.
fn add_baskets(edit bag: Bag, baskets: Int) {
  add(edit bag, "basket", baskets)
  for deed in Deed.all { add(edit bag, "{deed.name}_herb", baskets) }
}

fn Game.deeds(self) -> Set<Deed> { @log.union(@land) }

// Does a deed and all that it unlocks, whether or not the player can afford them.
fn Game.force(edit self, designs: Designs, deed: Deed) {
  if @deeds().has(deed) { return }

  _ = if deed.is_quest { @log.add(deed) } else { @land.add(deed) }
  if designs[Int(deed)].trade is :herb and not @bag.has("basket") { add_baskets(edit @bag, 1) }
  for (item, change) in changes(designs, deed) { add(edit @bag, item, change) }
  for flag in designs[Int(deed)].opens() { @force(designs, flag) }
}

type Move = attempt(Deed) | buy_candles | turn_up

fn Game.play(edit self, designs: Designs, move: Move) {
  match move {
    :attempt(deed) => {
      var after = copy self
      after.force(designs, deed)
      if after.bag.all((_, count) => count > 0) { self = after }
    }
    :buy_candles => add(edit @bag, "candle", @bag.swap_remove("gold") else 0)
    :turn_up => @volume = (@volume else 0) + 1
  }
}

fn Game.has_unlocks(self, designs: Designs) -> Bool {
  @deeds().all(deed => designs[Int(deed)].opens().all(flag => @land.has(flag)))
}

// Sets each flag that's owed, and leaves the bag as it is.
fn Game.opened(self, designs: Designs) -> Game {
  var game = copy self
  while not game.has_unlocks(designs) {
    for deed in game.deeds() {
      for flag in designs[Int(deed)].opens() { game.land.add(flag) }
    }
  }

  game
}

// The player has just what they've earned or been given, and nothing that they've opened is shut.
fn Game.is_fair(self, designs: Designs) -> Bool {
  var earned = copy @gifts
  for deed in @deeds() {
    for (item, change) in changes(designs, deed) { add(edit earned, item, change) }
  }

  add_baskets(edit earned, @bag.get("basket") else 0)
  candles = @bag.get("candle") else 0
  add(edit earned, "candle", candles)
  add(edit earned, "gold", -candles)

  earned == @bag and @has_unlocks(designs)
}

// The deeds that moved items, and that `earlier` hadn't done.
fn Game.deeds_since(self, designs: Designs, earlier: Game) -> Set<Deed> {
  @deeds().difference(earlier.deeds()).filter(deed => not changes(designs, deed).is_empty())
}

// Pays for these deeds, if the rules say how and the player can afford them all together.
fn Game.paid(self, designs: Designs, deeds: Set<Deed>) -> Game? {
  var game = copy self
  for deed in deeds {
    design = designs[Int(deed)]
    if design.is_vague or design.trade is :unlisted_wage { return none }
    if design.trade is :relic and @bag.has("{deed.name}_relic") { return none }
    for (item, change) in changes(designs, deed) { add(edit game.bag, item, change) }
  }

  if game.bag.all((_, count) => count > 0) { game } else { none }
}

fn Game.topped_up(self, designs: Designs, minimums: Minimums) -> Game {
  var game = copy self
  for supply, amount in minimums {
    while (game.bag.get(supply.item()) else 0) < amount {
      add(edit game.bag, supply.item(), 1)
      add(edit game.gifts, supply.item(), 1)
    }
  }

  game
}

fn names(deeds: Set<Deed>) -> Text { deeds.map(deed => "{deed.name}").join(" ") }

fn Game.to_save(self) -> Save {
  var saved = save_of(done: names(@log), flags: names(@land), volume: @volume else 0)
  for item, count in @bag { saved.inventory.items[item] = count }
  if @volume is none { saved.preferences.clear() }
  saved
}

// Where a log's or a land's details came from, if it has any.
type Origin = saved | receipts_alone | blank
data Origins { log: Origin = :saved, land: Origin = :saved }

fn Origins.of(self, block: Block) -> Origin {
  if block is :quests { @log } else { @land }
}

// For a rebuilt save, `missed` has what the player had and has no longer.
data Slot {
  number: Int,
  game: Game,
  missed: Game?,
  restored: List<Progress>,
  origins: Origins,
  damaged: List<Block> = [],
}

fn Slot.is_whole(self) -> Bool { @damaged.all(block => block is :losses) }

// The player is owed a rebuilt save's notice for as long as anything is left of that save.
fn Slot.still_to_tell(self) -> Game {
  if Block.all.all(block => @damaged.has(block)) { Game {} } else { @missed else Game {} }
}

fn intact(slots: [Slot], block: Block) -> List<Game> {
  slots.filter(slot => not slot.damaged.has(block)).map(slot => slot.game)
}

// A repair can tell from an intact bag what its save's log and land had.
fn usable(slots: [Slot], block: Block, may_repair: Bool) -> List<Slot> {
  slots.filter(slot => {
    not slot.damaged.has(block)
      or (may_repair and block is not :inventory and not slot.damaged.has(:inventory))
  })
}

// A stand-in has the details of the newest older section that's intact.
fn origin_of(slots: [Slot], source: Slot, block: Block) -> Origin {
  if not source.damaged.has(block) { return source.origins.of(block) }

  older = slots.first_where(slot => slot.number < source.number and not slot.damaged.has(block))
  if older is some(slot) and slot.origins.of(block) is :saved { :saved } else { :receipts_alone }
}

// `unpaid` is the bag as it was before any payment.
data Outcome {
  game: Game,
  unpaid: Bag = Map(),
  restored: List<Progress> = [],
  origins: Origins = Origins {},
}

// `slots` is newest first, so the first fair combination is the most recent.
fn model_load(designs: Designs, minimums: Minimums, slots: [Slot], session: Session) -> Outcome? {
  if slots[0].is_whole() { return Outcome { game: slots[0].game } }

  volume = intact(slots, :preferences).first()?.volume
  for a in usable(slots, :quests, session.may_repair) {
    for b in usable(slots, :inventory, session.may_repair) {
      for c in usable(slots, :world, session.may_repair) {
        mixed = Game { ..b.game, log: a.game.log, land: c.game.land, volume }.opened(designs)
        owed = if session.may_repair { mixed.deeds_since(designs, b.game) } else { Set<Deed>() }
        game = mixed.paid(designs, owed) else continue
        if not game.is_fair(designs) { continue }

        origins = Origins { log: origin_of(slots, a, :quests), land: origin_of(slots, c, :world) }
        restored = Progress.all.filter(section => {
          (source, is_repaired) = match section {
            :quests => (a, a.damaged.has(:quests) or origins.log is :receipts_alone)
            :inventory => (b, not owed.is_empty())
            :world => (c, c.damaged.has(:world) or origins.land is :receipts_alone)
          }

          is_repaired or (source.number == slots[0].number and source.restored.has(section))
        })

        return Outcome {
          game: game.topped_up(designs, minimums),
          unpaid: mixed.bag,
          restored,
          origins,
        }
      }
    }
  }

  if not session.may_start_over { return none }
  Outcome {
    game: Game { volume }.topped_up(designs, minimums),
    origins: Origins { log: :blank, land: :blank },
  }
}

// What the loaded game lacks, of all that the player can be shown to have had. An intact bag shows
// which deeds its save had.
fn model_missed(slots: [Slot], outcome: Outcome) -> Game {
  loaded = outcome.game
  var had = slots[0].still_to_tell()
  known_log =
    slots.first_where(slot => not slot.damaged.has(:quests) or not slot.damaged.has(:inventory))
  known_land =
    slots.first_where(slot => not slot.damaged.has(:world) or not slot.damaged.has(:inventory))
  if known_log is some(slot) { had.log.add_all(slot.game.log) }
  if known_land is some(slot) { had.land.add_all(slot.game.land) }
  if intact(slots, :inventory).first() is some(game) {
    for item, count in game.bag { had.bag[item] = max(count, had.bag.get(item) else 0) }
  }

  Game {
    log: had.log.difference(loaded.log),
    bag: had.bag.filter((item, count) => {
      count > (loaded.bag.get(item) else 0) and count > (outcome.unpaid.get(item) else 0)
    }),
    land: had.land.difference(loaded.land),
  }
}

// The notice has one line for each thing that's missed, and for nothing else but whole sections.
fn check_notice(output: json.Doc, missed: Game, loaded: Game) {
  expected = missed.log.map(deed => "Quest to finish again: {deed.name}")
    + missed.land.map(deed => "Reset in the world: {deed.name}")
    + missed.bag.map((item, had) => {
      "{item}: you had {had}, and now have {loaded.bag.get(item) else 0}"
    })

  lost = output.at("lost").decode<List<Loss>>()
  sections = lost.count(loss => loss is :damaged(_) | :rolled_back(_) | :restored(_))
  notice = output.at("notice").decode<List<Text>>()
  expect notice.size == if lost.is_empty() { 0 } else { 1 + lost.size }
  expect notice.last_items(lost.size - sections).sorted() == expected.sorted()
}

// A world that the game saved is only called rolled back if more than its unlocks have changed.
fn check_world_notice(output: json.Doc, designs: Designs, newest: Slot, loaded: Game) {
  if newest.missed is not none or newest.is_whole() or newest.damaged.has(:world) { return }

  kept = Game { ..loaded, land: newest.game.land }.opened(designs)
  lost = output.at("lost").decode<List<Loss>>()
  expect lost.any(loss => loss is :rolled_back(said) and said.section is :world) == (loaded != kept)
}

fn check_repairs(output: json.Doc, restored: [Progress]) {
  lost = output.at("lost").decode<List<Loss>>()
  expect lost.filter_map(loss => if loss is :restored(said) { said.section } else { none })
    == restored
}

// Only a game that has started over is told that its log or its world starts afresh.
fn check_remedies(output: json.Doc, origins: Origins) {
  notice = output.at("notice").decode<List<Text>>()
  for (noun, origin) in [("quest log", origins.log), ("world", origins.land)] {
    said = notice.find_where(line => line.contains("your {noun}") or line.contains("latest {noun}"))
    at = said else {
      expect origin is not :receipts_alone
      continue
    }

    expect match origin {
      :saved => notice[at].ends_with("UTC.")
      :blank => notice[at].ends_with("had to start afresh.")
      :receipts_alone => notice[at].ends_with("had to rebuild it without its details.")
        and notice[at + 1].starts_with("We restored")
    }
  }
}

fn add_slot(
  edit slots: List<Slot>,
  game: Game,
  missed: Game? = none,
  restored: List<Progress> = [],
  origins: Origins = Origins {},
) {
  slots.insert(0, Slot {
    number: (slots.first()?.number else 0) + 1,
    game,
    missed,
    restored,
    origins,
  })
}

// The player saves after each move. Then some sections are damaged, and the game restarts. After a
// session with no moves, the damage can fall on a save that has just been rebuilt.
data Session { moves: Moves, damage: Damage, may_repair: Bool, may_start_over: Bool }
type Moves = List<Move> where it.size <= 3
type Age = Int where 0 <= it <= 4
type Damage = List<(Age, Block)> where it.size <= 6
type Sessions = List<Session> where 1 <= it.size <= 5

fn try_to_save(game: Game) -> Int {
  run_command(save_command, input: json.encode(game.to_save())).exit_code
}

// A save that lacks an unlock never gets onto the disk, where a recovery could pick it.
fn check_unlocks_are_needed(designs: Designs, game: Game) {
  for flag in game.land {
    var shut = copy game
    _ = shut.land.swap_remove(flag)
    if not shut.has_unlocks(designs) { expect try_to_save(shut) == 1 }
  }
}

// Rules that would top up a deed's relic are refused, so the studio has to drop those minimums.
fn accepted_minimums(designs: Designs, wanted: Minimums) -> Minimums {
  accepted = wanted.filter((supply, _) => not supply.is_unique(designs))
  for supply, amount in wanted {
    if accepted.has(supply) { continue }

    var minimums = copy accepted
    minimums[supply] = amount
    write_file("rules.json", json.encode(rules_of(designs, minimums)))
    for command in [save_command, load_command] {
      result = run_command(command, input: json.encode(save_of()))
      expect result.exit_code == 2 and result.stderr.contains(supply.item())
    }
  }

  accepted
}

// An update gives each deed new unlocks. It arrives just before the last load.
type Update = [Flags; 6]

fn play_through(released: Designs, wanted: Minimums, sessions: [Session], update: Update?) {
  with_tool(() => {
    var designs = copy released
    minimums = accepted_minimums(designs, wanted)
    write_file("rules.json", json.encode(rules_of(designs, minimums)))
    var game = Game {}, slots = List<Slot>()
    for at, session in sessions {
      for move in if slots.is_empty() { [Move.turn_up] + session.moves } else { session.moves } {
        game.play(designs, move)
        expect try_to_save(game) == 0
        add_slot(edit slots, game)
        slots.truncate(5)
      }

      check_unlocks_are_needed(designs, game)
      for (age, block) in session.damage {
        edit slot = slots[age % slots.size]
        if block is :losses and slot.missed is none { continue }

        damage(slot.number, [block], :garbled)
        slot.damaged.push(block)
      }

      is_updated = at == sessions.size - 1 and update is not none
      if is_updated and update is some(unlocks) {
        for deed in Deed.all { designs[Int(deed)].unlocks = unlocks[Int(deed)] }
        write_file("rules.json", json.encode(rules_of(designs, minimums)))
      }

      repair = if session.may_repair { " --repair" } else { "" }
      start_over = if session.may_start_over { " --start-over" } else { "" }
      result = run_command("{load_command}{repair}{start_over}")

      if session.may_repair and not is_updated and not slots[0].damaged.has(:inventory) {
        kept = json.parse(result.stdout).at("save").decode<Save>()
        newest = slots[0].game
        due = if slots[0].is_whole() { newest } else { newest.topped_up(designs, minimums) }
        expect kept == Save { ..due.to_save(), preferences: kept.preferences }
      }

      outcome = model_load(designs, minimums, slots, session) else {
        expect result.exit_code == 5
        return
      }

      game = copy outcome.game
      output = json.parse(result.stdout)
      expect output.at("save").decode<Save>() == game.to_save()
      check_world_notice(output, designs, slots[0], game)

      if not slots[0].is_whole() {
        add_slot(edit slots, game, model_missed(slots, outcome), outcome.restored, outcome.origins)
      }

      check_notice(output, slots[0].still_to_tell(), game)
      check_repairs(output, slots[0].restored)
      check_remedies(output, slots[0].origins)
    }
  })
}

test "a drawn game recovers fairly, and says what it lost" (
  released: Designs,
  minimums: Minimums,
  sessions: Sessions,
  update: Update?,
) with scenarios {
  play_through(released, minimums, sessions, update)
}

// Those sessions seldom call for a payment. Here the player does two deeds and loses the bags that
// were paid for them. After a repair, the rebuilt save is damaged too.
data Mishap { deeds: [Deed; 2], wiped: [Block; 2], may_repair: Bool }

test "a drawn game that keeps losing its inventory is paid just once" (
  released: Designs,
  minimums: Minimums,
  mishaps: [Mishap; 3],
  update: Update?,
) with scenarios {
  sessions = mishaps.flat_map(mishap => [
    Session {
      moves: [:buy_candles, :attempt(mishap.deeds[0]), :attempt(mishap.deeds[1])],
      damage: [(0, :inventory), (1, :inventory)],
      may_repair: true,
      may_start_over: true,
    },
    Session {
      moves: [],
      damage: [(0, mishap.wiped[0]), (0, mishap.wiped[1])],
      may_repair: mishap.may_repair,
      may_start_over: true,
    },
  ])
  play_through(released, minimums, sessions, update)
}

// Nor do they often lose every copy of a section. Here the first session does, which leaves a log
// or a land that's blank or made from receipts. Later rebuilds then have to fall back on it.
data Setback { deed: Deed?, wiped: [Block; 3], may_repair: Bool }

test "a drawn game that has lost every copy of a section is told what it has instead" (
  released: Designs,
  first: Deed,
  ruined: [Block; 2],
  may_repair: Bool,
  setbacks: [Setback; 4],
) with scenarios {
  opening = Session {
    moves: [:attempt(first)],
    damage: [(0, ruined[0]), (1, ruined[0]), (0, ruined[1]), (1, ruined[1])],
    may_repair,
    may_start_over: true,
  }

  later = setbacks.map(setback => Session {
    moves: if setback.deed is some(deed) { [:attempt(deed)] } else { [] },
    damage: [(0, setback.wiped[0]), (0, setback.wiped[1]), (0, setback.wiped[2])],
    may_repair: setback.may_repair,
    may_start_over: true,
  })

  play_through(released, Map(), [opening] + later, none)
}
