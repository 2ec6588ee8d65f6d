import ./rebuild
import ./samples { game_rules, noon, remains_of, save_of }
import ./save { Save }
import ./top_ups

fn lost_from(
  history: [Remains],
  may_repair: Bool = false,
  studio: Rules = game_rules(),
) -> List<Loss> {
  var (origin, rebuilt) = match rebuild.salvage(studio, history, may_repair) {
    some(recovery) => (Origin.salvaged(recovery.choice), recovery.whole)
    none => (Origin.started_over, rebuild.start_over(history))
  }

  before_top_up = rebuilt.save().inventory
  top_ups.apply(studio, edit rebuilt)
  of(Outcome { rules: studio, history, origin, before_top_up, rebuilt })
}

fn back(section: Section, minute: Int) -> Fallback {
  Fallback { section, back_to: noon + 1m * minute }
}

fn rich() -> Save {
  save_of(done: "rats", items: "gold gold gold iron_key", flags: "mill_chest")
}

test "receipts name the lost quests and flags, even when their own sections are gone" {
  history = [remains_of(rich(), 2, damaged: "qw"), remains_of(save_of(items: "gold apple"), 1)]
  expect lost_from(history) == [
    :damaged(back(:quests, 1)),
    :rolled_back(back(:inventory, 1)),
    :damaged(back(:world, 1)),
    :quest(Undone { id: "rats" }),
    :flag(Undone { id: "mill_chest" }),
    :item(Shortfall { id: "gold", had: 3, has: 1 }),
    :item(Shortfall { id: "iron_key", had: 1, has: 0 }),
  ]
}

test "damage to the preferences costs no progress" {
  history = [remains_of(rich(), 2, damaged: "p"), remains_of(save_of(items: "apple"), 1)]
  expect lost_from(history) == [:damaged(back(:preferences, 1))]
}

test "an older section that's the same as the newest is no loss" {
  history = [remains_of(save_of(done: "rats"), 2, damaged: "q"), remains_of(save_of(), 1)]
  expect lost_from(history) == [:damaged(back(:quests, 1)), :quest(Undone { id: "rats" })]
}

test "an older world is rolled back to even if it only has more flags" {
  history = [remains_of(save_of(done: "rats"), 2, damaged: "i"), remains_of(rich(), 1)]
  expect lost_from(history) == [:damaged(back(:inventory, 1)), :rolled_back(back(:world, 1))]
}

test "a section that starts out blank has no time" {
  expect lost_from([remains_of(save_of(done: "rats"), 1, damaged: "ip")]) == [
    :rolled_back(Fallback { section: :quests, back_to: none }),
    :damaged(Fallback { section: :inventory, back_to: none }),
    :damaged(Fallback { section: :preferences, back_to: none }),
    :quest(Undone { id: "rats" }),
  ]
}

test "a rebuilt save that's damaged in turn passes its losses on, once each" {
  older: List<Remains> = [remains_of(rich(), 2, damaged: "i"), remains_of(save_of(), 1)]
  first = lost_from(older)
  rebuilt = Remains { ..remains_of(save_of(), 1, damaged: "ip"), losses: first }
  expect lost_from([rebuilt] + older) == first[..3] + [:damaged(back(:preferences, 2))] + first[3..]
}

test "a loss that's passed on is measured against the save that it now comes with" {
  newest = remains_of(save_of(done: "rats", items: "gold gold gold"), 3, damaged: "q")
  two_gold = save_of(items: "gold gold")
  oldest = remains_of(save_of(items: "gold"), 1)
  first = lost_from([newest, remains_of(two_gold, 2), oldest])
  expect first.has(:item(Shortfall { id: "gold", had: 3, has: 2 }))

  rebuilt = Remains { ..remains_of(two_gold, 2, damaged: "i"), losses: first }
  expect lost_from([rebuilt, newest, remains_of(two_gold, 2, damaged: "i"), oldest]) == [
    :damaged(back(:quests, 2)),
    :damaged(back(:inventory, 1)),
    :quest(Undone { id: "rats" }),
    :item(Shortfall { id: "gold", had: 3, has: 1 }),
  ]
}

test "what a later rebuild gets back is no longer listed as lost" {
  // The disk wouldn't return the quests at first, but it does when the rebuilt save is damaged.
  oldest = remains_of(save_of(), 1)
  first = lost_from([remains_of(rich(), 2, damaged: "q"), oldest])
  rebuilt = Remains { ..remains_of(save_of(), 1, damaged: "qiw"), losses: first }
  expect lost_from([rebuilt, remains_of(rich(), 2), oldest])
    == [:damaged(back(:quests, 2)), :damaged(back(:inventory, 2)), :damaged(back(:world, 2))]
}

fn restored(section: Progress) -> Loss { :restored(Repair { section }) }

test "each stand-in is listed after its section's own entry" {
  history = [remains_of(rich(), 2, damaged: "qwp"), remains_of(save_of(), 1)]
  expect lost_from(history, may_repair: true) == [
    :damaged(back(:quests, 1)),
    restored(:quests),
    :damaged(back(:world, 1)),
    restored(:world),
    :damaged(back(:preferences, 1)),
  ]
}

test "an older generation's stand-in is listed only if it's used" {
  older: List<Remains> = [remains_of(rich(), 2, damaged: "q"), remains_of(save_of(), 1)]
  newest = remains_of(rich(), 3, damaged: "p")
  expect lost_from([newest] + older, may_repair: true) == [:damaged(back(:preferences, 2))]

  slain = save_of(done: "rats dragon", flags: "mill_chest peak")
  expect lost_from([remains_of(slain, 3, damaged: "i")] + older, may_repair: true) == [
    :rolled_back(back(:quests, 1)),
    restored(:quests),
    :damaged(back(:inventory, 2)),
    :quest(Undone { id: "dragon" }),
  ]
}

test "a second rebuild passes a repair on only if it keeps that section" {
  older: List<Remains> = [remains_of(rich(), 2, damaged: "qw"), remains_of(save_of(), 1)]
  first = lost_from(older, may_repair: true)

  kept = Remains { ..remains_of(rich(), 1, damaged: "p"), losses: first }
  expect lost_from([kept] + older, may_repair: each(false, true))
    == first + [:damaged(back(:preferences, 2))]

  undone = Remains { ..remains_of(rich(), 1, damaged: "q"), losses: first }
  expect lost_from([undone] + older, may_repair: true) == first
  expect not lost_from([undone] + older).any(loss => loss is :restored(_))
}

// A rebuilt generation whose log and world have no time.
fn undated(saved: Save, take losses: List<Loss> = []) -> Remains {
  whole = Generation.of(saved, none)
  Remains { ..remains_of(saved, 1), quests: whole.quests, world: whole.world, losses }
}

// What's listed as restored when the newest generation is lost, and these are left.
fn restored_from(older: [Remains]) -> List<Loss> {
  lost_from([Remains {}] + older, may_repair: each(false, true))
    .filter(loss => loss is :restored(_))
}

test "an older log or world that was made from receipts alone is restored, even if it's empty" {
  both = [restored(:quests), restored(:world)]
  expect restored_from([undated(each(rich(), save_of()), both)]) == both
}

test "so is one that was copied in format 5, which didn't say so" {
  both = [restored(:quests), restored(:world)]
  saved = save_of(done: "ferry", flags: "marsh")
  expect restored_from([undated(saved), Remains {}, undated(saved), undated(saved, both)]) == both
  expect restored_from([undated(saved)]) == [restored(:quests)]
}

test "a blank one isn't, even once it has gained the unlocks that an earlier repair had" {
  repaired =
    undated(each(save_of(), save_of(flags: "marsh")), [restored(:quests), restored(:world)])
  blank = undated(save_of())
  expect restored_from([blank, repaired]) == []
  expect restored_from([undated(save_of(flags: "marsh")), blank, repaired]) == []
}

test "what a payment takes isn't lost, and doesn't roll an inventory back" {
  opened = remains_of(save_of(done: "rats", flags: "vault"), 2, damaged: "i")
  with_key = remains_of(save_of(done: "rats", items: "iron_key"), 1)
  expect lost_from([opened, with_key], may_repair: true)
    == [:damaged(back(:inventory, 1)), restored(:inventory)]

  // An update has the ferry open the vault.
  var updated = game_rules()
  updated.quests["ferry"].unlocks.push("vault")
  history = [remains_of(save_of(done: "rats ferry", items: "iron_key", flags: "marsh"), 1, "p")]
  recovery = rebuild.salvage(updated, history, may_repair: true) else panic("the key opens it")
  expect recovery.whole.save().inventory.items.is_empty()
  expect lost_from(history, may_repair: true, studio: updated)
    == [restored(:inventory), :damaged(Fallback { section: :preferences, back_to: none })]
}

test "an item is lost only if it's still short once it's been paid" {
  had = each(30, 31, 32)
  history = [
    remains_of(save_of(done: "rats"), 3, damaged: "i"),
    remains_of(save_of(done: "dragon", items: "gold ".repeat(had), flags: "peak"), 2),
    remains_of(save_of(items: "gold"), 1),
  ]
  short: List<Loss> = if had == 32 { [:item(Shortfall { id: "gold", had, has: 31 })] } else { [] }
  expect lost_from(history, may_repair: true)
    == [Loss.damaged(back(:inventory, 1)), restored(:inventory)] + short
}

fn with_arrows(minimum: rules.Minimum) -> Rules {
  Rules { ..game_rules(), at_least: Map.of_pairs([("arrow", minimum)]) }
}

test "an item is lost only if it's still short once it's been topped up" {
  minimum = each(2, 3, 4)
  history = [
    remains_of(save_of(done: "rats", items: "arrow arrow arrow gold"), 2, damaged: "q"),
    remains_of(save_of(items: "arrow gold gold"), 1),
  ]
  short: List<Loss> = if minimum == 2 {
    [:item(Shortfall { id: "arrow", had: 3, has: 2 })]
  } else {
    []
  }

  expect lost_from(history, studio: with_arrows(minimum))
    == [
      Loss.damaged(back(:quests, 1)),
      :rolled_back(back(:inventory, 1)),
      :quest(Undone { id: "rats" }),
    ] + short
}

test "a top-up doesn't make an inventory rolled back or restored" {
  history = [remains_of(rich(), 2, damaged: "p"), remains_of(save_of(), 1)]
  expect lost_from(history, may_repair: each(false, true), studio: with_arrows(20))
    == [:damaged(back(:preferences, 1))]
}

test "nor does a top-up roll back an inventory that an older one equals once it's paid" {
  history = [
    remains_of(save_of(done: "rats", flags: "vault mill_chest"), 3, damaged: "p"),
    remains_of(save_of(done: "rats", flags: "vault"), 2, damaged: "i"),
    remains_of(save_of(done: "rats", items: "iron_key"), 1),
  ]

  // After an update, the chest has an unlock that can't be paid for.
  var updated = with_arrows(20)
  updated.flags["mill_chest"].unlocks.push("unlisted")
  expect lost_from(history, may_repair: true, studio: updated) == [
    restored(:inventory),
    :rolled_back(back(:world, 2)),
    :damaged(back(:preferences, 2)),
    :flag(Undone { id: "mill_chest" }),
  ]
}

test "starting over doesn't roll back a bag that was empty, or held just an earlier top-up" {
  history = [remains_of(save_of(items: each("", "arrow arrow")), 1, damaged: "q")]
  expect lost_from(history, studio: with_arrows(2))
    == [:damaged(Fallback { section: :quests, back_to: none })]
}
