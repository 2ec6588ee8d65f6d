// The studio's consistency rules, which say whether three progress sections belong together.
import json { Json }
import ./save { EventKind }

// What happens when a quest is finished, or a flag is set.
pub data Event {
  title: Text? = none,
  gives: List<Text> = [],
  takes: List<Text> = [],
  unlocks: List<Text> = [],
  pays: Map<Text, Int>? = none,  // its exact effect on each item, if that's always the same
}

pub type Events = Map<Text, Event>
pub type Minimum = Int where it >= 1

// An item that an event gives can only come from that event, unless it's one of the common items.
pub data Rules {
  quests: Events,
  flags: Events = Map(),
  common_items: Set<Text> = Set(),
  at_least: Map<Text, Minimum> = Map(),  // what a rebuilt save's counts are topped up to
  item_titles: Map<Text, Text> = Map(),
}

pub Rules is Json

pub data SharedReward { item: Text }

SharedReward is Shown {
  fn text(self) -> LogLine { "{@item} is given twice, so it has to be in common_items" }
}

pub data FreeReward { item: Text }

FreeReward is Shown {
  fn text(self) -> LogLine {
    "{@item} is a reward that isn't in common_items, so it can't be in at_least"
  }
}

// A way in which an event's `pays` disagrees with what it gives and takes.
pub table Mismatch | complaint: LogLine {
  left_out         | "is given or taken, so it has to be named"
  not_moved        | "is neither given nor taken, so it can't be named"
  not_given        | "isn't given, so it can't be positive"
  not_taken        | "isn't taken, so it can't be negative"
}

pub data WrongPay { kind: EventKind, id: Text, item: Text, mismatch: Mismatch }

WrongPay is Shown {
  fn text(self) -> LogLine {
    "in what {@kind.noun} {@id} pays, {@item} {@mismatch.complaint}"
  }
}

pub data BadAmount { path: Text, reason: LogLine }

BadAmount is Shown {
  fn text(self) -> LogLine { "{@path} {@reason}" }
}

// Some quest or flag gives the item, and there's no other way to get it.
pub spec fn is_unique_reward(rules: Rules, item: Text) -> Bool {
  not rules.common_items.has(item)
    and ((any _, quest in rules.quests { quest.gives.has(item) })
      or any _, flag in rules.flags { flag.gives.has(item) })
}

// A top-up of a unique reward would give the player a second copy, or one that they haven't earned.
pub spec fn has_fair_minimums(rules: Rules) -> Bool {
  every item, _ in rules.at_least { not is_unique_reward(rules, item) }
}

// If the event has `pays`, that names just the items that it moves, and moves each the right way.
pub spec fn has_valid_pays(event: Event) -> Bool {
  if event.pays is some(pays) {
    (every item in event.gives { pays.has(item) })
      and (every item in event.takes { pays.has(item) })
      and every item, amount in pays {
        (amount >= 0 and event.gives.has(item)) or (amount <= 0 and event.takes.has(item))
      }
  }
}

fn check_pays(kind: EventKind, id: Str, event: Event) {
  claim succeeds == has_valid_pays(event)

  pays = event.pays else return
  for item in event.gives + event.takes {
    if not pays.has(item) { fail WrongPay { kind, id, item, mismatch: :left_out } }
  }

  (given, taken) = (Set.of(event.gives), Set.of(event.takes))
  for item, amount in pays {
    if sign_mismatch(amount, given.has(item), taken.has(item)) is some(mismatch) {
      fail WrongPay { kind, id, item, mismatch }
    }
  }
}

table sign_mismatch(amount: Int, is_given: Bool, is_taken: Bool) -> Mismatch? {
  _   | false | false => :not_moved
  1.. | false | _     => :not_given
  ..0 | _     | false => :not_taken
  _   | _     | _     => none
}

fn check_minimums(rules: Rules, events: Events) {
  claim succeeds == every _, event in events {
    every item in event.gives { rules.common_items.has(item) or not rules.at_least.has(item) }
  }

  for _, event in events {
    for item in event.gives {
      if rules.at_least.has(item) and not rules.common_items.has(item) { fail FreeReward { item } }
    }
  }
}

pub fn parse(source: [u8]) -> Rules {
  claim if succeeds {
    (every _, quest in result.quests { has_valid_pays(quest) })
      and every _, flag in result.flags { has_valid_pays(flag) }
  }

  claim if succeeds { has_fair_minimums(result) }

  rules = json.decode_strict<Rules>(source) catch e {
    // A json.Error's own message leaves out the item's name.
    is_amount = e.path.contains(".pays.") or e.path.starts_with("at_least.")
    if is_amount { fail BadAmount { path: e.path, reason: e.reason } }
    fail e
  }

  for id, quest in rules.quests { check_pays(:quest, id, quest) }
  for id, flag in rules.flags { check_pays(:flag, id, flag) }
  check_minimums(rules, rules.quests)
  check_minimums(rules, rules.flags)

  // With two sources for a unique item, every save made between them would be refused.
  var given = Set<Text>()
  for event in rules.quests.values() + rules.flags.values() {
    for item in Set.of(event.gives) {
      if not rules.common_items.has(item) and not given.add(item) { fail SharedReward { item } }
    }
  }

  rules
}

pub spec fn is_itemless(events: Events, id: Text) -> Bool {
  events.get(id) is some(event) and event.gives.size == 0 and event.takes.size == 0
}

// An event that the studio forgot to list may pay too, so it's safest to suppose that it does.
pub fn moves_items(events: Events, id: Str) -> Bool {
  event = events.get(id) else return true
  not event.gives.is_empty() or not event.takes.is_empty()
}
