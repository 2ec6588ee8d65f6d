// Reads the studio's rules from their JSON, and refuses those that contradict themselves.
import json
import ./rules { Event, Events, Rules, has_fair_minimums }
import ./save { EventKind }

pub data BadAmount { path: Text, reason: LogLine }

BadAmount is Shown {
  fn text(self) -> LogLine { "{@path} {@reason}" }
}

// A way in which an event's `pays` disagrees with what it gives and takes.
pub table Mismatch | complaint: LogLine {
  left_out         | "is given or taken, so it has to be named"
  not_moved        | "is neither given nor taken, so it can't be named"
  not_given        | "isn't given, so it can't be positive"
  not_taken        | "isn't taken, so it can't be negative"
}

pub data WrongPay { kind: EventKind, id: Text, item: Text, mismatch: Mismatch }

WrongPay is Shown {
  fn text(self) -> LogLine {
    "in what {@kind.noun} {@id} pays, {@item} {@mismatch.complaint}"
  }
}

pub data FreeReward { item: Text }

FreeReward is Shown {
  fn text(self) -> LogLine {
    "{@item} is a reward that isn't in common_items, so it can't be in at_least"
  }
}

pub data SharedReward { item: Text }

SharedReward is Shown {
  fn text(self) -> LogLine { "{@item} is given twice, so it has to be in common_items" }
}

pub fn parse(source: [u8]) -> Rules {
  claim if succeeds {
    (every _, quest in result.quests { has_valid_pays(quest) })
      and every _, flag in result.flags { has_valid_pays(flag) }
  }

  claim if succeeds { has_fair_minimums(result) }

  rules = decode(source)
  for id, quest in rules.quests { check_pays(:quest, id, quest) }
  for id, flag in rules.flags { check_pays(:flag, id, flag) }
  check_minimums(rules, rules.quests)
  check_minimums(rules, rules.flags)
  check_single_sources(rules)
  rules
}

// A json.Error's own message leaves out an item's name, so a wrong amount gets one with its path.
fn decode(source: [u8]) -> Rules {
  json.decode_strict<Rules>(source) catch e {
    if leads_to_amount(e.path) { fail BadAmount { path: e.path, reason: e.reason } }
    fail e
  }
}

fn leads_to_amount(path: Str) -> Bool { path.contains(".pays.") or path.starts_with("at_least.") }

// If the event has `pays`, that names just the items that it moves, and moves each the right way.
pub spec fn has_valid_pays(event: Event) -> Bool {
  if event.pays is some(pays) {
    (every item in event.gives { pays.has(item) })
      and (every item in event.takes { pays.has(item) })
      and every item, amount in pays {
        (amount >= 0 and event.gives.has(item)) or (amount <= 0 and event.takes.has(item))
      }
  }
}

fn check_pays(kind: EventKind, id: Str, event: Event) {
  claim succeeds == has_valid_pays(event)

  pays = event.pays else return
  for item in event.gives + event.takes {
    if not pays.has(item) { fail WrongPay { kind, id, item, mismatch: :left_out } }
  }

  (given, taken) = (Set.of(event.gives), Set.of(event.takes))
  for item, amount in pays {
    if sign_mismatch(amount, given.has(item), taken.has(item)) is some(mismatch) {
      fail WrongPay { kind, id, item, mismatch }
    }
  }
}

table sign_mismatch(amount: Int, is_given: Bool, is_taken: Bool) -> Mismatch? {
  _   | false | false => :not_moved
  1.. | false | _     => :not_given
  ..0 | _     | false => :not_taken
  _   | _     | _     => none
}

fn check_minimums(rules: Rules, events: Events) {
  claim succeeds == every _, event in events {
    every item in event.gives { rules.common_items.has(item) or not rules.at_least.has(item) }
  }

  for _, event in events {
    for item in event.gives {
      if rules.at_least.has(item) and not rules.common_items.has(item) { fail FreeReward { item } }
    }
  }
}

// With two sources for a unique item, every save made between them would be refused.
fn check_single_sources(rules: Rules) {
  var given = Set<Text>()
  for event in rules.quests.values() + rules.flags.values() {
    for item in Set.of(event.gives) {
      if not rules.common_items.has(item) and not given.add(item) { fail SharedReward { item } }
    }
  }
}
