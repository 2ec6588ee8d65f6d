// The studio's rules, which say what each quest and flag does. rules_file.stet reads and validates
// them, and consistency.stet judges a save by them.
import json { Json }

// What happens when a quest is finished, or a flag is set.
pub data Event {
  title: Text? = none,
  gives: List<Text> = [],
  takes: List<Text> = [],
  unlocks: List<Text> = [],
  pays: Map<Text, Int>? = none,  // its exact effect on each item, if that's always the same
}

pub type Events = Map<Text, Event>
pub type Minimum = Int where it >= 1

// An item that an event gives can only come from that event, unless it's one of the common items.
pub data Rules {
  quests: Events,
  flags: Events = Map(),
  common_items: Set<Text> = Set(),
  at_least: Map<Text, Minimum> = Map(),  // what a rebuilt save's counts are topped up to
  item_titles: Map<Text, Text> = Map(),
}

pub Rules is Json

// An event that the studio forgot to list may pay too, so it's safest to suppose that it does.
pub fn moves_items(events: Events, id: Str) -> Bool {
  event = events.get(id) else return true
  not event.gives.is_empty() or not event.takes.is_empty()
}

pub spec fn is_itemless(events: Events, id: Text) -> Bool {
  events.get(id) is some(event) and event.gives.size == 0 and event.takes.size == 0
}

// Some quest or flag gives the item, and there's no other way to get it.
pub spec fn is_unique_reward(rules: Rules, item: Text) -> Bool {
  not rules.common_items.has(item)
    and ((any _, quest in rules.quests { quest.gives.has(item) })
      or any _, flag in rules.flags { flag.gives.has(item) })
}

// A top-up of a unique reward would give the player a second copy, or one that they haven't earned.
pub spec fn has_fair_minimums(rules: Rules) -> Bool {
  every item, _ in rules.at_least { not is_unique_reward(rules, item) }
}
