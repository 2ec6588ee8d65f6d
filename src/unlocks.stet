// Gives a world the unlocks that it lacks, so that a recovery needn't give up progress for them.
import graph
import ./consistency { unlocks_are_present }
import ./rules { Events, Rules }
import ./save { Quests, World }

// `wider` has the world's flags, and leaves no quest or flag without its unlocks.
pub spec fn covers(rules: Rules, quests: Quests, world: World, wider: World) -> Bool {
  (every flag in world.flags { wider.flags.has(flag) })
    and unlocks_are_present(rules.quests, quests.done, wider)
    and unlocks_are_present(rules.flags, wider.flags, wider)
}

// The flag is set already, or the rules on unlocks can't be met without it.
spec fn is_needed(rules: Rules, quests: Quests, world: World, flag: Text) -> Bool {
  every wider: World {
    if covers(rules, quests, world, wider) { wider.flags.has(flag) }
  }
}

// `granted` is the world with the unlocks that it lacked, and no other change.
pub spec fn is_granted(rules: Rules, quests: Quests, world: World, granted: World) -> Bool {
  granted.rest == world.rest
    and covers(rules, quests, world, granted)
    and every flag in granted.flags { is_needed(rules, quests, world, flag) }
}

// A flag is set here even if it moves items, so the result still has to be checked for receipts.
pub fn grant(rules: Rules, quests: Quests, world: World) -> World {
  claim is_granted(rules, quests, world, result) and identical(result.rest, world.rest)

  starts = first_flags(rules, quests, world)
  flags = graph.reachable(starts, flag => unlocked_by(rules.flags, flag))
  proof all_are_needed(rules, quests, world, starts, flags.keys(), flags.size)
  World { flags, rest: world.rest }
}

// The flags that a chain of unlocks can start from.
fn first_flags(rules: Rules, quests: Quests, world: World) -> List<Text> {
  claim every flag in world.flags { result.has(flag) }
  claim every id, quest in rules.quests {
    if quests.done.has(id) {
      every flag in quest.unlocks { result.has(flag) }
    }
  }

  claim every flag in result { is_needed(rules, quests, world, flag) }

  var flags = world.flags.keys()
  for id, quest in rules.quests {
    if quests.done.has(id) { flags.extend(quest.unlocks) }
  }

  flags
}

fn unlocked_by(events: Events, id: Str) -> List<Text> { events.get(id)?.unlocks else [] }

// The search finds a flag only after one that unlocks it, so the first `count` are all needed.
proof fn all_are_needed(
  rules: Rules,
  quests: Quests,
  world: World,
  starts: [Text],
  found: [Text],
  count: Int,
) {
  require 0 <= count <= found.size
  require every flag in starts { is_needed(rules, quests, world, flag) }
  require every at, flag in found {
    starts.has(flag) or any earlier in 0..at {
      rules.flags.get(found[earlier]) is some(event) and event.unlocks.has(flag)
    }
  }

  claim every at in 0..count { is_needed(rules, quests, world, found[at]) }

  if count > 0 {
    all_are_needed(rules, quests, world, starts, found, count - 1)
  }
}
