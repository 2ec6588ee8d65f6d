# salvage

A game save loader for Linux. It keeps a player's five latest saves, each with separately
checksummed sections for quests, inventory, world and preferences. When the newest is damaged, it
finds the most recent combination of intact sections that keeps the studio's rules, saves that as a
new generation, and tells the player what was lost.

    salvage save FOLDER --rules RULES < SAVE
    salvage load FOLDER --rules RULES [--start-over]

## Try it

Build it with `stet build`, which writes tmp/main. Then save twice, wipe the block that has the
newest inventory, and load:

```sh
tmp/main save tmp/slot --rules example/rules.json < example/before.json
tmp/main save tmp/slot --rules example/rules.json < example/after.json
dd if=/dev/zero of=tmp/slot/000002.save bs=4096 seek=1 count=1 conv=notrunc status=none
tmp/main load tmp/slot --rules example/rules.json > tmp/loaded.json
```
```text
Your save was damaged, so we rebuilt it from what we could recover.
To keep your quest log in step with the rest, we went back to 8 Jan 2027, 12:00 UTC.
We couldn't read your latest inventory, so we went back to 8 Jan 2027, 12:00 UTC.
Quest to finish again: Rats in the Cellar
```

The quest's reward went with the inventory, so the quest is offered again. The player is still in
the cellar, with the volume turned down.

## What the game hands over

**A save** is JSON, like example/after.json. The loader reads `quests.done`, `inventory.items` and
`world.flags`, and keeps the sections' other members, and the preferences, as they came. Put every
item in the inventory section, even one in a stash, since the rules can't see it anywhere else.

**The rules** are JSON, like example/rules.json. Each quest, and each flag such as an opened chest,
has a `title`, the items that it `gives` and `takes`, and the flags that it `unlocks`. All are
optional. An item that can be had in more than one way, such as gold, goes in `common_items`.
Sections fit together when:

- The inventory has been paid for just the quests that are done and the flags that are set. The
  loader stores receipts with each inventory, so this holds even for gold that's been spent. A quest
  or flag is let off only if the rules list it with nothing given or taken.
- The inventory has no item from a quest or flag that's still to come, unless it's a common one.
- Each quest that's done, and each flag that's set, has its unlocks.

## What it gets back

`load` prints `{"save": …, "lost": […], "notice": […]}`. `notice` has the lines for the player, which
also go to standard error. `lost` has the same facts, for a game to translate:

| `kind` | Members | Meaning |
|-|-|-|
| `damaged` | `section`, `back_to` | It couldn't be read. Without `back_to`, it starts out blank |
| `rolled_back` | `section`, `back_to` | It was intact, but didn't fit with the others |
| `quest`, `flag` | `id` | It's no longer done, or no longer set |
| `item` | `id`, `had`, `has` | There are fewer than in the last inventory that could be read |

| Exit code | Meaning |
|-|-|
| 0 | Saved or loaded |
| 1 | The save isn't valid or breaks the rules, and wasn't saved |
| 2 | The command line or the rules are wrong |
| 3 | A file or the output failed, as on a full disk. Try again |
| 4 | There's no save yet |
| 5 | No progress can be recovered. `--start-over` then gives blank progress, with the preferences |
| 6 | The save needs a newer version of this program |

## On the disk

Each generation is a new file, which is written under another name, synced and renamed, with the
folder locked. Each section starts a 4 KiB block of its own and has a CRC-64 (src/frames.stet), so a
bad block costs one section, even if the disk refuses to read it. The checksums catch accidents, and
not cheating.

## What's proved, and what's tested

Proved:
- Every generation that's written, and so every rebuilt save, keeps the three rules above. Receipts
  list just the quests and flags in the save that they came with.
- The search finds a combination whenever one fits, and none that fits is more recent.
- The search, or starting over, keeps the newest of the intact preferences that it's given.
- A generation is removed only after a later one has been written and synced. Nothing else changes
  or removes one.

Only tested:
- Which sections reach the search: listing and reading the files, and telling intact sections from
  damaged ones. The tests flip a bit in every byte of a file, cut it at every length, and fail reads.
- That the JSON which is written and printed reads back as the save that was checked.
- That the rules really keep rewards fair. Generated playthroughs are compared with a model that
  counts the player's coins, keys and swords.
- The list of losses, and its wording.
- Kills, power cuts, a full or failing disk and commands that run at once, on a simulated machine.
  test/run.sh tries locks, kills and a save with 200,000 quests on a real disk.
