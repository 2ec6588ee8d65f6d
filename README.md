# salvage

A game save loader for Linux. It keeps a player's five latest saves, each with separately
checksummed sections for quests, inventory, world and preferences. When the newest is damaged, it
finds the most recent combination of intact sections that keeps the studio's rules, saves that as a
new generation, and tells the player what was lost.

    salvage save FOLDER --rules RULES < SAVE
    salvage load FOLDER --rules RULES [--repair] [--start-over]

## Try it

Build it with `stet build`, which writes tmp/main. Then save twice, wipe the block that has the
newest inventory, and load:

```sh
tmp/main save tmp/slot --rules example/rules.json < example/before.json
tmp/main save tmp/slot --rules example/rules.json < example/after.json
dd if=/dev/zero of="$(ls tmp/slot/2*.save)" bs=4096 seek=1 count=1 conv=notrunc status=none
tmp/main load tmp/slot --rules example/rules.json > tmp/loaded.json
```
```text
Your save was damaged, so we rebuilt it from what we could recover.
To keep your quest log in step with the rest, we went back to 8 Jan 2027, 12:00 UTC.
We couldn't read your latest inventory, so we went back to 8 Jan 2027, 12:00 UTC.
Quest to finish again: Rats in the Cellar
```

The quest's reward went with the inventory, so the quest is offered again. The player is still in
the cellar, with the volume turned down. Had that `load` been given `--repair`, it would have paid
the older inventory for the quest, and after.json would have come back whole:

```text
Your save was damaged, so we rebuilt it from what we could recover.
We couldn't read your latest inventory, so we went back to 8 Jan 2027, 12:00 UTC.
We brought your inventory up to date with your progress.
```

## What the game hands over

**A save** is JSON, like example/after.json. The loader reads `quests.done`, `inventory.items` and
`world.flags`, and keeps the sections' other members, and the preferences, as they came. Put every
item in the inventory section, even one in a stash, since the rules can't see it anywhere else.

**The rules** are JSON, like example/rules.json. Each quest, and each flag such as an opened chest,
has a `title`, the items that it `gives` and `takes`, and the flags that it `unlocks`. It may
also say what it `pays`, for repairs. All are optional. An item that can be had in more than one way,
such as gold, goes in `common_items`. `at_least` gives minimums, for top-ups. Sections fit together
when:

- The inventory has been paid for just the quests that are done and the flags that are set. The
  loader stores receipts with each inventory, so this holds even for gold that's been spent. A quest
  or flag is let off only if the rules list it with nothing given or taken.
- The inventory has no item from a quest or flag that's still to come, unless it's a common one.
- Each quest that's done, and each flag that's set, has its unlocks.

A recovery first gives each combination the unlocks that it lacks, down any chain or loop of flags,
and then judges it. A flag that gives or takes items, or that the rules don't list, still needs its
receipt, or the combination fails. So if an update adds such an unlock to a finished quest, a
recovery can't keep that quest until the game has set the flag and saved, unless a repair can pay for
the flag. An undamaged save gains nothing, and `save` refuses one that lacks an unlock.

An item that's handed over partway through a quest needs a flag for that step, which `gives` or
`takes` it. Otherwise a recovery can keep the step and lose the item, or the reverse.

## Repairs

`load --repair` restores a damaged section from the intact ones. It makes no difference to an
undamaged save, or to one that's been rebuilt already, so pass it on every load or on none.

**Quests and flags come back from receipts.** If a generation's quest log is damaged and its
inventory is intact, a stand-in takes the log's place in the search. Its `done` is that inventory's
receipts. Its other members and its time are those of the newest older log that's intact, or are
absent if there's none. The same goes for the world and its `flags`. With no older one to go by, the
notice says that we "had to rebuild it without its details". So does that of any later rebuild which
uses that log or world, with or without `--repair`.

**Rewards are paid again.** A quest or flag may state its exact effect, as in
`"pays": {"gold": 30, "iron_key": 1}`, or `{"iron_key": -1}` for a door that takes the key. That has
to name every item that it gives or takes and no other, positive only if given and negative only if
taken. Amounts are whole numbers, with no point or exponent. Otherwise both commands exit with 2.

Once a combination has its unlocks, its inventory is paid one net sum for all the quests and flags
that still need a receipt, and gets those receipts. An item that this leaves at zero is dropped.
Then the combination is judged as usual.

The limits:
- The game has to cope with a finished quest that its log still shows as active, and with a log or a
  world that has nothing but `done` or `flags`.
- A combination fails if something that needs paying has no `pays`, as with random loot. It also
  fails if a count would end below zero or above 2^63 - 1, or if the inventory already holds one of
  those rewards that isn't common. The search then goes on to older sections.
- A payment is never taken back. What was found, bought or spent since an older inventory was saved
  isn't restored.
- With no intact inventory, nothing can be recovered. `--start-over` applies only if no repair fits.
- A repair trusts `pays`, and `save` doesn't check it against what the game paid.
- An earlier version of this program exits with 6 if it has to read a repaired generation.

## Top-ups

So that a recovered player has enough to play on, the rules may give minimums, beside `common_items`:

```json
"at_least": { "arrow": 20, "torch": 1 }
```

Each is a whole number from 1 up, written as in `pays`. An item that any quest or flag gives can only
have one if it's in `common_items`, though an item that's only taken always can. Otherwise both
commands exit with 2, and name the item.

Whenever `load` rebuilds a save, with either option or none, it raises each count that's below its
minimum to that minimum, and the new generation holds those counts. An item that the inventory lacks
goes at its end, in the order of `at_least`. This comes after the combination has been chosen and
paid, so it can't cover that payment. It has no entry in `lost` and no line in the notice. An
undamaged save isn't topped up, and `save` accepts counts below the minimum.

The limits:
- A reward is only known to be one if a quest or flag lists it in `gives`. Any other item can be given
  a minimum, and is then topped up.
- Once they're saved, topped-up items are like any others. A later repair can take a payment from
  them, and so keep a quest or flag that it otherwise couldn't. A later rebuild can list them as lost.
- An earlier version of this program exits with 2 if the rules have `at_least`.

## What it gets back

`load` prints `{"save": …, "lost": […], "notice": […]}`. `notice` has the lines for the player, which
also go to standard error. `lost` has the same facts, for a game to translate:

| `kind` | Members | Meaning |
|-|-|-|
| `damaged` | `section`, `back_to` | It couldn't be read. Without `back_to`, it starts out blank, apart from what's restored or topped up |
| `rolled_back` | `section`, `back_to` | It was intact, but didn't fit with the others. Gaining unlocks, being paid or being topped up doesn't count |
| `restored` | `section` | It's a stand-in, an inventory that was paid, or a log or world that an earlier repair made from receipts alone. This follows the section's own entry, if it has one |
| `quest`, `flag` | `id` | It's no longer done, or no longer set |
| `item` | `id`, `had`, `has` | There are fewer than in the last inventory that could be read, or than a notice that's passed on said, both before and after any payment and top-up. `has` is the final count |

| Exit code | Meaning |
|-|-|
| 0 | Saved or loaded |
| 1 | The save isn't valid or breaks the rules, and wasn't saved |
| 2 | The command line or the rules are wrong, or the rules' path is missing, invalid, forbidden or a folder |
| 3 | A file or the output failed, as on a full disk or with a read error on the rules. Try again |
| 4 | There's no save yet |
| 5 | No progress can be recovered. `--start-over` then gives blank progress, with the preferences and any top-up |
| 6 | The save needs a newer version of this program |

If the folder can't be synced, as on a disk that has gone read-only, an undamaged save still loads,
with a warning on standard error. A save or a rebuild exits with 3.

## On the disk

Each generation is a new file, which is written as `.salvage-draft`, synced and renamed, with the
folder locked. It's named for its number, which is a count followed by nine random digits, so the
second might be `2830417562.save`. Every section repeats the number. That gives away a stale block
from another slot or an interrupted save, but for a chance of one in a billion. A rebuild only adds
a file, so the folder can hold more than five until the next `save` leaves the newest five.

No draft is ever loaded. Each save or rebuild first removes those that interrupted runs have left. If
one can't be removed, it's left alone, with a warning on standard error that isn't part of `notice`.
The new draft then takes the first free name of `.salvage-draft`, `.salvage-draft-2`,
`.salvage-draft-3` and so on.

Each section starts a 4 KiB block of its own and has a CRC-64 (src/frames.stet), so a bad block
costs one section, even if the disk refuses to read it. Each section of a rebuilt save carries a
copy of its notice. The checksums catch accidents, and not cheating.

When a read or an open has failed three times, the loader waits one second, and tries up to three
times more. It waits at most once for each file, and never for a wrong checksum. Of the errors that
last longer, only EIO, EBADMSG, EUCLEAN and a listed file that's missing count as damage, and can take
progress back. Any other, such as a shortage of memory, stops the load with exit code 3, whatever its
options, and nothing is written.

## File formats

The files have changed five times. They have no version mark, and this program reads all of them.

| Format | What's new in it |
|-|-|
| 1 | This was the first. A generation's number is a plain count, as in `000007.save`. A rebuilt save keeps the receipts of the inventory that it chose, and has one copy of its losses, after the sections. |
| 2 | A rebuilt save has receipts for its own quests and flags. |
| 3 | Each section of a rebuilt save has a copy of the losses too. |
| 4 | A generation's number ends in nine random digits. |
| 5 | The losses can list a section as `restored`, and a repair can make a quest log or a world from receipts alone. A later rebuild may copy such a section without listing it. |
| 6 | Every rebuild that uses such a section lists it as `restored`. This is what's written today. |

## What's proved, and what's tested

The proofs start from the rules as they were parsed, the names in the folder and the sections that
were read from each file. They end at the save and the losses that `load` returns, and at the calls
that write and remove files. So "intact" below means that a section was read and passed its checks.
A good section can count as damaged if reading it kept failing, as with EIO.

Proved:
- **What's saved** (src/main.stet). `save` only succeeds once all four sections, as they were parsed
  from its input, have been written and synced. In whatever `save` or `load` writes, the sections fit
  together (see "What the game hands over"), and the receipts list just that save's quests and flags.
- **What loads** (src/loader.stet).
  - An undamaged newest save is returned as it was read, and nothing is written. `load` first tries
    to sync the folder, and goes on if that fails.
  - Otherwise every generation is read. The player gets the newest intact preferences, and the most
    recent progress that fits together once it has its unlocks: the newest quests, then the newest
    inventory, then the newest world. That save has been topped up, written and synced.
  - The search includes stand-ins and payments with `--repair`, and never without it.
  - `load` only starts over if `--start-over` is set and nothing fits. It only says that nothing can
    be recovered if nothing fits, and that there's no save if it found no folder or no generation.
- **Top-ups** (src/top_ups.stet, src/fair_top_ups.stet).
  - Each count that's below its minimum is raised to just that, and nothing else changes.
  - Rules that give a minimum to a reward that isn't common are refused (src/rules.stet).
  - From the same files, the minimums make no difference to which quests and flags are recovered, or
    to whether anything fits. That's for one recovery: a later repair can spend topped-up items, and
    so keep a quest that it otherwise couldn't.
- **Rewards are fair** (src/fair_rewards.stet, src/fairness.stet, src/fair_repairs.stet). This is
  proved of the save that `load` returns, for every reward that the rules list and that isn't common,
  and for any other item that has no minimum. For an item with a minimum, it's proved of the count
  before the top-up, which is extra.
  - A player who finishes everything after a recovery without `--repair` has been paid each reward
    once, even if they've spent it or the rules leave its quest out. That supposes that the game paid
    correctly, and that a quest or flag which the rules list with no items moves none.
  - With or without `--repair`, the player has the `pays` of just the quests and flags that they now
    have, on top of what else the chosen inventory held. One that may move items and has no `pays` is
    kept if and only if that inventory has its receipt. This holds through any number of rebuilds
    under the same rules.
  - If the newest inventory is intact and the rules haven't changed, `--repair` finds just the quests,
    flags and counts that were saved with that inventory.
  - A player who starts over holds none of those rewards.
- **Unlocks are kept, and no progress is made up** (the same files). After a recovery, each finished
  quest has all its unlocks, down any chain of flags. Each finished quest comes from an intact log or
  an intact inventory's receipts. Each flag comes from the chosen world or stand-in, or is an unlock
  that follows from those quests and flags.
- **Payments** (src/payment_rules.stet). A payment changes each count by just the net sum that's
  owed, and is refused only for the reasons under "Repairs". Rules whose `pays` has a missing item, an
  extra one or a wrong sign are refused (src/rules.stet).
- **The losses** (src/loss_rules.stet). A rebuild lists just these, and each `has` and `back_to` is
  true of the rebuilt save:
  - Each section of the newest generation that was damaged or had to be replaced. Gaining unlocks,
    being paid or being topped up doesn't count.
  - Each quest, flag and item that the player had and now lacks, going by the newest intact section
    that shows those. So an item that was only in a damaged inventory isn't named. Nor is one that's
    short only because a payment took it.
  - As restored, each stand-in that it used and an inventory that it paid.
  - As restored too, a log or a world that it used and that has no time, if its own generation lists
    it so, or if it's a log with a finished quest. A world with no time may also be listed if it has
    just the flags of such a world. Finding those copies is only tested.
  - Whatever still applies from the newest generation's own list, if that was a rebuild too.
- **What's removed** (src/main.stet). `load` never removes or changes a generation. `save` removes one
  only after a later one has been written and synced, and only if that makes at least five later ones,
  whether or not they're damaged. Nothing else changes or removes one.
- **Drafts** (src/store.stet). Failing to remove a draft never fails a save or a rebuild, and that
  draft's name isn't then used. No name that a draft is written under is read as a generation's.
- **Waiting** (src/bad_blocks.stet). Reading a file waits at most once, however many blocks are bad.

Checked on every load:
- Each section's checksum and generation number.
- That a save's quests and flags agree with its receipts, unless it's a rebuilt one.

Only tested:
- That the rules and the save are read correctly from their JSON.
- Opening the folder, reading its files and their names, and telling intact sections from damaged
  ones. The tests flip a bit in every byte of a file, cut it at every length, put in stale blocks and
  fail reads.
- That an error of up to a second loses nothing, unless its file has already had its wait, and that
  a wrong checksum isn't waited for.
- That an error which says nothing about the data costs no progress. The tests fail an open and a read
  with each of Linux's errors.
- That the JSON which is written and printed reads back as the save and the losses that were proved.
- That a rebuilt save's notice lasts for as long as any of its sections does.
- The notice's wording and order, the warnings, the command line and the exit codes.
- The order of topped-up items, and that a refused minimum's item is named.
- That a valid save is accepted, and that old generations and drafts do get found and removed.
- That `load` stops with exit code 3 or 6 only when a file calls for it, that no loss is listed twice,
  and that the preferences are empty if none are intact.
- All of it together. The example game, and games with drawn rules, are played through the real
  commands with damage between sessions. What loads is compared with a model that counts what's in
  the player's bag, and in a drawn game so are the lost quests, flags and items. Drawn games also
  use `--repair` and minimums, and check which sections were restored, and that only a game that
  started over is told that its log or world starts afresh.
- Kills, power cuts, a full or failing disk and commands that run at once, on a simulated machine.
  test/run.sh tries locks, kills and a save with 200,000 quests on a real disk, and test/errors.sh
  has real system calls fail, if strace is there.

Not caught:
- A newest generation whose very name is gone from the folder. The one before it loads with no notice.
- In a file from an earlier version, with no random digits in its name: a stale block with the same
  number, if it agrees with the receipts or the file is a rebuilt one. Five saves replace those files.
- In a rebuilt save from an early version, with no receipts of its own: a stand-in can lack a quest
  or flag that moves no items. A repair goes by the receipts, and adds nothing from older sections.
- A world made from receipts alone that an earlier version copied without listing it as restored, if
  the original is gone or has other flags. It passes for a blank one, and is said to start afresh.
