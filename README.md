# salvage

salvage keeps a game's saves safe on Linux. If a device loses power in the middle of a save, or its
storage goes bad, the player could lose all their progress. salvage rebuilds a damaged save from the
intact parts of several recent ones, and tells the player what was lost. It only puts parts together
if that gives the player no reward twice, and leaves none out of reach.

The game runs one command to save, and another to load:

    salvage save FOLDER --rules RULES < SAVE
    salvage load FOLDER --rules RULES [--repair] [--start-over]

Before you ship a game with it, read [Limits](#limits), which starts with what the game must do.

## Try it

Run these commands from the top of the project. They build the program as tmp/main, save a game
before and after a quest, wipe the newer save's inventory, and load.

```sh
stet build
rm -rf tmp/slot tmp/copy
tmp/main save tmp/slot --rules example/rules.json < example/before.json
tmp/main save tmp/slot --rules example/rules.json < example/after.json
dd if=/dev/zero of="$(ls tmp/slot/2*.save)" bs=4096 seek=1 count=1 conv=notrunc status=none
cp -R tmp/slot tmp/copy
tmp/main load tmp/slot --rules example/rules.json > tmp/loaded.json
```

The load prints this notice for the player, with the time of your own first save:

```text
Your save was damaged, so we rebuilt it from what we could recover.
To keep your quest log in step with the rest, we went back to 8 Jan 2027, 12:00 UTC.
We couldn't read your latest inventory, so we went back to 8 Jan 2027, 12:00 UTC.
Quest to finish again: Rats in the Cellar
```

The quest's reward went with the inventory, so the quest is offered again. In tmp/loaded.json, the
player is still in the cellar, with the volume turned down. Now load the copy with `--repair`:

```sh
tmp/main load tmp/copy --rules example/rules.json --repair > tmp/loaded.json
```
```text
Your save was damaged, so we rebuilt it from what we could recover.
We couldn't read your latest inventory, so we went back to 8 Jan 2027, 12:00 UTC.
We brought your inventory up to date with your progress.
```

This time the older inventory was paid the quest's reward, so example/after.json has come back
whole.

## Terms

- A save has four **sections**: the quest log, the inventory, the world and the preferences. The
  first three are the player's progress. Each has its own checksum, so one can be damaged while the
  others are intact.
- A **flag** is something that has happened in the world, such as an opened chest or an unlocked
  area.
- A **generation** is one save, in a file of its own. Each `save` adds one to the player's folder,
  and keeps the newest five.
- A **receipt** records that an inventory has been paid for a quest or a flag. salvage stores one
  with each inventory for every quest and flag of its save. The items alone couldn't show that,
  since gold from a quest looks like any other gold, and gets spent.
- A **stand-in** is a quest log or a world that `--repair` makes from receipts, to take the place of
  a damaged one.
- A **common item** is one that the studio says can be had in more than one way, such as gold. Any
  other item that a quest or a flag gives is a **unique reward**.

## What the game hands over

**A save** is JSON, like example/after.json. salvage reads `quests.done`, `inventory.items` and
`world.flags`. It keeps the sections' other members, and the preferences, as they came.

**The rules** are JSON, like example/rules.json. They describe the game's `quests` and `flags`. Each
of those may have a `title`, the items that it `gives` and `takes`, the flags that it `unlocks`, and
the exact amounts that it `pays` (see [Repairs](#repairs)). The rules may also list `common_items`,
give `item_titles` for the notice, and set minimums in `at_least` (see [Top-ups](#top-ups)). They're
refused if they give an item two sources without making it common.

A quest log, an inventory and a world **fit together** when all of these are true:

- The inventory has receipts for just the quests that are done and the flags that are set. A quest
  or flag is let off only if the rules list it with nothing given or taken.
- The inventory has no unique reward from a quest or flag that's still to come.
- Each quest that's done, and each flag that's set, has its unlocks.

`save` refuses a save whose sections don't fit together, so that it can't push out the generations
that a recovery could use.

## How a save is recovered

If the newest generation is undamaged, `load` returns it as it is, even if an update has changed the
rules. Otherwise it searches the intact sections of every generation for the most recent combination
that fits together, by the rules that it's given. That means the newest quest log, then the newest
inventory, and then the newest world. Before it judges a combination, it gives the world the unlocks
that it lacks, down any chain or loop of flags.

It adds the newest intact preferences, or empty ones if there are none, and writes the rebuilt save
as a new generation. The damaged files stay as they are.

If nothing fits, `load` changes nothing, since the player may have a copy elsewhere. With
`--start-over`, it gives the player blank progress instead, with their preferences and any top-up.

### Repairs

`load --repair` restores a damaged section from the intact ones, in two ways. It makes no difference
to an undamaged save, or to one that's been rebuilt already, so pass it on every load or on none.
`--start-over` then applies only if no repair fits.

**Quests and flags come back from receipts.** If a generation's quest log is damaged and its
inventory is intact, a stand-in takes the log's place in the search. Its `done` is that inventory's
receipts. Its time and its details, which are its other members, are those of the newest older log
that's intact. The same goes for the world and its `flags`. With no older one to go by, the stand-in
has no time or details, and the notice says that we "had to rebuild it without its details". So does
the notice of any later rebuild that uses that log or world, with or without `--repair`.

**Missing rewards are paid.** A quest or flag may state its exact effect, as in
`"pays": {"gold": 30, "iron_key": 1}`, or `{"iron_key": -1}` for a door that takes the key. That has
to name every item that it gives or takes and no other, positive only if given and negative only if
taken. Amounts are whole numbers, with no point or exponent. Otherwise both commands exit with 2.

Once a combination has its unlocks, its inventory is paid one net sum for all the quests and flags
that still need a receipt, and gets those receipts. An item that this leaves at zero is dropped.
Then the combination is judged as usual. The search passes it over if something that needs paying
has no `pays`, if a count would end below zero or above 2^63 - 1, or if the inventory already holds
a unique reward that it would be paid.

### Top-ups

So that a recovered player has enough to play on, the rules may give minimums:

```json
"at_least": { "arrow": 20, "torch": 1 }
```

Each is a whole number from 1 up, written as in `pays`. A unique reward can't have one, though a
common item can, and so can an item that's only taken. For a wrong minimum, both commands exit with
2 and name the item.

Whenever `load` rebuilds a save, with either option or none, it raises each count that's below its
minimum to that minimum, and the new generation holds those counts. An item that the inventory lacks
goes at its end, in the order of `at_least`. This comes after the combination has been chosen and
paid, so it can't cover that payment. It has no entry in `lost` and no line in the notice. An
undamaged save isn't topped up, and `save` accepts counts below the minimum.

## What the game gets back

`load` prints `{"save": …, "lost": […], "notice": […]}`. `notice` has the lines for the player,
which also go to standard error. `lost` has the same facts, for a game to translate:

| `kind` | Members | Meaning |
|-|-|-|
| `damaged` | `section`, `back_to` | The newest copy of the section couldn't be read. |
| `rolled_back` | `section`, `back_to` | It was intact, but didn't fit with the others. Gaining unlocks, being paid or being topped up doesn't count. |
| `restored` | `section` | It's a stand-in, an inventory that was paid, or a log or world that an earlier repair made from receipts alone. This follows the section's own entry, if it has one. |
| `quest`, `flag` | `id` | It's no longer done, or no longer set. |
| `item` | `id`, `had`, `has` | The player has fewer than they had, both before and after any payment and top-up. `had` comes from the last inventory that could be read, or from an earlier notice that's passed on. `has` is the final count. |

`back_to` is when the game saved the copy that's now in use. If it's missing, that copy either began
blank or was made from receipts alone.

| Exit code | Meaning |
|-|-|
| 0 | The game was saved or loaded. |
| 1 | The save isn't valid or breaks the rules, and wasn't saved. |
| 2 | The command line or the rules are wrong, or the rules' path is missing, invalid, forbidden or a folder. |
| 3 | A file or the output failed, as on a full disk or with a read error on the rules. Try again. |
| 4 | There's no save yet. |
| 5 | No progress can be recovered, and `--start-over` wasn't given. |
| 6 | The save needs a newer version of this program. |

If the folder can't be synced, as on a disk that has gone read-only, an undamaged save still loads,
with a warning on standard error. A save or a rebuild that can't be written and synced exits with 3.

## Limits

### What a game must do

- Let one `save` end before starting another, or the earlier can become the newest.
- Don't replace the folder during a command, as a cloud restore might. A save can then be lost,
  though it exits with 0.
- Give a new game its own folder, or a recovery can mix it with the old one.
- Keep backups out of the folder. A file that's named like a generation, such as `20270108.save`, is
  taken for one, and can be removed. Other files are left alone, unless they have a draft's name
  (see [On the disk](#on-the-disk)).
- Put every item in the inventory section, even one in a stash, since the rules can't see it
  anywhere else.
- Set a flag for any step of a quest that hands over an item, and have the rules say that the flag
  `gives` or `takes` it. Otherwise a recovery can keep the step and lose the item, or the reverse.
- Give a daily quest a new id each day, since each quest and each flag pays once.
- List every reward in the rules. The promise of no second copy covers only the rewards that a quest
  or flag lists in `gives`. Any other item can be given a minimum, and is then topped up.
- If you use `--repair`, cope with a finished quest that its log still shows as active, and with a
  log or a world that has nothing but `done` or `flags`.
- After an update changes the rules, bring the loaded save up to date before you save it. An
  undamaged save gains no unlocks, and `save` refuses one that lacks any.

### Updates

- An update that makes an item which the player holds a unique reward can stop every recovery,
  unless the item is made common.
- An unlock still needs its receipt if it gives or takes items, or if the rules don't list it. So if
  an update adds such an unlock to a finished quest, a recovery can't keep that quest until the game
  has set the flag and saved, unless a repair can pay for the flag.
- `save` goes ahead over a generation in a newer format, with no warning, and becomes the newest.
- An older version of this program can't read all that this one writes (see
  [File formats](#file-formats)). One from before format 3 exits with 6 if it has to read a rebuilt
  generation, and one from before format 5 does for a repaired one. A version from before top-ups
  exits with 2 if the rules have `at_least`.

### What a recovery can't do

- With no intact inventory, no progress can be recovered.
- A repair can't pay for a quest or flag that has no `pays`, such as one with random loot.
- A repair trusts `pays`, and `save` doesn't check it against what the game paid.
- A payment is never taken back. What was found, bought or spent since an older inventory was saved
  isn't restored.
- `--repair` keeps a quest even if only a much older inventory can pay for it, so it can cost more
  items than a plain load would.
- A stand-in's details can come from a log that an earlier recovery gave up.
- Once they're saved, topped-up items are like any others. A later repair can take a payment from
  them, and so keep a quest or flag that it otherwise couldn't. A later rebuild can list them as
  lost.
- An interrupted save can leave a draft of its file. Even a complete draft is removed unused.

### What isn't noticed

- Missing storage or a dangling link reads as no save yet, so `load` exits with 4.
- If the newest generation's very name is gone from the folder, the one before it loads with no
  notice.
- The checksums catch accidents, and not cheating.
- In a file of formats 1 to 3, a stale block from a deleted file with the same number passes as
  good, if it agrees with the receipts or the file is a rebuilt one.
- A stand-in for a rebuilt save of format 1 can lack a quest or flag that moves no items. A repair
  goes by the receipts, and adds nothing from older sections.
- In format 5, a world that was made from receipts alone may have been copied without being listed
  as restored. If the original is gone or has other flags, the copy passes for a blank world, and is
  said to start afresh.

### Speed and messages

- A file is read whole, however long damage has made it, so a load can run out of memory.
- A disk that's slow to fail makes a slow load, since each bad block is tried up to six times.
- The message for a wrong amount garbles an item's name that has JSON escapes, such as `\u00e9`.

## On the disk

Each generation is a new file, which is written as a draft named `.salvage-draft`, and then synced
and renamed, with the folder locked. It's named for its number, which is a count followed by nine
random digits, so the second might be `2830417562.save`. Every section repeats the number. That
gives away a stale block from another folder or an interrupted save, but for a chance of one in a
billion. A rebuild only adds a file, so the folder can hold more than five until the next `save`.

No draft is ever loaded. Each save or rebuild first removes those that interrupted runs have left.
If one can't be removed, it's left alone, with a warning on standard error that isn't part of
`notice`. The new draft then takes the first free name of `.salvage-draft`, `.salvage-draft-2`,
`.salvage-draft-3` and so on.

Each section starts a 4 KiB block of its own and has a CRC-64 (src/frames.stet), so a bad block
costs one section, even if the disk refuses to read it. Each section of a rebuilt save carries a
copy of its notice. The checksums catch accidents, and not cheating.

When a read or an open has failed three times, salvage waits one second, and tries up to three times
more. It waits at most once for each file, and never for a wrong checksum. Of the errors that last
longer, only EIO, EBADMSG, EUCLEAN and a listed file that's missing count as damage, and can take
progress back. Any other, such as a shortage of memory, stops the load with exit code 3, whatever
its options, and nothing is written.

## File formats

The files have changed five times. They have no version mark, and this program reads all of them.

| Format | What's new in it |
|-|-|
| 1 | This was the first. A generation's number is a plain count, as in `000007.save`. A rebuilt save keeps the receipts of the inventory that it chose, and has one copy of its losses, after the sections. |
| 2 | A rebuilt save has receipts for its own quests and flags. |
| 3 | Each section of a rebuilt save has a copy of the losses too. |
| 4 | A generation's number ends in nine random digits. |
| 5 | The losses can list a section as `restored`, and a repair can make a quest log or a world from receipts alone. A later rebuild may copy such a section without listing it. |
| 6 | Every rebuild that uses such a section lists it as `restored`. This is what's written today. |

## What's proved, and what's only tested

salvage is written in Stet, whose compiler proves the claims in its source for every input. The
proofs start from the rules as they were parsed, the names in the folder and the sections that were
read from each file. They end at the save and the losses that `load` returns, and at the calls that
write and remove files. So "intact" below means that a section was read and passed its checks. A
good section can count as damaged if reading it kept failing, as with EIO.

### Proved

- **What's saved** (src/main.stet). `save` only succeeds once all four sections, as they were parsed
  from its input, have been written and synced. In whatever `save` or `load` writes, the sections
  fit together, and the receipts list just that save's quests and flags.
- **What loads** (src/loader.stet).
  - An undamaged newest save is returned as it was read, and nothing is written. `load` first tries
    to sync the folder, and goes on if that fails.
  - Otherwise every generation is read. The player gets the newest intact preferences, and the most
    recent progress that fits together once it has its unlocks: the newest quests, then the newest
    inventory, then the newest world. That save has been topped up, written and synced.
  - The search includes stand-ins and payments with `--repair`, and never without it.
  - `load` only starts over if `--start-over` is set and nothing fits. It only says that nothing can
    be recovered if nothing fits, and that there's no save if it found no folder or no generation.
- **Top-ups** (src/top_ups.stet, src/fair_top_ups.stet).
  - Each count that's below its minimum is raised to just that, and nothing else changes.
  - Rules that give a minimum to a unique reward are refused (src/rules_file.stet).
  - From the same files, the minimums make no difference to which quests and flags are recovered, or
    to whether anything fits. That's for one recovery: a later repair can spend topped-up items, and
    so keep a quest that it otherwise couldn't.
- **Rewards are fair** (src/fair_rewards.stet, src/fair_repairs.stet). This is proved of the save
  that `load` returns, for every unique reward and for any other item that has no minimum. For an
  item with a minimum, it's proved of the count before the top-up, which is extra.
  - A player who finishes everything after a recovery without `--repair` has been paid each reward
    once, even if they've spent it or the rules leave its quest out. That supposes that the game
    paid correctly, and that a quest or flag which the rules list with no items moves none.
  - With or without `--repair`, the player has the `pays` of just the quests and flags that they now
    have, on top of what else the chosen inventory held. One that may move items and has no `pays`
    is kept if and only if that inventory has its receipt. This holds through any number of rebuilds
    under the same rules.
  - If the newest inventory is intact and the rules haven't changed, `--repair` finds just the
    quests, flags and counts that were saved with that inventory.
  - A player who starts over holds none of those rewards.
- **Unlocks are kept, and no progress is made up** (src/fair_progress.stet). After a recovery, each
  finished quest has all its unlocks, down any chain of flags. Each finished quest comes from an
  intact log or an intact inventory's receipts. Each flag comes from the chosen world or stand-in,
  or is an unlock that follows from those quests and flags.
- **Payments** (src/payment_rules.stet). A payment changes each count by just the net sum that's
  owed, and is refused only for the reasons under "Repairs". Rules whose `pays` has a missing item,
  an extra one or a wrong sign are refused (src/rules_file.stet).
- **The losses** (src/loss_rules.stet). Each `has` and `back_to` is true of the rebuilt save, and a
  rebuild lists just what follows.
  - It lists each section of the newest generation that was damaged or had to be replaced. Gaining
    unlocks, being paid or being topped up doesn't count.
  - It lists each quest, flag and item that the player had and now lacks, going by the newest intact
    section that shows those. So an item that was only in a damaged inventory isn't named. Nor is
    one that's short only because a payment took it.
  - It lists as restored each stand-in that it used, and an inventory that it paid.
  - It does the same for a log or a world that has no time, if its own generation lists it so, or if
    it's a log with a finished quest. A world with no time may also be listed if it has just the
    flags of such a world. Finding those copies is only tested.
  - It passes on whatever still applies from the newest generation's own list, if that was rebuilt
    too.
- **What's removed** (src/main.stet). `load` never removes or changes a generation. `save` removes
  one only after a later one has been written and synced, and only if that makes at least five later
  ones, whether or not they're damaged. Nothing else changes or removes one.
- **Drafts** (src/store.stet). Failing to remove a draft never fails a save or a rebuild, and that
  draft's name isn't then used. No name that a draft is written under is read as a generation's.
- **Waiting** (src/bad_blocks.stet). Reading a file waits at most once, however many blocks are bad.

### Checked on every load

Each section's checksum and generation number are checked as it's read. So is the agreement of a
save's quests and flags with its receipts, unless it's a rebuilt one.

### Only tested

- The rules and the save are read correctly from their JSON. Valid ones are accepted, and rules that
  give a unique reward twice are refused.
- The folder is opened, its files and their names are read, and intact sections are told from
  damaged ones. The tests flip a bit in every byte of a file, cut it at every length, put in stale
  blocks and fail reads.
- An error of up to a second loses nothing, unless its file has already had its wait. A wrong
  checksum isn't waited for.
- An error that says nothing about the data costs no progress. The tests fail an open and a read
  with each of Linux's errors.
- The JSON that's written and printed reads back as the save and the losses that were proved.
- A rebuilt save's notice lasts for as long as any of its sections does, and no loss is listed
  twice.
- The notice's wording and order, the warnings, the command line and the exit codes are as
  described. `load` stops with exit code 3 or 6 only when a file calls for it.
- Topped-up items come in the right order, and a refused minimum's item is named.
- Old generations and drafts do get found and removed.
- The preferences are empty if none are intact.
- It all works together. The example game, and games with randomly drawn rules, are played through
  the real commands with damage between sessions. What loads is compared with a model that counts
  what's in the player's bag, and in a drawn game so are the lost quests, flags and items. Drawn
  games also use `--repair` and minimums, and check which sections were restored, and that only a
  game that started over is told that its log or world starts afresh.
- It copes with kills, power cuts, a full or failing disk and commands that run at once, on a
  simulated machine. test/run.sh tries locks, kills and a save with 200,000 quests on a real disk,
  and test/errors.sh has real system calls fail, if strace is there.

## Working on it

`stet prove --thorough` proves the claims, and `stet test --thorough --scripts` runs the tests.
NOTES.md has the rules that must always hold, and the finer points that this page leaves out.

Start reading at `load` in src/loader.stet, whose first comment says where each guarantee of
fairness is proved. It calls the search in src/rebuild.stet, which judges sections with
src/consistency.stet, and then src/top_ups.stet and src/losses.stet. A module's tests are beside it,
and src/end_to_end/ has those that run the whole program, by subject.
