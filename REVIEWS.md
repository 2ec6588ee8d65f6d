# Reviews

## 8 January 2027, at 94f1092

Two bugs, both in code that isn't proved. I found none in the search, the payments or the top-up.

### Bugs

**1. A shortage of memory counts as damage, and takes an intact save's progress back.** Save
example/before.json and then example/after.json to tmp/slot, and have the newer file's reads fail
with ENOMEM. I injected the error, which has to outlast the one-second wait:

```sh
strace -o /dev/null -P "$(realpath tmp/slot/2*.save)" -e inject=pread64:error=ENOMEM \
  tmp/main load tmp/slot --rules example/rules.json
```

- It should exit with 3 and write nothing, so that the next load returns after.json. NOTES.md says:
  "Only an I/O error can make a block or a file count as damaged. Any other failure, such as a lack
  of permission, stops the load." EACCES does stop it.
- It exits with 0, lists all four sections as damaged, and writes before.json as a third generation.
  Later loads return that too, even with `--repair`, though the error has passed and the second file
  is intact. The player has lost the rats quest, 30 gold, the key and their newest preferences.
- ENOKEY (encrypted storage that's still locked) does the same, and so does either error on the open.
  If both files give ENOMEM, `--start-over` leaves the player with no progress at all.

**2. The message for a wrong amount garbles an item's name if the JSON has escapes.** This is minor.
Load with the rules `{"quests":{},"at_least":{"\u00e9p\u00e9e":0}}`, which is how Python writes épée.

- It should exit with 2, "naming the item", as the ticket says and as it does for épée in plain UTF-8.
- It exits with 2, and says `"at_least.\x5cu00e9p\x5cu00e9e" must be at least 1`. That's neither the
  name nor its spelling in the file. An amount of 1.5 in `pays` does the same.

### For the owner to decide

I saw each of these. They look deliberate or aren't ruled out, but could hurt a player.

1. **A top-up gives back a unique reward that was spent.** Add `"at_least": {"iron_key": 1}` to the
   example's rules, save with the rats done, the vault open and no key, and wipe the preferences. The
   player gets a second key, and isn't told. Before the rats are done they get none, though the ticket
   says to top up each count. This is NOTES.md's first question.
2. **Over two recoveries, the minimums can change which quests come back.** A quest `boat` has
   `"pays": {"gold": -50}`. Save with 10 gold, wipe the preferences and load. Then save with `boat`
   done, wipe the inventory and repair. With a minimum of 50 gold `boat` is kept, and with none it's
   lost. This is NOTES.md's second question.
3. **After an update to the rules, damaged preferences can cost all progress.** Save five times with
   a torch, add a new quest that `gives` a torch without making it common, and wipe the newest
   preferences. `load --repair` exits with 5, though every progress section is intact. So it does if
   the ferry gains an unlock that the rules don't list. README.md warns only of the second.
4. **A stand-in can take its details from a log that was already given up.** Save with the dragon
   active, and then done. Wipe the inventory and repair, which makes it active again. Wipe the rebuilt
   quest log and repair: the dragon is now neither done nor active, though the first save's log is
   intact. That follows the ticket's "newest older intact log".
5. **A folder that's a link to missing storage reads as "no save yet".** `load` exits with 4 on a
   dangling link, as with an unmounted card, so a game would offer a new start. `save` exits with 3.
6. **One unreadable old generation blocks a recovery that doesn't need it.** With the oldest of three
   replaced by a symbolic link and the newest preferences wiped, `load` exits with 3, even with
   `--start-over`.
7. **A file whose length is damaged is read whole.** Grown to 2 GiB, the newest save needs 2 GiB of
   memory to load. With 1 GiB, `load` stops with code 102 and never tries the older saves.
8. **`save` goes ahead over a save in a newer format.** After `load` exits with 6, a `save` succeeds
   and becomes the newest generation, with no warning.
9. **Known gaps, which are as README.md says.** If the newest file is deleted, the one before loads
   with no notice. A stale inventory with matching receipts loads as good from an earlier version's
   file. The owner has accepted two more: an item that's handed over with no flag can be lost, and an
   early rebuilt save's stand-in can lack a quest.

### What else I tried

All of this went through the built program, and was right:
- Odd JSON: NUL, half a surrogate pair, a byte order mark, duplicate keys, members named like the
  loader's own, huge numbers, nesting up to the limit of 10,000, and wrong minimums of each kind.
- A file cut at 245 lengths, doubled, shifted, joined to another slot's or given its blocks, with and
  without `--repair`. A file replaced or cut while it was being read.
- Links, a pipe and a folder in place of a generation, a link in place of the slot or the draft, a
  backup copy in the slot, `load` piped into `save`, full output, too few file descriptors and failed
  syncs.
- Top-ups with payments, `--start-over` and repeated rebuilds. Twenty repairs at once, and sixty
  mixed saves and loads.
- A million quests, flags, items or preferences, a 300 MB world, and a quest that pays 200,000 items.
  No command that I timed took more than four seconds.

## 8 January 2027, at 009000f

A second review of the same code, which looks where the first didn't. Two more bugs, both minor, and
neither loses data. The first point for the owner does.

### Bugs

**1. The player is told that their quest log starts afresh, when it has all their finished quests.**

```sh
rules="--rules example/rules.json"
tmp/main save tmp/slot $rules < example/after.json
dd if=/dev/zero of="$(ls tmp/slot/1*.save)" bs=4096 count=1 conv=notrunc status=none
tmp/main load tmp/slot $rules --repair
tmp/main save tmp/slot $rules < example/after.json
truncate -s 0 tmp/slot/3*.save
tmp/main load tmp/slot $rules --repair
```

- The last load rightly returns ferry and rats as done, so it shouldn't report the log as blank.
  README.md says: "Without `back_to`, it starts out blank, apart from what's restored or topped up".
- It lists `{"kind":"damaged","section":"quests"}`, with no `back_to` and no `restored`. All that the
  player hears of their quests is "We couldn't read your latest quest log, so we had to start afresh."
- The world does the same. So does `rolled_back`, if the second `save` has the dragon done and only
  its inventory is wiped.

**2. A read error on the rules file is reported as wrong rules.** With any save in tmp/slot:

```sh
strace -o /dev/null -P "$(realpath example/rules.json)" -e inject=read:error=EIO:when=1 \
  tmp/main load tmp/slot --rules example/rules.json
```

- It should exit with 3, "A file or the output failed… Try again". The rules are right, only one read
  failed, and a second try works.
- It exits with 2, "The command line or the rules are wrong", so a game has no reason to try again.
  `save` does the same.

### For the owner to decide

I saw each of these. Nothing rules them out, but they could hurt a player.

1. **If two saves overlap, the earlier one can become the newest.** Both exit with 0, and the next
   load has gone back, with no notice. README.md doesn't tell a game to wait for one save before it
   starts another. With any save in tmp/slot, this loses the rats quest every time:

   ```sh
   save="tmp/main save tmp/slot --rules example/rules.json"
   strace -o /dev/null -e inject=fsync:delay_enter=1s:when=1 $save < example/before.json &
   sleep 0.5; $save < example/after.json; wait
   ```

   Two saves that began a second apart, and both waited for the lock, swapped places 12 times in 20.
2. **A draft that can't be removed stops every save and recovery.** It's the file that a power cut is
   most likely to damage. Kill a rebuild before its rename, and have the removal of `.salvage-draft`
   fail with EIO or EUCLEAN. While that lasts, both commands exit with 3, even with `--start-over`,
   though only the preferences were damaged and other files can be written.
3. **A new game is mixed with the old one in the same slot.** Save before.json, after.json and then a
   blank game. With its quest log wiped, `load` gives the old game's quests, gold and key, at the new
   game's position. With its inventory wiped, it gets 12 gold, and is told that it lost the iron key.
4. **`--repair` can cost far more than a plain load.** `boat` has `"pays": {"gold": -50}`. Save with
   100 gold, then with 40 gold, armor and 500 gems, and then with `boat` done. Wipe the last inventory.
   A plain load loses just `boat`. A repair goes back to the inventory that can pay for it, and loses
   the armor and the gems. The player is told.
5. **A backup that's named by its date is taken for a generation.** `save` deletes `20270108.save`
   from the slot as an old one. `20270108120000.save` counts as the newest, so `load` tells a player
   whose save is intact that all four sections were damaged, and tops them up.
6. **`--start-over` can remove the only whole copy of the progress.** Save before.json, kill a save of
   after.json just before its rename, and wipe the first inventory. `load --repair` exits with 5,
   though the draft is complete and synced, and `--start-over` then removes it.
7. **A disk that's slow to fail holds up a load for minutes.** With a 1 MB save whose reads each take
   100 ms to give EIO, `load` tried 1,488 reads and took 151 seconds.
8. **A save is lost if the folder is replaced while it waits for the lock**, as by a cloud restore.
   It exits with 0, and the next load returns the save before it.

### What else I tried

All of this went through the built program, and showed nothing else:
- 1,010 runs that failed each file call of a save, a load and a repair in turn. Each error number on a
  read: ENODEV, ENOMEDIUM and ENOTCONN are among the many that do as in the first review's bug 1.
- 11,937 rebuilds in 900 random games. No reward was doubled or stranded, no unlock or minimum was
  missing, the newest intact preferences survived, and no loss was listed twice.
- Four earlier versions of the program, built from the history, sharing a slot with this one.
- A system without `renameat2`, `openat2`, `statx`, hard links or a way to sync a folder. Without
  `flock`, both commands exit with 3.
- Names that aren't UTF-8, a slot inside a slot or behind a linked parent, rules from a pipe or inside
  the slot, closed and non-blocking streams, and a limit on file size.
- Escaped and look-alike member names, 200,000 of the game's own members in one section, and a
  recovery among 200 generations, which took a second.
