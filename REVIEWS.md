# Reviews

## 8 January 2027, at 94f1092

Two bugs, both in code that isn't proved. I found none in the search, the payments or the top-up.

### Bugs

**1. A shortage of memory counts as damage, and takes an intact save's progress back.** Save
example/before.json and then example/after.json to tmp/slot, and have the newer file's reads fail
with ENOMEM. I injected the error, which has to outlast the one-second wait:

```sh
strace -o /dev/null -P "$(realpath tmp/slot/2*.save)" -e inject=pread64:error=ENOMEM \
  tmp/main load tmp/slot --rules example/rules.json
```

- It should exit with 3 and write nothing, so that the next load returns after.json. NOTES.md says:
  "Only an I/O error can make a block or a file count as damaged. Any other failure, such as a lack
  of permission, stops the load." EACCES does stop it.
- It exits with 0, lists all four sections as damaged, and writes before.json as a third generation.
  Later loads return that too, even with `--repair`, though the error has passed and the second file
  is intact. The player has lost the rats quest, 30 gold, the key and their newest preferences.
- ENOKEY (encrypted storage that's still locked) does the same, and so does either error on the open.
  If both files give ENOMEM, `--start-over` leaves the player with no progress at all.

**2. The message for a wrong amount garbles an item's name if the JSON has escapes.** This is minor.
Load with the rules `{"quests":{},"at_least":{"\u00e9p\u00e9e":0}}`, which is how Python writes épée.

- It should exit with 2, "naming the item", as the ticket says and as it does for épée in plain UTF-8.
- It exits with 2, and says `"at_least.\x5cu00e9p\x5cu00e9e" must be at least 1`. That's neither the
  name nor its spelling in the file. An amount of 1.5 in `pays` does the same.

### For the owner to decide

I saw each of these. They look deliberate or aren't ruled out, but could hurt a player.

1. **A top-up gives back a unique reward that was spent.** Add `"at_least": {"iron_key": 1}` to the
   example's rules, save with the rats done, the vault open and no key, and wipe the preferences. The
   player gets a second key, and isn't told. Before the rats are done they get none, though the ticket
   says to top up each count. This is NOTES.md's first question.
2. **Over two recoveries, the minimums can change which quests come back.** A quest `boat` has
   `"pays": {"gold": -50}`. Save with 10 gold, wipe the preferences and load. Then save with `boat`
   done, wipe the inventory and repair. With a minimum of 50 gold `boat` is kept, and with none it's
   lost. This is NOTES.md's second question.
3. **After an update to the rules, damaged preferences can cost all progress.** Save five times with
   a torch, add a new quest that `gives` a torch without making it common, and wipe the newest
   preferences. `load --repair` exits with 5, though every progress section is intact. So it does if
   the ferry gains an unlock that the rules don't list. README.md warns only of the second.
4. **A stand-in can take its details from a log that was already given up.** Save with the dragon
   active, and then done. Wipe the inventory and repair, which makes it active again. Wipe the rebuilt
   quest log and repair: the dragon is now neither done nor active, though the first save's log is
   intact. That follows the ticket's "newest older intact log".
5. **A folder that's a link to missing storage reads as "no save yet".** `load` exits with 4 on a
   dangling link, as with an unmounted card, so a game would offer a new start. `save` exits with 3.
6. **One unreadable old generation blocks a recovery that doesn't need it.** With the oldest of three
   replaced by a symbolic link and the newest preferences wiped, `load` exits with 3, even with
   `--start-over`.
7. **A file whose length is damaged is read whole.** Grown to 2 GiB, the newest save needs 2 GiB of
   memory to load. With 1 GiB, `load` stops with code 102 and never tries the older saves.
8. **`save` goes ahead over a save in a newer format.** After `load` exits with 6, a `save` succeeds
   and becomes the newest generation, with no warning.
9. **Known gaps, which are as README.md says.** If the newest file is deleted, the one before loads
   with no notice. A stale inventory with matching receipts loads as good from an earlier version's
   file. The owner has accepted two more: an item that's handed over with no flag can be lost, and an
   early rebuilt save's stand-in can lack a quest.

### What else I tried

All of this went through the built program, and was right:
- Odd JSON: NUL, half a surrogate pair, a byte order mark, duplicate keys, members named like the
  loader's own, huge numbers, nesting up to the limit of 10,000, and wrong minimums of each kind.
- A file cut at 245 lengths, doubled, shifted, joined to another slot's or given its blocks, with and
  without `--repair`. A file replaced or cut while it was being read.
- Links, a pipe and a folder in place of a generation, a link in place of the slot or the draft, a
  backup copy in the slot, `load` piped into `save`, full output, too few file descriptors and failed
  syncs.
- Top-ups with payments, `--start-over` and repeated rebuilds. Twenty repairs at once, and sixty
  mixed saves and loads.
- A million quests, flags, items or preferences, a 300 MB world, and a quest that pays 200,000 items.
  No command that I timed took more than four seconds.
