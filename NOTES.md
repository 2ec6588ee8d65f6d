# Notes

## Rules that must always hold
These are in the player's words. Comments in src/ cite them by number.

1. I'm paid each reward just once, however often my save is damaged and rebuilt, with or without
   `--repair`. A recovered save never has a quest's reward while offering that quest again, even if
   the reward was gold or has been spent, and never marks a quest done without my having been paid.
   The same goes for a chest, or anything else in the world that pays. Not even a top-up gives me a
   second copy of a reward that the rules list and that isn't common.
2. A recovered save never marks a quest done without its unlocks.
3. I get back the most recent progress that keeps those rules.
4. My newest intact preferences survive, however far my progress goes back.
5. Nothing of mine is changed or removed until the save that follows it is safely on the disk, and
   loading never removes or changes a generation at all.
6. Damaged data is never loaded as if it were good.
7. If my progress goes back, I'm told what I lost.
8. A recovery makes up no progress, even in a repair. A quest is done only if an intact section
   shows it. A flag is set only if it's in the intact world that was chosen, or in the receipts that
   stand in for that world, or is an unlock that follows from my quests and flags.
9. With unchanged rules, `--repair` never costs me a finished quest, a flag or an item while my
   newest save's inventory is intact.
10. A top-up never lowers a count, and never raises one above its minimum.
11. From the files that it finds, the minimums never change which quests and flags a recovery gives
    me back.
12. An error that says nothing about my save's data never costs me progress.
13. A leftover draft never keeps me from saving or recovering.

## Other rules that a user would notice

### Recoveries
- Generations go by their numbers, and never by the clock. A stand-in is as recent as the section
  that it replaces.
- An older generation that's in a newer format, or that we may not read, stops a recovery, even if
  later ones would do.
- An unlock may outlast its quest, so an area can stay open while its quest is offered again.
- An amount in `pays` may be zero, and may have either sign for an item that's both given and taken.
- An inventory counts as paid if it gained a receipt that it needed, even if the net sum is nothing.
  A count of zero is dropped only if the payment names that item.
- An item with a count of zero is topped up in its place. One that a payment dropped goes at the
  end.

### The notice
- The notice is repeated at each load until the game next saves. It names only the losses that an
  intact section shows, and its times are in UTC.
- If a rebuilt save is damaged before the game next saves, the new notice covers both rebuilds. Its
  counts and times are those of the save that it comes with, and it leaves out what has come back.
  If nothing at all is left of the rebuilt save, the notice goes by the older generations' sections.
- A second rebuild passes on `restored` if it uses the newest generation's own intact copy of that
  section, or any log or world that was made from receipts alone, even empty ones. It lists a
  section as restored once at most. The blank sections of a game that started over aren't restored.
- In format 5, such a log or world may not be listed. A log with no time counts as one if it has a
  finished quest. A world does if it has flags, and the older worlds with no time have just the same
  ones, back to one that's listed.
- An intact inventory is `rolled_back` only if the one that's used differs from it before payment,
  after payment and after the top-up.

### Damage and errors
- An open or a read counts as damage only if all of its last three attempts say so. A mix of errors
  stops the load. So does ENOENT from a file that's already open, or a failure to get its size.
- An error with a plain cause, such as a lack of permission or too many open files, stops the load
  at once, with no retry.
- A file's one wait comes after all its blocks have been tried, so it covers each that failed. If
  the open needed it, the blocks are tried again with no wait.
- A generation's number is inside its file, so a file that's renamed to another number reads as
  damaged.
- If a save's quests or flags disagree with its own receipts, the file has blocks of two saves. That
  section and the inventory both count as damaged, since either may be the stale one.

### Writing
- A save that's interrupted is kept whole or not at all. If it isn't kept, the one before it loads
  with no notice, since the game was never told that it had been saved.
- An undamaged save's load neither removes a draft nor warns of one.
- A file system that has no way to sync a folder doesn't count as failing to, and gets no warning.
- If an old generation can't be removed, `save` warns and still succeeds.
