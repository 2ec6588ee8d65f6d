# Notes

## Open questions about the spec
- **What if no combination passes the rules?** The spec doesn't say. The player may have a copy
  elsewhere, so `load` changes nothing and says so. Only `--start-over` gives up the progress, and it
  keeps the preferences.
- **What if the game hands over a save that breaks the rules?** It's refused, so that it can't push
  out the generations that a recovery could use.
- **What if an update changes the rules?** An undamaged newest save always loads as it is, and the
  game brings it up to date. A recovery goes by the rules that it's given, so it passes over
  combinations that only the earlier rules allowed.
- **Can a quest be repeated?** We take it that each quest and each flag pays once. A daily quest
  needs a new id each day.

## Rules that must always hold
1. A recovered save never has a quest's reward while offering that quest again, even if the reward
   was gold or has been spent. The same goes for a chest, or anything else in the world that pays.
2. A recovered save never marks a quest done without its unlocks, or without my having been paid.
3. I get back the most recent progress that keeps those rules.
4. My newest intact preferences survive, however far my progress goes back.
5. Nothing of mine is changed or removed until the save that follows it is safely on the disk.
6. Damaged data is never loaded as if it were good.
7. If my progress goes back, I'm told what I lost.
