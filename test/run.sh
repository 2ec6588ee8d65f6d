#!/bin/sh
# Tries the built program, $PROGRAM, on a real disk. It runs in an empty folder.
set -eu

echo '{"quests": {"rats": {"title": "Rats", "gives": ["gold"]}}, "common_items": ["gold"]}' > rules

# Prints a save with these quests, this much gold and this volume.
game() {
  printf '{"quests":{"done":[%s]},"inventory":{"items":{"gold":%s}},' "$1" "$2"
  printf '"world":{"flags":[]},"preferences":{"volume":%s}}' "$3"
}

save() { "$PROGRAM" save "$1" --rules rules; }
load() { "$PROGRAM" load "$1" --rules rules > out 2> err; }
stop() { echo "$1"; exit 1; }
expect_text() { grep -qF -- "$2" "$1" || stop "expected '$2' in $1, but got: $(head -c 500 "$1")"; }
damage_at() { printf X | dd of="$1" bs=1 seek="$2" conv=notrunc status=none; }
damage_inventory() { damage_at "$1" "$(grep -abo '"gold"' "$1" | cut -d : -f 1)"; }

# A file that a power cut left short loses the sections past the cut.
game '' 1 5 | save slot
game '"rats"' 11 9 | save slot
truncate -s 4100 slot/2?????????.save
cp slot/2?????????.save original
load slot
expect_text out "$(game '' 1 5)"
expect_text err 'Quest to finish again: Rats'
cmp original slot/2?????????.save
test -f slot/3?????????.save

# A save waits for whoever has the folder's lock.
code=0
game '' 2 5 | flock slot timeout 1 "$PROGRAM" save slot --rules rules || code=$?
[ "$code" = 124 ] || stop "a save didn't wait for the lock"

# Each of these saves gets a generation of its own.
for volume in $(seq 20); do game '' 1 "$volume" | save crowd & done
wait
[ "$(ls -A crowd | sed -E 's/[0-9]{9}\.save$//')" = "$(seq 16 20)" ] || stop "$(ls -A crowd)"

# A large game has 200,000 quests. Five generations differ only in their last one, so that each
# combination is slow to turn down, and only the oldest inventory is left.
quests=$(seq -f '"quest_%.0f"' -s , 200000)
for last in 1 2 3 4 5; do game "$quests,\"last_$last\"" "$last" "$last" | save large; done
for file in large/[2-5]?????????.save; do damage_inventory "$file"; done
cp -R large unpaid
load large
expect_text out '"last_1"]},"inventory":{"items":{"gold":1}}'
expect_text out '"volume":5'
expect_text err 'Quest to finish again: last_5'
[ "$(ls -A large | wc -l)" = 6 ] || stop "$(ls -A large)"

# A repair can't pay for any of those last quests, so it ends up with the same one.
"$PROGRAM" load unpaid --rules rules --repair > out 2> err
expect_text out '"last_1"]},"inventory":{"items":{"gold":1}}'

# It pays for 200,000 quests at once, and then gets them all back from the receipts.
pays=$(seq -f '"quest_%.0f":{"gives":["gold"],"pays":{"gold":2}}' -s , 200000)
printf '{"quests":{%s},"common_items":["gold"]}' "$pays" > paying
game '' 1 5 | save repaired
game "$quests" 400001 9 | save repaired
damage_inventory repaired/2?????????.save
"$PROGRAM" load repaired --rules paying --repair > out 2> err
expect_text out '"quest_200000"]},"inventory":{"items":{"gold":400001}}'
for file in repaired/[23]?????????.save; do damage_at "$file" 40; done
"$PROGRAM" load repaired --rules paying --repair > out 2> err
expect_text out '"quest_200000"]},"inventory":{"items":{"gold":400001}}'
expect_text err 'We restored your finished quests.'

# An update gives a finished quest a chain of 200,000 unlocks, which it lists from the far end.
for volume in 5 9; do game '"rats"' 11 "$volume" | save updated; done
truncate -s 12288 updated/2?????????.save
chain=$(seq 200000 | awk '{ printf ",\"flag_%d\":{\"unlocks\":[\"flag_%d\"]}", $1, $1 - 1 }')
printf '{"quests":{"rats":{"unlocks":["flag_200000"]}},"flags":{"flag_0":{}%s}}' "$chain" > update
"$PROGRAM" load updated --rules update > out 2> err
expect_text out '"flag_1","flag_0"]},"preferences":{"volume":5}'

# Of 200,000 items with minimums, the first half are quests' rewards, so they have to be common.
game '' 1 5 | save topped
truncate -s 12288 topped/1?????????.save
offers=$(seq 100000 | sed 's/.*/"quest_&":{"gives":["item_&"]}/' | paste -sd ,)
minimums=$(seq -f '"item_%.0f":3' -s , 200000)
common=$(seq -f '"item_%.0f"' -s , 99999)
generous() {
  printf '{"quests":{%s},"at_least":{%s},"common_items":[%s]}' "$offers" "$minimums" "$1" > generous
}

generous "$common"
"$PROGRAM" load topped --rules generous > out 2> err || [ $? = 2 ]
expect_text err '"item_100000" is a reward'
generous "$common"',"item_100000"'
"$PROGRAM" load topped --rules generous > out 2> err
expect_text out '"items":{"gold":1,"item_1":3,'
expect_text out '"item_200000":3}}'

# A kill at any time leaves a whole save, and the next save clears away what it left.
game "$quests" 7 7 > big
save large < big
for ms in $(seq 5 5 150); do
  timeout -s KILL "${ms}e-3" "$PROGRAM" save large --rules rules < big || [ $? = 137 ]
  load large
  expect_text out '"volume":7}},"lost":[]'
done 2> /dev/null
save large < big
[ "$(ls -A large | wc -l)" = 5 ] || stop "$(ls -A large)"
