#!/bin/sh
# Has the real system calls of the built program, $PROGRAM, fail. It runs in an empty folder.
set -eu

if ! strace -o /dev/null true 2> /dev/null; then
  echo 'it needs strace, to inject the errors' > "$SKIP_FILE"
  exit 0
fi

echo '{"quests": {"rats": {"gives": ["gold"]}}, "common_items": ["gold"]}' > rules
rest='"world":{"flags":[]},"preferences":{}}'
before='{"quests":{"done":[]},"inventory":{"items":{"gold":12}},'$rest
after='{"quests":{"done":["rats"]},"inventory":{"items":{"gold":42}},'$rest

reads=read,pread64,preadv2  # Which of these it uses is up to the runtime.

stop() { echo "$1"; exit 1; }
expect_text() { grep -qF -- "$2" "$1" || stop "expected '$2' in $1, but got: $(cat "$1")"; }

fill_slot() {
  rm -rf slot
  for game in "$before" "$after"; do echo "$game" | "$PROGRAM" save slot --rules rules; done
}

# Usage: expect_exit CODE FILE FAULT ARGUMENTS...
expect_exit() {
  expected=$1 file=$2 fault=$3 code=0
  shift 3
  strace -o /dev/null -P "$(basename "$file")" -P "$(realpath "$file")" -e inject="$fault" \
    "$PROGRAM" "$@" > out 2> err || code=$?
  [ "$code" = "$expected" ] || stop "$1 exited with $code after $fault: $(cat err)"
}

# An error that says nothing about the data stops a load, and the next one has all the progress.
for call in openat2 $reads; do
  fill_slot
  for error in ENOMEM ENOKEY ENODEV ETIMEDOUT; do
    expect_exit 3 slot/2*.save "$call:error=$error" load slot --rules rules --repair --start-over
  done

  [ "$(ls -A slot | wc -l)" = 2 ] || stop "$(ls -A slot)"
  expect_exit 0 slot/2*.save "$call:error=ENOMEM:when=1..5" load slot --rules rules
  expect_text out "$after"',"lost":[]'
done

# These are damage.
for fault in openat2:error=ENOENT openat2:error=EUCLEAN $reads:error=EIO $reads:error=EBADMSG; do
  fill_slot
  expect_exit 0 slot/2*.save "$fault" load slot --rules rules
  expect_text out "$before"
done

# A draft that can't be removed stops neither a save nor a recovery.
fill_slot
echo stuck > slot/.salvage-draft
echo "$after" | expect_exit 0 slot/.salvage-draft unlinkat:error=EIO save slot --rules rules
expect_text err .salvage-draft
truncate -s 0 slot/3*.save
expect_exit 0 slot/.salvage-draft unlinkat:error=EIO load slot --rules rules
expect_text err .salvage-draft
expect_text out "$after"
expect_text slot/.salvage-draft stuck

# One failed open or read of the rules is worth trying again, and changes nothing.
fill_slot
for fault in $reads:error=EIO $reads:error=ENXIO openat2:error=ENOMEM openat2:error=EMFILE; do
  expect_exit 3 rules "$fault:when=1" load slot --rules rules
  echo "$after" | expect_exit 3 rules "$fault:when=1" save unmade --rules rules
done

[ "$(ls -A slot | wc -l)" = 2 ] && [ ! -e unmade ] || stop "$(ls -A . slot)"
expect_exit 2 rules openat2:error=EACCES load slot --rules rules
