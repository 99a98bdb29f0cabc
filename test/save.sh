#!/bin/sh
# Plays the built program, $PROGRAM, with --save on a real disk. It runs in an empty folder.
set -eu
. "$(dirname "$0")/helpers.sh"

expect_refusal() {
  if "$PROGRAM" --save "$1" < /dev/null > out 2> err; then fail "$1 wasn't refused"; fi
  [ ! -s out ] && [ "$(wc -l < err)" -eq 1 ] && has_text err "$1: " && has_text err "$2" ||
    fail "expected '$2' of $1, but got: $(cat out err)"
}

# What isn't a game is refused without waiting on it, and nothing is left in it or beside it.
mkdir others others/folder
mkfifo others/pipe
echo 'eggs, milk' > others/list
expect_refusal others/folder/ 'folder'
expect_refusal others/pipe 'saved game'
expect_refusal others/list 'saved game'
[ "$(ls -A others others/folder | wc -w)" -eq 5 ] || fail "a file was left: $(ls -AR others)"

# A game that waits for a line keeps others out, by any name, until it's killed.
mkdir games
mkfifo typing
"$PROGRAM" --save 'games/my  game' < typing > first &
first=$!
exec 3> typing
echo pin >&3
for _ in $(seq 200); do has_text first workbox && break; sleep 0.1; done
ln -s 'games/my  game' link
expect_refusal link 'another running game'
kill -9 "$first"
wait "$first" 2> /dev/null || true
exec 3>&-
echo pin | "$PROGRAM" --save link > out
has_text out "We've had PIN" && [ -L link ] || fail "the link didn't lead to the game"
"$PROGRAM" --save 'games/my  game' < /dev/null | grep -qF ' games/my  game]' || fail 'wrong name'

# Whatever takes a running game's place stops it, and is neither waited on nor touched.
expect_left_alone() {
  rm -rf taken out
  "$PROGRAM" --save taken < typing > out 2> err &
  running=$!
  exec 3> typing
  for _ in $(seq 200); do has_text out 'getting hurt' && break; sleep 0.1; done
  eval "$1"
  before=$(ls -lid --full-time taken)
  echo needle >&3
  exec 3>&-
  status=0
  wait "$running" || status=$?
  [ "$status" -eq 1 ] && has_text err "taken: $2" && ! has_text out NEEDLE &&
    [ "$(ls -lid --full-time taken)" = "$before" ] || fail "after $1, got $status: $(cat err)"
}

expect_left_alone "cp 'games/my  game' taken" 'something else has changed it'
expect_left_alone 'truncate -s 100G taken' 'something else has changed it'
expect_left_alone 'ln -sf nowhere taken' 'something else has changed it'
expect_left_alone 'rm taken; mkfifo taken' "it's a pipe"
expect_left_alone 'rm taken; mkdir taken' "it's a folder"

# After every other word that she knows, coming back still changes nothing.
all_but_thimble > guesses
printf '%s\n' /notes pin /chat /chat /story > later
cat guesses later | "$PROGRAM" | sed -n '/Warm in meaning, nearest/,/Off you go/p' > stayed
"$PROGRAM" --save long < guesses > out
if grep -aiq thimble long; then fail 'the file gives the word away'; fi
tail -n +2 later | "$PROGRAM" --save long | sed -n '/Warm in meaning, nearest/,/Off you go/p' > back
[ -s back ] && cmp stayed back
