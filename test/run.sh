#!/bin/sh
# Plays the built program, $PROGRAM. It runs in an empty folder.
set -eu
. "$(dirname "$0")/helpers.sh"

expect_text() { has_text out "$1" || fail "expected '$1', but got: $(tail -n 20 out)"; }

printf 'pin\nbobbin\npincushion\nglove\n/chat\nis it a thimble?\n/quit\n' | "$PROGRAM" > out
expect_text 'It lived in the workbox'
expect_text 'PINCUSHION is stuck'
expect_text 'You wore it on the end'
expect_text 'THIMBLE!'
expect_text 'word 2 of'

# A huge word is only unknown, and the right one is still heard at the end of a huge line.
{
  head -c 5000000 /dev/zero | tr '\0' 'x'
  echo
  yes 'needle' | head -n 500000 | tr '\n' ' '
  echo 'thimble'
} | "$PROGRAM" > out
expect_text "not a word I keep in stock"
expect_text 'THIMBLE!'

# Every other word that she knows, in one search, and then the notes on them all.
all_but_thimble > guesses
echo /notes | cat guesses - | "$PROGRAM" > out
expect_text 'Warm in meaning, nearest first: NEEDLE'
if grep -i thimble out; then fail 'she gave the word away'; fi

# Every word that she knows with its first two letters swapped, which mostly gets her question.
sed 's/\(.\)\(.\)/\2\1/' guesses | { echo htimble; cat; } | "$PROGRAM" > out
expect_text 'Did you mean NEEDLE, love?'
if grep -i thimble out; then fail 'her question gave the word away'; fi

# Every guess again for each lost word, with chats and other lines to draw out her set phrases.
search_for() {
  mkdir "$1" && cd "$1"
  {
    grep -vx "$1" ../guesses | awk '{ print } NR % 60 == 0 { print "/chat\nxyzzy" }'
    printf '%s\n' "${1%?}" 'needle and thread' / /help /notes
  } | "$PROGRAM" ${2:+--after "$2"} > out
  expect_text "That's got most of its letters"
  expect_text 'Warm in meaning, nearest first: '
  if grep -i "$1" out; then fail "she gave $1 away"; fi
}

echo thimble >> guesses
found= searches=
for lost in $(sed -n 's/^word: //p' "$project"/src/story/*.txt); do
  search_for "$lost" "$found" &
  found=$lost searches="$searches $!"
done

failures=0
for search in $searches; do wait "$search" || failures=$((failures + 1)); done
[ "$found" = heirloom ] && [ "$failures" = 0 ]
