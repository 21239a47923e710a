#!/bin/sh
# Plays the built program, $PROGRAM, in an empty folder.
set -eu

expect_count() {
  found=$(grep -cF -- "$2" "$1" || true)
  [ "$found" = "$3" ] || { echo "expected '$2' $3 times in $1, but found it $found times"; exit 1; }
}

# Each mountain is dropped with no boards, and then with a winning layout.
for layout in '8 13 -30' '26 13 15,37 14 15' '5 18 -45,42 12 -75' '37 8 0,43 8 0' \
  '8 15 -60,24 11 15,41 11 -30' '6 19 -15,11 18 -30,45 9 -15'; do
  echo drop
  echo "$layout" | tr ',' '\n' | sed 's/^/board /'
  printf 'drop\nticks\nnext\n'
done > commands

"$PROGRAM" < commands > first
expect_count first 'The child is still waiting.' 6
expect_count first 'You win!' 6
expect_count first "You've won every mountain." 1

# Those drops are pinned to the byte. Change the checksum only if they're meant to change.
[ "$(cksum < first)" = '1317756162 95562' ] || { echo 'the twelve drops print something else'; exit 1; }

# Another run gives the same falls, to the last digit.
"$PROGRAM" < commands > second
cmp first second

# A huge line is refused like any other, and the game goes on.
{ head -c 10000000 /dev/zero | tr '\0' x; printf '\ndrop\n'; } | "$PROGRAM" > long
expect_count long "I don't know that command." 1
expect_count long 'Landing place:' 1
