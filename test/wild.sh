#!/bin/sh
# Opens every wild mountain in the built program, $PROGRAM.
set -eu

opening=$("$PROGRAM" < /dev/null | wc -l)

# Each opens within two seconds, in a run of its own.
for number in $(seq 300); do
  printf 'wild %s\nground\ndrop\nticks\n' "$number" | timeout 2 "$PROGRAM" > one
  tail -n "+$((opening + 1))" one
done > alone

[ "$(grep -c '^Wild mountain [0-9]* of 300$' alone)" = 300 ] || { echo "some didn't open"; exit 1; }

# They're the same, to the last digit, when one run comes to them by next after a win.
printf 'board 8 13 -30\ndrop\nmountain 6\n' > commands
before=$("$PROGRAM" < commands | wc -l)
for _ in $(seq 300); do printf 'next\nground\ndrop\nticks\n'; done >> commands
"$PROGRAM" < commands | tail -n "+$((before + 1))" > together
cmp alone together
