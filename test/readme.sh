#!/bin/sh
# Runs the README's example on the built program, $PROGRAM, and compares it with what's shown.
set -eu

# The section's first indented line is the command, and the others are what it prints.
sed -n '/^### An example/,/^#/s/^    //p' "$(dirname "$0")/../README.md" > example
tail -n +2 example > shown
[ -s shown ] || { echo 'the README has no example'; exit 1; }

mkdir -p tmp
ln -s "$PROGRAM" tmp/main
head -n 1 example | sh > printed
diff shown printed
