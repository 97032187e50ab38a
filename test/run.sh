#!/bin/sh
# Runs the built program, $PROGRAM, in an empty folder.
set -eu

"$PROGRAM" --help | grep -q usage

# A seed always gives the same game, and another seed gives another.
"$PROGRAM" --seed 7 < /dev/null > first
"$PROGRAM" --seed 7 < /dev/null > again
"$PROGRAM" --seed 8 < /dev/null > other
cmp first again
if cmp -s first other; then echo "two seeds gave the same game"; exit 1; fi
