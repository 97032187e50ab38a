#!/bin/sh
# Runs the built program, $PROGRAM, in an empty folder.
set -eu

"$PROGRAM" --help | grep -q usage

# A seed always gives the same game, and another seed gives another.
"$PROGRAM" --seed 7 < /dev/null > first
"$PROGRAM" --seed 7 < /dev/null > again
"$PROGRAM" --seed 8 < /dev/null > other
cmp first again
if cmp -s first other; then echo "two seeds gave the same game"; exit 1; fi

# A line of a megabyte is one mistake, and a long session is answered in full.
{ head -c 1000000 /dev/zero | tr '\0' x; echo; yes look | head -n 5000; } > long
"$PROGRAM" --seed 7 < long > out
test "$(grep -c "isn't a command" out)" = 1
test "$(grep -c 'Week 1 of 60' out)" = 5001

# Commands that were kept in a file pick a game up where it stopped, as README.md says.
resume() {
  echo >> moves; { cat moves; tee -a moves; } | "$PROGRAM" --seed 7
}

printf 'bid 3 250\nsell 2\n' | resume > /dev/null
printf 'next\n' | resume > resumed
grep -qF '[$1,417, 12 hours left]' resumed

# A last line that was ended by Ctrl-D is kept too.
rm moves
printf 'bid 3 250' | resume | grep 'Sold!' > /dev/null
printf 'sell 2\n' | resume > resumed
grep -qF '[$1,567, 10 hours left]' resumed

# Wherever a sitting's input stops, the next one finds the same books.
size=0
while [ $size -le 37 ]; do
  rm moves
  printf 'bid 3 250\nsell 2\nmanual zonda\nnext\nn\n' | head -c $size | resume | tail -n 7 > left
  printf 'quit\n' | resume > resumed
  if ! tail -n 7 resumed | cmp -s left -; then echo "a game kept at byte $size changed"; exit 1; fi
  size=$((size + 1))
done
