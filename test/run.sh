#!/bin/sh
# Plays the built program, $PROGRAM. It runs in an empty folder.
set -eu
walkthrough="$(dirname "$0")/walkthrough.txt"

# A whole game, and then every tablet read again.
{ cat "$walkthrough"; seq -f 'read %g' 21; } | "$PROGRAM" > out
test "$(grep -c 'It goes on the shelf' out)" = 21
test "$(grep -c 'has worn down into a letter' out)" = 10
test "$(grep -c 'thinks back to that day' out)" = 21
grep -q 'Your script is called the SIALU' out

# Very long lines, late in a game, don't stop it from being finished.
{
  head -n 19 "$walkthrough"
  echo "practice seed $(yes 'star woman' | head -n 50000 | tr '\n' ' ')"
  echo "practice seed $(yes 'star = n woman =m' | head -n 50000 | tr '\n' ' ')"
  echo "write $(yes '=' | head -n 50000 | tr '\n' ' ')"
  echo "spell $(yes 'abc' | head -n 50000 | tr -d '\n')"
  tail -n 2 "$walkthrough"
} | "$PROGRAM" > out
test "$(grep -c 'It goes on the shelf' out)" = 21
test "$(grep -c 'A lesson needs a sign and a value' out)" = 1

# So does a long sitting.
{ cat "$walkthrough"; yes 'practice seed arrow ox' | head -n 5000; } | "$PROGRAM" > out
test "$(grep -c 'teaches her nothing new' out)" = 5000
