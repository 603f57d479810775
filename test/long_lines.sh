#!/bin/sh
# Very long lines, late in a game, don't stop it from being finished.
. "$(dirname "$0")/common.sh"

{
  head -n 19 "$walkthrough"
  echo "practice seed $(repeat 50000 'star woman' | tr '\n' ' ')"
  echo "practice seed $(repeat 50000 'star = n woman =m' | tr '\n' ' ')"
  echo "write $(repeat 50000 '=' | tr '\n' ' ')"
  echo "spell $(repeat 50000 'abc' | tr -d '\n')"
  tail -n 2 "$walkthrough"
} | "$PROGRAM" > out
expect_lines 21 'It goes on the shelf'
expect_lines 1 'A lesson needs a sign and a value'
