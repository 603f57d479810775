#!/bin/sh
# A name may lead anywhere, and one that no file can have is only a failed save.
. "$(dirname "$0")/common.sh"

mkdir games
{
  echo "save $PWD/games/a"
  echo 'save games/../b'
  echo "save $(repeat 50000 x | tr -d '\n')"
  echo ox
} | "$PROGRAM" > out
expect_lines 1 "couldn't be saved"
test "$(cat games/a)" = 'The First Scribe shelf'
test "$(tail -n 1 b)" = 'write ox'
