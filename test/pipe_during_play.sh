#!/bin/sh
# Saving doesn't wait on a named pipe that takes the place of the game's file during play.
. "$(dirname "$0")/common.sh"

mkfifo pipe
{
  echo 'practice seed jar=t ox=a'
  timeout 20 sh -c 'until grep -qs seed swapped; do sleep 0.05; done'
  mv pipe swapped
  printf 'write ox\ndiscard 1\nsave\nsave rescued\n'
} | timeout 20 "$PROGRAM" swapped > out
expect_lines 3 "couldn't be saved to swapped"
test -p swapped
printf 'The First Scribe shelf\nwrite ox\n' | cmp - rescued
