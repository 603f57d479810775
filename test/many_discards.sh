#!/bin/sh
# A long sitting of practice and discards leaves a finished game's file as it was.
. "$(dirname "$0")/common.sh"

finished_shelf > mine.txt
{ repeat 200 'practice mouth mouth=sa;discard 21;discard 22' | tr ';' '\n'; echo quit; } |
  "$PROGRAM" mine.txt > out
expect_lines 200 'You soak tablet 22'
expect_lines 1 'Your shelf is kept in mine.txt'
finished_shelf | cmp - mine.txt
