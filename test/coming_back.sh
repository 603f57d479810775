#!/bin/sh
# A game that's left after every tablet ends as one that never was.
. "$(dirname "$0")/common.sh"

while read -r tablet; do echo "$tablet" | "$PROGRAM" mine.txt > out; done < "$walkthrough"
finished_shelf | cmp - mine.txt
expect_lines 1 'Your script is called the SIALU'
