#!/bin/sh
# Every line of a very long sitting is answered.
. "$(dirname "$0")/common.sh"

{ cat "$walkthrough"; repeat 5000 'practice seed arrow ox'; } | "$PROGRAM" > out
expect_lines 5000 'teaches her nothing new'
