#!/bin/sh
# A whole game, and then every tablet read again.
. "$(dirname "$0")/common.sh"

{ cat "$walkthrough"; seq -f 'read %g' 21; } | "$PROGRAM" > out
expect_lines 21 'It goes on the shelf'
expect_lines 10 'has worn down into a letter'
expect_lines 21 'thinks back to that day'
expect_lines 1 'Your script is called the SIALU'
