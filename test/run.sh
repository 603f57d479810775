#!/bin/sh
# Plays the built program, $PROGRAM. It runs in an empty folder.
set -eu

"$PROGRAM" < "$(dirname "$0")/walkthrough.txt" > out
test "$(grep -c 'It goes on the shelf' out)" = 21
test "$(grep -c 'has worn down into a letter' out)" = 10
