#!/bin/sh
# Plays the built program, $PROGRAM. It runs in an empty folder.
set -eu

echo words | "$PROGRAM" > out
grep -q 'ka:debt' out
