#!/bin/sh
# The tablets and the file that README.md shows work as they're printed.
. "$(dirname "$0")/common.sh"
readme="$(dirname "$0")/../README.md"

# Prints the indented lines from this one as far as the next blank line.
example_from() { sed -n "/^    $1\$/,/^\$/{/^\$/q;s/^    //;p;}" "$readme"; }

{ example_from 'write ox'; echo 'practice seed jar=t ox=a'; echo 'discard 7'; } | "$PROGRAM" > out
expect_lines 7 'It goes on the shelf'
expect_lines 1 'Customer 7 of 21'
expect_lines 1 'You soak tablet 7'

example_from 'The First Scribe shelf' > my-shelf
"$PROGRAM" my-shelf < /dev/null > out
expect_lines 1 'Your shelf holds 3 tablets'
