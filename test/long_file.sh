#!/bin/sh
# A very long file opens and isn't changed, and a slip at its end is found by its line.
. "$(dirname "$0")/common.sh"

{ finished_shelf; repeat 1000000 ''; } > long.txt
cp long.txt before.txt
"$PROGRAM" long.txt < /dev/null > out
expect_lines 1 'Your shelf holds 21 tablets'
cmp long.txt before.txt

echo "practice seed $(repeat 50000 'star woman' | tr '\n' ' ')" >> long.txt
status=0
"$PROGRAM" long.txt < /dev/null > out 2> err || status=$?
test "$status" = 1
test ! -s out
grep -q 'long.txt: line 1000023: ' err
