#!/bin/sh
# Saving doesn't wait on a named pipe. The pipe is left alone, and another name rescues the shelf.
. "$(dirname "$0")/common.sh"

mkfifo pipe
timeout 20 sh -c 'echo The First Scribe shelf > pipe' &
printf 'write ox\nsave\nsave rescued\nquit\n' | timeout 20 "$PROGRAM" pipe > out
wait
expect_lines 2 "^Your shelf couldn't be saved to pipe. Type save and another name.\$"
test -p pipe
printf 'The First Scribe shelf\nwrite ox\n' | cmp - rescued
