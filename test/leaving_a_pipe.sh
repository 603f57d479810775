#!/bin/sh
# Leaving doesn't wait on a shelf that came through a named pipe, or say that it's kept there.
. "$(dirname "$0")/common.sh"

finished_shelf > mine.txt
mkfifo pipe
timeout 20 sh -c 'cat mine.txt > pipe' &
printf 'quit\nquit\n' | timeout 20 "$PROGRAM" pipe > out
wait
expect_lines 1 "Your shelf isn't saved"
expect_lines 0 'is kept in'
