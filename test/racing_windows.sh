#!/bin/sh
# Windows that race to save under one name have one winner, whose tablet is the one in the file.
. "$(dirname "$0")/common.sh"

for tablet in 'write ox' 'practice seed jar=t ox=a' 'practice jar jar=tu' 'practice star star=ni'; do
  printf '%s\nsave race.txt\n' "$tablet" | "$PROGRAM" > "window $tablet" &
done
wait
test "$(grep -l 'is kept in' window*)" = "window $(tail -n 1 race.txt)"
test "$(grep -l 'already a file' window* | wc -l)" -eq 3
