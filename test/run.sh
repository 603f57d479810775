#!/bin/sh
# Plays the built program, $PROGRAM. It runs in an empty folder.
set -eu
walkthrough="$(dirname "$0")/walkthrough.txt"

# A whole game, and then every tablet read again.
{ cat "$walkthrough"; seq -f 'read %g' 21; } | "$PROGRAM" > out
test "$(grep -c 'It goes on the shelf' out)" = 21
test "$(grep -c 'has worn down into a letter' out)" = 10
test "$(grep -c 'thinks back to that day' out)" = 21
grep -q 'Your script is called the SIALU' out

# Very long lines, late in a game, don't stop it from being finished.
{
  head -n 19 "$walkthrough"
  echo "practice seed $(yes 'star woman' | head -n 50000 | tr '\n' ' ')"
  echo "practice seed $(yes 'star = n woman =m' | head -n 50000 | tr '\n' ' ')"
  echo "write $(yes '=' | head -n 50000 | tr '\n' ' ')"
  echo "spell $(yes 'abc' | head -n 50000 | tr -d '\n')"
  tail -n 2 "$walkthrough"
} | "$PROGRAM" > out
test "$(grep -c 'It goes on the shelf' out)" = 21
test "$(grep -c 'A lesson needs a sign and a value' out)" = 1

# So does a long sitting.
{ cat "$walkthrough"; yes 'practice seed arrow ox' | head -n 5000; } | "$PROGRAM" > out
test "$(grep -c 'teaches her nothing new' out)" = 5000

# A game that's left after every tablet ends as one that never was.
while read -r tablet; do echo "$tablet" | "$PROGRAM" mine.txt > out; done < "$walkthrough"
{ echo 'The First Scribe shelf'; sed 's/^/write /' "$walkthrough"; } | cmp - mine.txt
grep -q 'Your script is called the SIALU' out

# A long sitting of practice and discards leaves a finished game's file as it was.
cp mine.txt tidy.txt
{ yes 'practice mouth mouth=sa;discard 21;discard 22' | head -n 200 | tr ';' '\n'; echo quit; } |
  "$PROGRAM" tidy.txt > out
test "$(grep -c 'You soak tablet 22' out)" = 200
grep -q 'Your shelf is kept in tidy.txt' out
cmp mine.txt tidy.txt

# A very long file opens and isn't changed, and a slip at its end is found by its line.
{ cat mine.txt; yes '' | head -n 1000000; } > long.txt
cp long.txt before.txt
"$PROGRAM" long.txt < /dev/null | grep -q 'Your shelf holds 21 tablets'
cmp long.txt before.txt
echo "practice seed $(yes 'star woman' | head -n 50000 | tr '\n' ' ')" >> long.txt
status=0
"$PROGRAM" long.txt < /dev/null > out 2> err || status=$?
test "$status" = 1
test ! -s out
grep -q 'long.txt: line 1000023: ' err

# Leaving doesn't wait on a shelf that came through a named pipe, or say that it's kept there.
mkfifo pipe
timeout 20 sh -c 'cat mine.txt > pipe' &
printf 'quit\nquit\n' | timeout 20 "$PROGRAM" pipe > out
wait
grep -q "Your shelf isn't saved" out
test "$(grep -c 'is kept in' out)" = 0

# Nor does saving. The pipe is left alone, and another name rescues the shelf.
timeout 20 sh -c 'echo The First Scribe shelf > pipe' &
printf 'write ox\nsave\nsave other\nquit\n' | timeout 20 "$PROGRAM" pipe > out
wait
test "$(grep -cx "Your shelf couldn't be saved to pipe. Type save and another name." out)" = 2
test -p pipe
printf 'The First Scribe shelf\nwrite ox\n' | cmp - other

# The same goes for a pipe that takes the place of the game's file during play.
{
  echo 'practice seed jar=t ox=a'
  timeout 20 sh -c 'until grep -qs seed swapped; do sleep 0.05; done'
  mv pipe swapped
  printf 'write ox\ndiscard 1\nsave\nsave rescued\n'
} | timeout 20 "$PROGRAM" swapped > out
test "$(grep -c "couldn't be saved to swapped" out)" = 3
test -p swapped
cmp other rescued

# A name may lead anywhere, and one that no file can have is only a failed save.
mkdir games
{ echo "save $PWD/games/a"; echo 'save games/../b'; echo "save $(yes x | head -n 50000 | tr -d '\n')"; echo ox; } |
  "$PROGRAM" > out
test "$(grep -c "couldn't be saved" out)" = 1
test "$(cat games/a)" = 'The First Scribe shelf'
test "$(tail -n 1 b)" = 'write ox'

# Windows that race to save under one name have one winner, whose tablet is the one in the file.
for tablet in 'write ox' 'practice seed jar=t ox=a' 'practice jar jar=tu' 'practice star star=ni'; do
  printf '%s\nsave race.txt\n' "$tablet" | "$PROGRAM" > "window $tablet" &
done
wait
test "$(grep -l 'is kept in' window*)" = "window $(tail -n 1 race.txt)"
test "$(grep -l 'already a file' window* | wc -l)" -eq 3
