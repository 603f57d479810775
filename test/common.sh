# What the scripts here share. Each plays one scene with the built program, $PROGRAM, in an empty
# folder of its own.
set -eu
walkthrough="$(dirname "$0")/walkthrough.txt"

# Prints the file of a game that the walkthrough has finished.
finished_shelf() {
  echo 'The First Scribe shelf'
  sed 's/^/write /' "$walkthrough"
}

# repeat COUNT TEXT prints the text on that many lines.
repeat() { yes "$2" | head -n "$1"; }

# expect_lines COUNT PATTERN fails unless just that many lines of the file `out` match.
expect_lines() {
  found=$(grep -c -- "$2" out) || true
  if [ "$found" != "$1" ]; then
    echo "$(basename "$0"): expected $1 lines with \"$2\", but found $found" >&2
    exit 1
  fi
}
