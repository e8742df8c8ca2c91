#!/bin/sh
# Runs README.md's first book as it's shown there, with the built program.
set -eu

# Prints what's inside each of the README's code blocks that has this language, or just the nth.
shown() {
  awk -v language="$1" -v nth="${2:-0}" '
    fence && $0 == fence { fence = ""; next }
    fence { if (is_wanted) print; next }
    match($0, /^```+/) {
      fence = substr($0, 1, RLENGTH)
      is_wanted = $0 == fence language && (++count == nth || !nth)
    }
  ' "$(dirname "$0")/../README.md"
}

mkdir tmp
ln -s "$PROGRAM" tmp/main
shown markdown 1 > one.md
shown markdown 2 > two.md
shown sh | sh -e > printed
test -s printed
shown text | diff - printed
