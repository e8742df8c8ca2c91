#!/usr/bin/env bash
# Gives the built program chapters that aren't ordinary files, which the simulated disk lacks.
set -eu

chapter() { printf '```file <<%s>>\n%s\n```\n' "$1" "$2"; }
built() { cat "out/chapters/$1/program/$2"; }

for version in old new; do
  "$PROGRAM" build <(chapter a "$version") <(chapter b "$version") --out out
  test "$(built 01 a) $(built 02 b)" = "$version $version"
done

# A pipe can only be read once, and the text needs its prose as well as its blocks.
"$PROGRAM" text <(chapter a new) <(chapter b new) > printed.md
cmp printed.md out/chapters/02/text.md
grep -qxF 'Create `b`:' printed.md

# Each of these builds from the chapter in the file $1, or from a pipe or a link beside it.
by_name() { "$PROGRAM" build "$1" --out out; }
by_link() { ln -sf "$1" link.md && by_name link.md; }
by_descriptor() { by_name /dev/fd/5 5< "$1"; }
by_input() { by_name /dev/stdin < "$1"; }
by_pipe() { by_name <(cat "$1"); }
by_piped_input() { cat "$1" | by_name /dev/stdin; }
by_here_string() { by_name /dev/fd/5 5<<< "$(cat "$1")"; }
by_deleted_file() { { rm "$1" && by_name /dev/fd/5; } 5< "$1"; }
by_named_pipe() {
  mkfifo "$1.pipe"
  cp "$1" "$1.pipe" &
  by_name "$1.pipe"
}

ways_with_a_name='by_name by_link by_descriptor by_input by_named_pipe'

# However a chapter arrives, it replaces the old output.
for way in $ways_with_a_name by_deleted_file by_pipe by_piped_input by_here_string; do
  chapter a "$way" > one.md
  "$way" one.md
  test "$(built 01 a)" = "$way"
done

# And however it arrives from a folder that a build replaces, it's refused and nothing is lost.
by_name <(chapter a old)
for folder in out/chapters out/.listings-work; do
  mkdir -p "$folder"
  chapter a new > "$folder/one.md"
  for way in $ways_with_a_name; do
    code=0
    "$way" "$folder/one.md" 2> err || code=$?
    test "$code" = 2
    grep -qF "is inside $folder, which a build replaces" err
    test -f "$folder/one.md"
    test "$(built 01 a)" = old
  done

  # A pipe doesn't excuse the chapters after it.
  code=0
  "$PROGRAM" build <(chapter b new) "$folder/one.md" --out out 2> err || code=$?
  test "$code" = 2
  grep -qF "$folder/one.md is inside $folder" err
done
