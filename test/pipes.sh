#!/usr/bin/env bash
# Gives the built program chapters that aren't ordinary files, which the simulated disk lacks.
set -eu

chapter() { printf '```file <<%s>>\n%s\n```\n' "$1" "$2"; }
built() { cat "out/chapters/$1/program/$2"; }

for version in old new; do
  "$PROGRAM" build <(chapter a "$version") <(chapter b "$version") --out out
  test "$(built 01 a) $(built 02 b)" = "$version $version"
done
