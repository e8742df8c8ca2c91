#!/bin/sh
# Tries the built program, $PROGRAM. It runs in an empty folder.
set -eu

printf '```c file <<a.c>>\nint a;\n```\n' > one.md
"$PROGRAM" check one.md
