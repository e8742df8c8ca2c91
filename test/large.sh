#!/bin/sh
# Builds books that are far larger, more repetitive and more deeply nested than a printed one.
set -eu

# Each of 40 chapters adds 250 functions to 10 files, and rewrites 50 earlier ones.
awk 'BEGIN {
  for (chapter = 1; chapter <= 40; chapter++) {
    out = sprintf("long-%02d.md", chapter)
    for (n = (chapter - 1) * 250; n < chapter * 250; n++) {
      printf "```c %s <<src/%d.c>>\n<<f%d>>\n\n```\n", (n < 10 ? "file" : "extend"), n % 10, n > out
      printf "```c define <<f%d>>\nint f%d() {\n  lock();\n  <<b%d>>\n  unlock();\n}\n```\n", n, n, n > out
      printf "```c define <<b%d>>\nstart();\nwork(0);\nstop();\nlog();\n```\n", n > out
    }
    for (n = chapter; n < chapter * 250; n += chapter * 5)
      printf "```c replace <<b%d>>\nstart();\nwork(%d);\nstop();\nlog();\n```\n", n, chapter > out
    close(out)
  }
}'
"$PROGRAM" build long-*.md --out long
test "$(cat long/chapters/40/program/src/*.c | wc -l)" -eq 90000
test "$(wc -l < long/chapters/40/map.tsv)" -eq 90001
test "$(grep -c '^+   work(40);$' long/chapters/40/changes.md)" -eq 50
test "$(grep -c '^+   work(40);$' long/chapters/40/text.md)" -eq 50

# Each row of its map names a line of the manuscript that has that line's code.
awk -F '\t' '
  FILENAME !~ /map.tsv$/ { code = $0; sub(/^ +/, "", code); line[FILENAME, FNR] = code; next }
  FNR == 1 { next }
  { built = "long/chapters/40/program/" $1 }
  !((built, $2) in line && ($3, $4) in line && line[built, $2] == line[$3, $4]) { print; exit 1 }
' long-*.md long/chapters/40/program/src/*.c long/chapters/40/map.tsv

# Each of 2,000 blocks adds a function near the top of one file, which ends with 26,000 lines.
awk 'BEGIN {
  print "```c file <<a.c>>\n<<f0>>\n```\n```c define <<lock>>\nlock();\n```"
  for (n = 0; n < 2000; n++) {
    printf "Step %d:\n```c define <<f%d>>\n<<f%d>>\nint f%d() {\n  <<lock>>\n", n, n, n + 1, n
    for (line = 0; line < 10; line++) printf "  work(%d);\n", line
    print "}\n```"
  }
  print "```c define <<f2000>>\n```"
}' > steps.md
"$PROGRAM" build steps.md --out steps
test "$(wc -l < steps/chapters/01/program/a.c)" -eq 26000
test "$(grep -cxF 'In `a.c`, at line 1, add 13 lines:' steps/chapters/01/text.md)" -eq 2000
"$PROGRAM" text steps.md > printed.md
cmp printed.md steps/chapters/01/text.md

# A line goes into the middle of 20,000 equal ones.
zeros() { awk 'BEGIN { for (n = 0; n < 10000; n++) print "0," }'; }
{ echo '```file <<table>>'; zeros; echo '<<middle>>'; zeros; echo '```'; } > equal-1.md
printf '```define <<middle>>\n1,\n```\n' > equal-2.md
"$PROGRAM" build equal-1.md equal-2.md --out equal
grep -qx 'At line 10001, add 1 line:' equal/chapters/02/changes.md

# Every 200th of those lines changes, so each change has thousands of near lookalikes.
awk 'BEGIN {
  print "```replace <<table>>"
  for (n = 0; n < 20000; n++) print (n % 200 == 100 ? "2," : "0,")
  print "```"
}' > equal-3.md
"$PROGRAM" build equal-1.md equal-2.md equal-3.md --out equal
test "$(grep -c '^+ 2,$' equal/chapters/03/changes.md)" -eq 100

# All of them are deleted.
printf '```replace <<table>>\n```\n' > equal-4.md
"$PROGRAM" text equal-1.md equal-2.md equal-4.md > emptied.md
grep -qx '@ 19,997 more lines to delete' emptied.md

# Each of 100 deletions differs from thousands of other places only in a line that isn't shown.
awk 'BEGIN {
  print "```file <<table>>"
  for (n = 0; n < 20000; n++) print (n % 200 == 100 ? "<<run>>" : "0,")
  print "```\n```define <<run>>\n0,\n0,\n0,\n1,\n0,\n0,\n0,\n```"
}' > hidden-1.md
printf '```replace <<run>>\n```\n' > hidden-2.md
"$PROGRAM" build hidden-1.md hidden-2.md --out hidden
test "$(grep -cx '@ 3 more lines to delete' hidden/chapters/02/changes.md)" -eq 100

# Each of 5,000 functions gets the check that every other one had, and one other line changes.
functions() {
  awk -v action="$1" -v every="$2" 'BEGIN {
    print "```" action " <<checked>>"
    for (n = 0; n < 5000; n++) {
      printf "f() {\n  work(%d);\n", (n == 2500 ? every : n % 3)
      if (n % every == 0) print "  <<check>>"
      print "}"
    }
    print "```"
  }'
}
{ functions file 2; printf '```define <<check>>\ncheck();\n```\n'; } > uses-1.md
functions replace 1 > uses-2.md
"$PROGRAM" build uses-1.md uses-2.md --out uses
test "$(grep -c '^+' uses/chapters/02/changes.md)" -eq 2501
test "$(grep -c '^-' uses/chapters/02/text.md)" -eq 1

# Includes nest 100,000 deep.
awk 'BEGIN {
  print "```file <<deep>>\n<<0>>\n```"
  for (n = 0; n < 100000; n++) printf "```define <<%d>>\n<<%d>>\n```\n", n, n + 1
  print "```define <<100000>>\nbottom\n```"
}' > deep.md
"$PROGRAM" build deep.md --out deep
test "$(cat deep/chapters/01/program/deep)" = bottom
grep -qx '+ bottom' deep/chapters/01/text.md
