#!/bin/sh
# Builds the example book with the built program, $PROGRAM, on a real disk. It runs in an empty
# folder.
set -eu

cp -R "$(dirname "$0")/../example" example
"$PROGRAM" check example/*.md
"$PROGRAM" build example/*.md --out out

cat > expected <<'END'
import sys
from collections import Counter
from chart import bar


def main():
    words = sys.stdin.read().split()
    print(len(words), "words")
    for word, count in Counter(words).most_common(3):
        print(word.ljust(10), bar(count))


main()
END
diff expected out/chapters/03/program/tally.py
grep -qxF -- '-         print(word, count)' out/chapters/03/changes.md
grep -qxF "$(printf 'tally.py\t10\texample/3-charts.md\t17\tprint a row')" out/chapters/03/map.tsv
test ! -e out/chapters/02/program/chart.py

# Text that can't be printed exits with 2.
code=0
"$PROGRAM" text example/*.md > /dev/full 2> err || code=$?
test "$code" = 2

# A rebuild removes a link that's in the old output, and doesn't follow it.
mkdir precious
echo mine > precious/file
ln -s "$PWD/precious" out/chapters/01/program/link
"$PROGRAM" build example/1-counting.md example/2-ranking.md --out out
test "$(ls -A out)" = chapters
test "$(ls out/chapters)" = "$(printf '01\n02')"
test "$(ls out/chapters/01/program)" = tally.py
test "$(cat precious/file)" = mine

# A link in the place of the work folder or of the output fails the build, and isn't followed.
ln -s "$PWD/precious" out/.listings-work
code=0
"$PROGRAM" build example/*.md --out out 2> err || code=$?
test "$code" = 2
rm out/.listings-work
mkdir linked
ln -s "$PWD/out/chapters" linked/chapters
code=0
"$PROGRAM" build example/*.md --out linked 2> err || code=$?
test "$code" = 2
test "$(ls out/chapters)" = "$(printf '01\n02')"
test "$(ls -A precious)" = file

# A name that's too long for the disk fails the build, which leaves the old output and nothing else.
printf '```file <<%0300d>>\n```\n' 0 > long-name.md
code=0
"$PROGRAM" build long-name.md --out out 2> err || code=$?
test "$code" = 2
test "$(ls -A out)" = chapters
test -f out/chapters/02/program/tally.py
