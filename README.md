# listings

Assembles a programming book's named code fragments into the complete program as it stands after each chapter. It also prints the changes that a reader must type, and maps every generated line back to the manuscript.

## Running it
Build it with `stet build`, which writes tmp/main. Give it the chapters' files in reading order:

    tmp/main check example/*.md
    tmp/main build example/*.md --out tmp/book

`check` only reports mistakes, as `FILE:LINE: message`. `build` also writes a folder for each chapter:

| In tmp/book/chapters/02/ | |
|-|-|
| program/ | The program's files after chapter 2 |
| changes.md | What a reader types to get there from chapter 1 |
| map.tsv | A row for each generated line: `file`, `line`, `manuscript`, `manuscript_line` and `fragment` |

Each build replaces the whole `chapters` folder, so keep nothing of your own in it. The exit code is 1 for a mistake in the manuscript, and 2 for a wrong command line or a file that can't be read or written.

## Marking fragments
Chapters are Markdown. A code block is a fragment if its opening fence ends with an action and a name:

    ```python extend <<report>>
    for word, count in Counter(words).most_common(3):
        <<print a row>>
    ```

| Marker | What the block does |
|-|-|
| `file <<src/main.c>>` | Starts a file of the program. A file is a fragment whose name is its path |
| `define <<name>>` | Starts a fragment |
| `extend <<name>>` | Adds its lines to the end of the fragment |
| `replace <<name>>` | Takes the place of all of the fragment's lines so far. It may be empty |
| `delete <<src/main.c>>` | Removes a file. It has to be empty |

A `<<name>>` that's alone on its line includes that fragment, indented as the line is. If a later chapter defines it, it stands for nothing until then. If none does, that's a mistake, so in an unfinished book, define it with an empty block. Write `@<<name>>` for code that only looks like an include.

### Slips in a marker
An opening fence with no valid marker is reported as a mistake if it has either of these:
- `<<` or `>>` anywhere, as in `extnd <<greeting>>` or `extend <<greeting>`.
- A word that's exactly `file`, `define`, `extend`, `replace` or `delete`, as in `replace <greeting>`, `replace «greeting»`, `extend greeting` or `extend` alone. Words are separated by spaces or tabs. Text between a pair of double quotes, paired from the left, is a caption and doesn't count.

To Markdown, a line of backticks with another backtick on it isn't a fence. If it has a marker or a slip, that's reported too, so use `~~~` for a name that holds a backtick.

A fence with neither an action nor double brackets is taken for an ordinary block. That suits `title="How to define a list"`, `file=notes.txt` and `makefile`, but it also means that `extnd <greeting>` and `Extend greeting` aren't caught.

## Reading the changes
This is from the example's chapter 3:

    At line 3, add 1 line:

    ```diff
    @ top of file
      import sys
      from collections import Counter
    + from chart import bar


      def main():
    ```

Each row has a two-character margin. Find the unmarked and `-` lines, delete the `-` lines and type the `+` lines. Make the changes in order, since each shows the file as the earlier ones left it. There are at least two lines of context on each side where the file has them, or N with `--context N`, and more if it takes more to fit only one place.

## What's proved, and what's only tested
Proved, for every book that builds:
- The changes worked out between two chapters' programs turn the first into the second exactly, including indentation, new files and deleted files.
- The lines that locate each change, with its top and end marks, fit exactly one place in the file as the reader then has it. That holds even if they ignore indentation and trailing spaces.
- Every file and line of an assembled chapter comes from a block of that chapter or an earlier one.
- Every assembled line records a line of a block, and ends with that line's code.

Only tested:
- Printing the changes. A simulated reader, who has only the printed text, follows generated books to each chapter's files.
- That a program has all the right lines in the right order and indentation, and that the map's line numbers are right. Generated books are compared with a simple model.
- Reading the Markdown, reporting mistakes, and putting each chapter's results in its own folder. In generated chapters, with lists, quotes and comments, each fence that names an action has to be a fragment or be reported at its line.
- That a build leaves the old output or the new one, through kills, power cuts, disk errors and a second build at the same time.
- Size. A book of 40 chapters whose program has 90,000 lines builds in about a second.
