# listings

In a book that builds a program gradually, the printed steps have to add up. This command takes a manuscript whose code blocks are marked as named fragments, and assembles the complete program as it stands after each chapter. It also prints the changes that a reader must type, and maps every generated line back to the manuscript.

## A first book
Build the command with `stet build`, which writes tmp/main. Then save this chapter as one.md. It starts a file, which includes a fragment named `body`:

````markdown
# Hello

```python file <<hello.py>>
def main():
    <<body>>

main()
```

```python define <<body>>
print("Hello")
```
````

Save this one as two.md. It adds a line to that fragment:

````markdown
# Goodbye

It's polite to say goodbye too.

```python extend <<body>>
print("Goodbye")
```
````

Build the book, with its chapters in reading order, and look at the program after the second:

```sh
tmp/main build one.md two.md --out tmp/book
cat tmp/book/chapters/02/program/hello.py
```

```text
def main():
    print("Hello")
    print("Goodbye")

main()
```

In that chapter's text, the marked block has become a step for the reader to type:

```sh
cat tmp/book/chapters/02/text.md
```

````text
# Goodbye

It's polite to say goodbye too.

In `hello.py`, at line 3, add 1 line:

```diff
@ top of file
  def main():
      print("Hello")
+     print("Goodbye")

  main()
@ end of file
```
````

There's a longer book in example/. Before you rely on the command, read [what can be lost without a report](#what-can-be-lost-without-a-report) and [what's proved](#whats-proved-and-whats-only-tested).

## The commands
Each command takes the chapters' files, which are numbered from 1 in the order that you give them. A chapter may come from a pipe, as in `<(cat one.md)`.

    tmp/main build example/*.md --out tmp/book
    tmp/main check example/*.md
    tmp/main text example/*.md --chapter 2

`build` writes a folder for each chapter. Each build replaces the whole `chapters` folder, so [keep nothing of your own there](#files-in-the-output-folder).

| In tmp/book/chapters/02/ | |
|-|-|
| program/ | The program's files after chapter 2 |
| changes.md | What a reader types to get there from chapter 1 |
| text.md | Chapter 2 as you wrote it, with [a step in place of each marked block](#a-chapters-text) |
| map.tsv | A row for each generated line: `file`, `line`, `manuscript`, `manuscript_line` and `fragment` |

`check` only reports mistakes, as `FILE:LINE: message`. The other two commands first check the whole book in the same way.

`text` prints one chapter's text.md, and writes no file. Without `--chapter N` it prints the last. It takes `--context N`, as `build` does.

The exit code is 1 for a mistake in the manuscript. It's 2 for a wrong command line, a chapter number that the book doesn't have, or a file that can't be read or written.

## Marking fragments
Chapters are Markdown. A code block is a fragment if its opening fence ends with an action and a name:

    ```python extend <<report>>
    for word, count in Counter(words).most_common(3):
        <<print a row>>
    ```

| Marker | What the block does |
|-|-|
| `file <<src/main.c>>` | Starts a file of the program. A file is a fragment whose name is its path |
| `define <<name>>` | Starts a fragment |
| `extend <<name>>` | Adds its lines to the end of the fragment |
| `replace <<name>>` | Takes the place of all of the fragment's lines so far. It may be empty |
| `delete <<src/main.c>>` | Removes a file. It has to be empty |

A `<<name>>` that's alone on its line includes that fragment, indented as the line is. If a later block defines it, it stands for nothing until then. If none does, that's a mistake, so in an unfinished book, define it with an empty block. Write `@<<name>>` for code that only looks like an include.

## Reading the changes
This listing is from changes.md, for chapter 3 of the book in example/:

    At line 3, add 1 line:

    ```diff
    @ top of file
      import sys
      from collections import Counter
    + from chart import bar


      def main():
    ```

Each row has a two-character margin. Find the unmarked and `-` lines, delete the `-` lines and type the `+` lines. Make the changes in order, since each shows the file as the earlier ones left it. There are at least two lines of context on each side where the file has them, or N with `--context N`, and more if it takes more to fit only one place. White space at a line's ends never tells two places apart, whatever kind it is.

If you add or remove uses of a fragment, and move none, readers don't type the other uses again, or the unchanged code between them, even if other lines change too. A line with no letter or digit may still be retyped to join two changes.

A listing that deletes seven or more lines shows the first two and the last two, and counts the rest:

    At line 4, replace 9 lines with 1 line:

    ```diff
      b();
      c();
    - d1();
    - d2();
    @ 5 more lines to delete
    - d8();
    - d9();
    + n();
      x();
      y();
    ```

Delete exactly that many lines between the ones that are shown, counting blank ones too. The sentence counts all of them. You needn't count to find the place, since the listing has enough context for the rows above the count to fit only one. Context and the lines to type are never shortened.

## A chapter's text
The text is your manuscript with each marked block replaced by its step: what a reader types to get from the program before that block to the program after it. Every other line is copied. The listings are those that changes.md would have if the block were a chapter of its own, but there are no headings, so each sentence names its file:

    In `a.c`, at line 3, add 1 line:
    Create `a.c`:
    Create `a.c`, and leave it empty.
    Delete `a.c`.

A block that changes no file, such as a fragment that nothing includes yet, gives "There's nothing to type here." If it has any lines, it's then shown as you wrote it, without its marker. Its code is typed at the step that brings it into a file.

A step stays in its list item, indented as its fence was. An empty line is added where it would touch another step or a line that isn't blank.

## Mistakes that are reported
### Includes and paths
A line is reported if it would include a name that the book defines but for one missing bracket, as in `<<name>` or `<name>>`, or for white space that isn't ASCII at its ends, such as a no-break space, or both. An `@` doesn't escape such a line, and stays in the code, so if you mean it as code, rename the fragment.

There has to be a program after every block. So it's a mistake if a fragment that a file reaches includes itself, or a name is both a file and a folder, even if a later block mends it.

### Slips in a marker
An opening fence with no valid marker is reported as a mistake if it has either of these:
- `<<` or `>>` anywhere, as in `extnd <<greeting>>` or `extend <<greeting>`.
- A word that's exactly `file`, `define`, `extend`, `replace` or `delete`, as in `replace <greeting>`, `replace «greeting»`, `extend greeting` or `extend` alone. Words are separated by spaces or tabs. Text between a pair of double quotes, paired from the left, is a caption and doesn't count.

To Markdown, a line of backticks with another backtick on it isn't a fence. If it has a marker or a slip, that's reported too, so use `~~~` for a name that holds a backtick.

Outside code blocks and comments, a line that isn't a fence is reported if it ends with a whole marker, and has two backticks or two tildes in a row anywhere before that. That catches a missing mark, and anything in front of the marks, such as `a.` or a no-break space. If the line begins with three backticks, it's reported even if more follow the marker. To mention a marker in such a line of prose, put something after it, such as a full stop.

A fence with neither an action nor double brackets is taken for an ordinary block. That suits `title="How to define a list"`, `file=notes.txt` and `makefile`.

### Fragments and comments that end in the wrong place
A fragment is reported if it holds an opening fence whose closing fence would end it. Either you forgot to close it, or it has code blocks of its own and needs a longer fence than theirs.

A comment that hides a fence with a marker or a slip is reported if it has a second `<!--` anywhere before its `-->`, even in the hidden code. That usually means that you forgot to close it. To leave out a fragment whose own code has `<!--`, take its marker off.

## What can be lost without a report
### Files in the output folder
A build removes `.listings-work` in the output folder, with all that's in it, and replaces `chapters`. Keep nothing of your own in either. It refuses if one of them holds a chapter that you gave it, but it can't see which file fed a pipe.

### Encodings and paths
- **Save chapters as UTF-8.** UTF-16 is refused if it has a byte-order mark. With none, it can pass for UTF-8, and then all of its fragments are lost.
- **Paths that differ only in case,** such as `Main.c` and `main.c`, are two files here. They may clash on a reader's disk, where one then overwrites the other.

### Slips that aren't reported
These can still lose code:
- **A marker with neither an action nor double brackets,** such as `extnd <greeting>` or `Extend greeting`. Its block is an ordinary one.
- **A marker on a line that isn't a fence,** if the marker has a slip too, or something follows it, or there aren't two marks in a row in front of it, or a comment hides it.
- **A bare fence inside a fragment.** If it can close the fragment, it does, even if you meant it to open a block, or to close one whose opening fence is shorter or deeper. The rest of the fragment is prose.
- **A fragment's fence that's indented further than it need be.** Marks up to three columns deeper still close it, even where Markdown prints them as code.
- **A block that you left open, and that a later fence happens to close.** A fragment between them is taken for shown code if its fence is shorter, of the other mark, four columns deeper or quoted. After an ordinary block, so is a slip with no double brackets.
- **A comment that you left open, and that a lone `-->` closes,** such as an arrow in prose or code. With no second `<!--`, it looks as if you meant to hide the fragments in it.
- **A slip with no double brackets in a block quote,** after a comment or a block that you left open in that quote.

These can still add code:
- **A fragment that you left open, if the next fence like its own is bare.** It takes in all up to there, including prose and blocks with other kinds of fence.
- **A marked fence that you only meant to show,** as indented code or in `<pre>`. Put it in a block with a longer fence.
- **A fragment in a comment that begins in the middle of a line,** or in one that an earlier `-->` has already ended.

These can do either:
- **A slip in an include,** such as `<<name>>;`, `<name>`, a zero-width space beside it, or a missing bracket together with a misspelled name. The line is copied as code, and the fragment isn't included. You only get a warning if the fragment is in no chapter's program.
- **A slip that makes other valid markup,** such as `replace` for `extend`, another fragment's name, or a missing `@` before code that looks like an include.

## What's proved, and what's only tested
The proofs are about builds that succeed. That a sound book is accepted, and that a build ends, are only tested.

Every proof also relies on how a chapter is split into lines, and on what one line means: whether it's a fence, a marker, a comment or an include, and how much of its indentation is the fence's. Those are only tested, and [some slips](#slips-that-arent-reported) still lose or add code.

### Reading the manuscript
These are proved, in the terms of src/manuscript_rules.stet:
- No marked fence is passed over. Each one outside a code block or comment gives one block, in order, with every line up to its closing fence.
- No block or comment is left open.
- No fragment holds an opening fence like its own, with the same mark, at least as many of them and at most three columns deeper. A bare fence counts as closing the fragment, even if you meant it to open a block.
- Outside block quotes, no comment that hides a marked fence has a second `<!--`.

It's only tested that a fence in a block quote is reported, and a marker on a line that isn't a fence. So are counting a line's `<!--`, and which lines a report names.

### Each chapter's program
These are proved:
- The program is exactly what the blocks up to that chapter add up to. It has the same files, with the same lines, order and indentation (src/copying.stet).
- No file or line comes from a later chapter, and each line is traced to the block's line that it's copied from (src/chronology.stet).

Printing that trace as map.tsv, with its line numbers, is only tested.

### The changes and the steps
These are proved, of the reader in src/reading.stet:
- A reader who has only changes.md gets from one chapter's files to the next one's exactly, including indentation, new files and deleted files.
- A reader who follows a block's step gets from the program before that block to the program after it, just as exactly. A block with nothing to type changes no file (src/steps.stet).
- Every line to type is printed in full, and each sentence gives the right numbers of lines to delete and to add.
- Each listing fits just one place in the reader's file at that moment. That holds even if they ignore any white space at a line's ends, and go only by the rows above an `@ 5 more lines to delete`.

Two places may still differ only in their blank lines, and the reader has to count to find where a long deletion ends. That no code or path holds a line feed is checked as each changes.md is written.

These are only tested:
- Which characters are white space.
- A sentence's line number, and the order of the files.
- Which lines a long deletion shows, how much is retyped, and the amount of context.
- That a step's listings are the very ones that changes.md would have, and that no row shows code from a later block.

### The text
These are proved, in src/chapter_text.stet and src/main.stet:
- A chapter's text has every line outside its marked blocks, unchanged and in order, and each block's step where the block stood. Nothing else is added but the empty lines beside a step.
- `text` prints just that, and only once the whole book has passed its checks.

A step's indentation and list marker, and what's shown for a block with nothing to type, are only tested.

### The output folder
These are proved, in src/main.stet, src/folders.stet and src/review.stet:
- The nth file that's given is chapter n. Folder n gets all of that chapter's files, its map, its changes and its text, and no other file.
- `check` and `text` change no file, and `build` changes none until the whole book has passed its checks.

It's only tested that those checks find every mistake in names, paths and includes, and that each file is saved to the disk. So is the rule that a build leaves the whole new output or the old one, which includes writing and syncing all of the new output before it's put in place. The runtime refuses any write outside `--out`.

### How the rest is tested
- **Reading the Markdown and reporting mistakes.** Generated chapters have fences, lists, quotes and comments in any order, closed or not. Their fragments and the lines of their mistakes have to be just those of a separate model. Known code has to come back exactly from margins that mix tabs and spaces. Generated lines have any marks and quotes before a marker, and each mix of brackets and edges is tried around an include. The other mistakes in names, paths and includes have examples. In generated books whose names include each other freely, the first block that leaves no program has to be reported.
- **Whole books.** Generated books of 150 blocks go through the command. Each folder's program and map are compared with a simple model, and a simulated reader follows its changes.
- **Retyping.** In generated books with nested, repeated and similar fragments, uses are added and removed, with or without other changes. Only their lines and the changed ones may be typed, apart from lines with no letter or digit.
- **Long deletions.** The simulated reader checks that each listing is shortened just when and as it should be. It's also given files with two runs that differ in one line, wherever that is, and has to find the one to delete.
- **Steps.** In generated books, each step is compared with the changes of a book that has a chapter for each block. A simulated reader follows the text, in and out of lists, and their files are compared with the model's after every step. The shortcuts that pair a long file's lines are compared with a diff of all of it.
- **The old output or the new one.** A build is tried with kills, power cuts, disk errors and a second build at the same time. A rebuild is also stopped at each change that it makes to a disk that can't swap two names, where NOTES.md gives the one exception.
- **Pipes.** The built program gets its chapters by links, descriptors and pipes, from inside and outside the folders that it replaces.
- **Size.** On four cores, a book of 2,000 blocks whose program is one file of 26,000 lines builds in about two seconds. A step takes time in proportion to the files that hold its fragment, so a book of 32,000 blocks and 90,000 lines takes about 15 seconds. Every row of its last map is checked.
