# Reviews

## 2027-01-08, at 33c7bd9
Two bugs were found. Both lose a block without a report, and both need unusual text on the fence's line. Nothing wrong was found in assembling, listings, shortened deletions, maps or the output folder.

### What was tried
- **Whole books.** 1,500 random books against a model and a reader written for this review, with repetitive code, code that looks like a listing's rows, lists, CRLF, circles and several values of `--context`. Every program, map, listing, step and exit code agreed.
- **Odd text.** Slips around a fence, 57 spaces and control characters at eight places in a marker, byte-order marks, UTF-16, empty and cut-off chapters, odd paths, and `text` piped into `check`.
- **The output folder.** Links in place of it and inside it, a virtual environment and a repository left in it, a chapter inside it, one output inside another, and eight builds at once.
- **Size.** 500 chapters, 5,000 files, a 20 MB line, and files of 20,000 lines that are shuffled, reversed, reindented or changed all through. The slowest took 12 seconds, for over 5,000 listings in one file.

### Bug 1: a block is lost if its name holds its fence's three backticks
one.md:

    ~~~py file <<a.py>>
    <<skip ``` fences>>
    ~~~

    ~~~py define <<skip ``` fences>>
    one()
    ~~~

two.md:

    ```py extend <<skip ``` fences>>
    two()
    ```

    ```sh
    python a.py
    ```

Run `tmp/main build one.md two.md --out out`.

**The right answer** is a mistake at two.md:1, and exit code 1. README.md says that a line of backticks with another backtick on it is reported if it has a marker. Rules 5 and 7 in NOTES.md ask for that too. The marker is whole and has its marks in front, so it's none of the slips that aren't reported. A name with one backtick is reported.

**The program** prints nothing and exits with 0. Chapter 2's a.py lacks `two()`, and its changes.md says "The program doesn't change." Its text.md still shows the block, marker and all.

### Bug 2: a lone double quote hides a marker on a line that isn't a fence
one.md:

    ```c file <<a.c>>
    one();
    ```

    For a 5" screen: ```c title="a.c" extend <<a.c>>
    two();
    ```

    ```sh
    make
    ```

Run `tmp/main build one.md --out out`.

**The right answer** is a mistake at one.md:5, and exit code 1. README.md says that a line which ends with unpartnered marks and a whole marker is reported, with "anything in front of the marks". It is reported with `5` in place of `5"`.

**The program** prints nothing and exits with 0, and a.c lacks `two();`.

### For the owner to decide
All of these but the last are documented, and look deliberate. Each was seen, with exit code 0 and no warning.

1. **Should a listing be unique for a reader who doesn't count the hidden lines?** Two functions began and ended alike, with 12 and 13 lines between. The listing that rewrites the second showed only lines that both have, around `@ 13 more lines to delete`. Only that count and the line number tell them apart, so a reader who goes by the printed code edits the first.
2. **Should a deletion be printed in full when that's shorter?** If only its hidden lines tell it from other places, its context grows instead. A contrived file of 20,000 lines got a changes.md of a million.
3. **Should these slips get a warning?** They're the likeliest of those in README.md.
   - A fragment that's left open, before a bare block that shows its output. The prose between them went into the program.
   - A fragment of Markdown that holds a bare block. Its file was cut short there.
   - A comment that's left open, before `Input --> output` in the prose. The fragment between them was lost.
   - `<<b>> // again`, where `<<b>>` is also included elsewhere. The line was copied as code.
   - `Extend a.c` as a marker. Its block was lost.
   - A fragment in a comment that begins in the middle of a line, or one that's only shown as indented code. Both were built.
4. **Should a chapter with NUL bytes be refused?** Plain English in UTF-16 with no byte-order mark passes for UTF-8, and all of its fragments are lost. With the mark, it's refused.
