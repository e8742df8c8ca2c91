# Reviews

## 2027-01-08, at 33c7bd9
Two bugs were found. Both lose a block without a report, and both need unusual text on the fence's line. Nothing wrong was found in assembling, listings, shortened deletions, maps or the output folder.

### What was tried
- **Whole books.** 1,500 random books against a model and a reader written for this review, with repetitive code, code that looks like a listing's rows, lists, CRLF, circles and several values of `--context`. Every program, map, listing, step and exit code agreed.
- **Odd text.** Slips around a fence, 57 spaces and control characters at eight places in a marker, byte-order marks, UTF-16, empty and cut-off chapters, odd paths, and `text` piped into `check`.
- **The output folder.** Links in place of it and inside it, a virtual environment and a repository left in it, a chapter inside it, one output inside another, and eight builds at once.
- **Size.** 500 chapters, 5,000 files, a 20 MB line, and files of 20,000 lines that are shuffled, reversed, reindented or changed all through. The slowest took 12 seconds, for over 5,000 listings in one file.

### Bug 1: a block is lost if its name holds its fence's three backticks
one.md:

    ~~~py file <<a.py>>
    <<skip ``` fences>>
    ~~~

    ~~~py define <<skip ``` fences>>
    one()
    ~~~

two.md:

    ```py extend <<skip ``` fences>>
    two()
    ```

    ```sh
    python a.py
    ```

Run `tmp/main build one.md two.md --out out`.

**The right answer** is a mistake at two.md:1, and exit code 1. README.md says that a line of backticks with another backtick on it is reported if it has a marker. Rules 5 and 7 in NOTES.md ask for that too. The marker is whole and has its marks in front, so it's none of the slips that aren't reported. A name with one backtick is reported.

**The program** prints nothing and exits with 0. Chapter 2's a.py lacks `two()`, and its changes.md says "The program doesn't change." Its text.md still shows the block, marker and all.

### Bug 2: a lone double quote hides a marker on a line that isn't a fence
one.md:

    ```c file <<a.c>>
    one();
    ```

    For a 5" screen: ```c title="a.c" extend <<a.c>>
    two();
    ```

    ```sh
    make
    ```

Run `tmp/main build one.md --out out`.

**The right answer** is a mistake at one.md:5, and exit code 1. README.md says that a line which ends with unpartnered marks and a whole marker is reported, with "anything in front of the marks". It is reported with `5` in place of `5"`.

**The program** prints nothing and exits with 0, and a.c lacks `two();`.

### For the owner to decide
All of these but the last are documented, and look deliberate. Each was seen, with exit code 0 and no warning.

1. **Should a listing be unique for a reader who doesn't count the hidden lines?** Two functions began and ended alike, with 12 and 13 lines between. The listing that rewrites the second showed only lines that both have, around `@ 13 more lines to delete`. Only that count and the line number tell them apart, so a reader who goes by the printed code edits the first.
2. **Should a deletion be printed in full when that's shorter?** If only its hidden lines tell it from other places, its context grows instead. A contrived file of 20,000 lines got a changes.md of a million.
3. **Should these slips get a warning?** They're the likeliest of those in README.md.
   - A fragment that's left open, before a bare block that shows its output. The prose between them went into the program.
   - A fragment of Markdown that holds a bare block. Its file was cut short there.
   - A comment that's left open, before `Input --> output` in the prose. The fragment between them was lost.
   - `<<b>> // again`, where `<<b>>` is also included elsewhere. The line was copied as code.
   - `Extend a.c` as a marker. Its block was lost.
   - A fragment in a comment that begins in the middle of a line, or one that's only shown as indented code. Both were built.
4. **Should a chapter with NUL bytes be refused?** Plain English in UTF-16 with no byte-order mark passes for UTF-8, and all of its fragments are lost. With the mark, it's refused.

## 2027-01-08, second review, at 94cd3c4
This review looked where the first didn't, and found three more bugs. Only the first comes of ordinary text. The code hasn't changed since the first review, so its two bugs are still open.

### What was tried
- **How much is retyped.** Files that include one fragment many times, and tables with few distinct lines.
- **Spaces that aren't ASCII,** in code and beside includes.
- **Markup.** About 30 more odd lines around fences, comments, quotes and front matter. 60,000 chapters with random slips gave no panic, and every report had a place.
- **Names.** The forms of the command line, 25 odd names for `--out` with a chapter inside the output, and paths up to 3,000 folders deep. No manuscript was lost.
- **A hostile shell.** 60 builds that were sent SIGINT, SIGTERM or SIGHUP each left the whole old output or the new one. Pipes that stall for 70 seconds, a closed or full output, and low limits on file size and open files did no harm.
- **Size.** A fragment that's used 3,000 times or by 2,000 files, a book that's written from the bottom up, and 100,000 mistakes. The slowest took 7 seconds.

### Bug 1: one more use of a fragment has the reader retype the code between all its other uses
one.md:

    ```c file <<a.c>>
    open_file();
    read_header();
    <<check>>
    read_body();
    <<check>>
    close_file();
    <<check>>
    ```

    ```c define <<check>>
    if (err) return;
    ```

two.md adds the check that was missing after `open_file();`, and changes nothing else:

    ```c replace <<a.c>>
    open_file();
    <<check>>
    read_header();
    <<check>>
    read_body();
    <<check>>
    close_file();
    <<check>>
    ```

Run `tmp/main build one.md two.md --out out`.

**The right answer** is one listing that adds one line. The command is to derive "the changes a reader must type". NOTES.md says that they needn't be the shortest, because a fragment's lines are kept first and an include may have moved. But none has moved here, and adding the one line keeps every line of the fragment.

**The program** prints four listings, in changes.md and text.md alike. They delete `read_header();`, replace `read_body();` with `read_header();`, replace `close_file();` with `read_body();`, and add `close_file();` and a check at the end. They do lead to the right file, but none shows the change that the chapter is about.

It grows with the file. With 20 functions that each end in `<<check>>`, adding the first one's check gave 20 listings and 212 lines to type, for one new line. Removing it gave 211 lines to type, for none.

### Bug 2: a listing fits two places if the indentation is no-break spaces
Code that's pasted from a web page often has them, and JavaScript accepts them. Here `·` stands for U+00A0.

one.md:

    ```js file <<a.js>>
    function f() {
    ··a();
    ··b();
    ··c();
    ··d();
    ··if (x) {
    ····a();
    ····b();
    <<new>>
    ····c();
    ····d();
    ··}
    }
    ```

two.md:

    ```js define <<new>>
    ····n();
    ```

Run `tmp/main build one.md two.md --out out`.

**The right answer** has `if (x) {` and `}` in its context, as it does with ordinary spaces. Rule 2 in NOTES.md says that the printed lines fit only one place "even if I can't judge indentation on the page", and README.md calls that proved.

**The program** shows only `a();` and `b();` above the new line, and `c();` and `d();` below it. Apart from indentation, those also fit lines 2 to 5, which the reader comes to first. The same happens with ideographic spaces (U+3000), and where two places differ only by a no-break space at a line's end, so that they look exactly alike.

### Bug 3: three more lines lose their block without a report
These are like the first review's bugs, but have no lone double quote and no backtick in a name. Put each in place of line 5 in its Bug 2:

    Add ``two'': ```c extend <<a.c>>

    ``` ```c extend <<a.c>>

    > <!-- note
    > --> ```c extend <<a.c>>

**The right answer** is a mistake at the marker's line, and exit code 1. README.md promises that for unpartnered marks and a whole marker, with "anything in front of the marks". The first is reported without its TeX quotes, and the third without its `>` marks, since its comment has ended. The second is a line of backticks with more backticks and a marker, which README.md also says is reported.

**The program** prints nothing and exits with 0, and a.c lacks `two();`.

### For the owner to decide
Each was seen, with exit code 0 and no warning.

1. **Should an include with a no-break space beside it be reported?** Before or after `<<b>>`, it can't be seen, but it makes the line code. If `<<b>>` is also included elsewhere, there's no warning. README.md's "slip in an include" may cover this.
2. **Should a line that's only a marker between two sets of marks be reported?** An editor that closes backticks as they're typed could leave ```` ```c extend <<a.c>>``` ````. It's taken for inline code, which looks deliberate, and the block below it is lost.
3. **Is it all right that one moved line can have a long table retyped?** In 5,000 repetitive rows, 740 changed and a comment moved from the top to the end. All 5,000 were to be typed again. With 3,000 rows, only the changed ones and the comment were.
