# Notes

## Rules that must always hold
1. If I follow a chapter's printed changes in order, I get that chapter's files exactly, including indentation. If I follow the steps in the text, then after each one I have just as exactly the files that the blocks so far add up to.
2. The code that's printed to locate a change or a step fits only one place in my file. I can tell where it begins without counting hidden lines, or judging indentation or any other white space at a line's ends.
3. A chapter's program never contains a fragment that's introduced later, and no step shows code from a later block, even as context.
4. Every generated line is mapped to the manuscript line that it came from.
5. A mistake in my markup is reported with its place, and never silently drops code from the program, so a fence that names an action is either taken as a fragment or reported. The only exceptions are the [slips that aren't reported](README.md#slips-that-arent-reported).
6. A build gives me the whole new output or leaves the old one, and never touches files outside it.
7. If my fragment holds an opening fence whose closing fence would end it, I'm told where, and nothing is built.
8. If I leave a comment open and a later comment closes it, no fragment between them is lost silently.
9. Every line that I wrote outside a marked block is in the text, unchanged and in order, and each step stands where its block stood.
10. Every line that I have to type is printed in full.
11. The deleted lines that a listing shows, and those that it counts, add up to the number in its sentence.
12. If a block only adds includes, or only removes them, I never retype a line that has a letter or digit.

## Other rules
These are the rules that neither SPEC.md nor README.md gives.

### Names, paths and includes
- Blocks take effect in reading order, so a name has to be defined before it's extended or replaced, and can't be defined twice. A deleted file can be made again.
- Names are compared exactly, apart from spaces at their ends, and can't hold control characters.
- A file's path is relative, and has no backslash and no empty, `.` or `..` part.
- An include of a deleted file stands for no lines.
- An included line that's empty gets no indentation.
- A name that's both a file and a folder is reported at the fence that made the file inside the folder. A fragment that includes itself is reported at the include that closes the circle. Only one mistake of those two kinds is reported at a time, and one that lasts to a chapter's end comes before any that's mended sooner.
- A block whose code is in no chapter's program gets a warning, unless its own chapter replaces or deletes it. Warnings don't change the exit code.

### Fences
- Lists and HTML needn't be read exactly as Markdown reads them.
- A fence counts at any indentation and in a list's item, and its own indentation isn't part of the code. Marks that are four or more columns deeper are code, and don't close it.
- A fragment's line that isn't blank can't be indented less than its fence, even outside a list.
- Indentation is measured with a tab stop at every fourth column. A tab that reaches past its fence's column stays in the code.
- A fence or a comment that's still open at the end of its chapter is a mistake.
- Any block is a mistake if it holds a fence that has `<<` or `>>` and whose closing fence would end it, or a marked fence that's indented less than it.
- A fragment that holds an opening fence like its own, even after a list's marker, is reported at its own fence. The report names the first such line, where reading goes on.
- Apart from those two rules, a fence in an open block is code that's shown there. So is inline code.

### Comments and block quotes
- A block in an HTML comment that begins a line or a list's item is left out. If the comment begins an item or is four columns deep, a marked fence in it that's indented less is a mistake.
- A comment that hides a marked fence and has a second `<!--` is only a mistake outside a block quote. The report is at the comment's first line and names the first such fence. One that's quoted, or shown in another hidden block, counts too.
- A fence in a block quote is a mistake if it has a marker or a slip in one, wherever the quote is in a list. If it's in a quoted comment, or only shown in a quoted code block, it's a mistake only if it has `<<` or `>>`.

### A marker on a line that isn't a fence
- Such a marker is only reported if its action follows a space, a tab or a mark. After a comment's `-->`, quoted or not, only the rest of the line is looked at.
- A line also counts as beginning with three backticks if they follow its indentation, a list's marker, a quote's `>` or a comment's end.
- If the marks before the marker have no partner and aren't in a caption, the line is a mistake even if it opens a quoted comment, or its name has a slip between quotes.

### Changes and steps
- changes.md goes from one chapter's end to the next one's, so a first attempt that's replaced within its chapter isn't listed there. It does have its step in the text.
- Deleted files are listed first, and then the others by path. A file's changes run from top to bottom.
- A block that leaves every file's lines as they were has nothing to type, even if it replaces them. An empty line is enough to have it shown as written.
- A listing's context never begins or ends with a blank line, except at a marked top or end of the file.
- A long deletion is shortened whatever `--context` is, and its blank lines count toward the seven. From 1,000 up, the number in its counting row has commas, as a sentence's counts do.
- If the rows above a count, including any `@ top of file`, fit more than one place, the context grows on both sides, and the listing is still shortened.
- Changes needn't be the shortest possible. A fragment's lines are kept before any others, so moving an include past replaced lines has the reader type those again.
- A use of a fragment that's removed in one place and added in another has moved, so the code that it passes may be typed again. If the fragment has other uses that stay, or other uses come or go too, and the use moves past another or into another fragment, it may be deleted and typed again where that's less to type.
- Within replaced code, one or two unchanged lines with no letter or digit are typed again, so as not to split a change in two. Any character that isn't ASCII counts as a letter here, even a no-break space.

### The commands and their output
- No file may be given twice.
- `text` checks the book before it looks at the chapter's number, so a mistake exits with 1 even if the book has no such chapter.
- Generated files and a chapter's text end every line, including the last, with a line feed, whatever the manuscript uses. The text has no byte-order mark.
- A line of only spaces or tabs is blank, so no empty line goes between it and a step.
- A build refuses to replace a `chapters` folder that it didn't make.
- On a disk that can't swap two names in one step, a rebuild sets the old output aside and then renames the new one. A crash between the two leaves no `chapters` folder, and so does a disk that refuses both the second rename and its undoing. The next build that reaches the disk first puts the old output back. That's the one exception to rule 6.
