# Notes

## Rules that must always hold
1. If I follow a chapter's printed changes in order, I get that chapter's files exactly, including indentation.
2. The lines printed to locate a change fit only one place in my file, even if I can't judge indentation on the page.
3. A chapter's program never contains a fragment that's introduced later.
4. Every generated line is mapped to the manuscript line that it came from.
5. A mistake in my markup is reported with its place, and never silently drops code from the program, apart from the [slips that aren't reported](README.md#slips-that-arent-reported).
6. A build gives me the whole new output or leaves the old one, and never touches files outside it.
7. If my fence names an action, its block is either taken as a fragment or reported with its place. It's never passed over silently, apart from the [slips that aren't reported](README.md#slips-that-arent-reported).
8. If my fragment holds an opening fence whose closing fence would end it, I'm told where, and nothing is built.
9. If I leave a comment open and a later comment closes it, no fragment between them is lost silently.
10. If I follow the steps in the book's text in order, then after each one I have exactly the files that the blocks so far add up to, including indentation, and each listing fitted only one place.
11. No step shows code from a later block, even as context.
12. Every line that I wrote outside a marked block is in the text, unchanged and in order, and each step stands where its block stood.
13. Every line that I have to type is printed in full.
14. The deleted lines that a listing shows, and those that it counts, add up to the number in its sentence.
15. If a block only adds includes, or only removes them, I never retype a line that has a letter or digit.
16. I can tell where a change begins from its printed code, without counting hidden lines or judging any white space at a line's ends.

## Other rules
- Manuscripts are Markdown, one file for each chapter. Lists and HTML needn't be read exactly as Markdown reads them.
- Chapters are numbered from 1 in the order given, whatever their files are called. No file may be given twice.
- Chapters have to be UTF-8. Generated files end every line, including the last, with a line feed, whatever the manuscript uses.
- Blocks take effect in reading order, so a name has to be defined before it's extended or replaced, and can't be defined twice. A deleted file can be made again.
- Names are compared exactly, apart from spaces at their ends, and can't hold control characters.
- A file's path is relative, and has no backslash and no empty, `.` or `..` part.
- After any block, it's a mistake if a name is both a file and a folder, even if a later block mends it. The report is at the fence that made the file inside the folder.
- After any block, it's a mistake if a fragment that a file reaches includes itself, even if a later block mends it. The report is at the include that closes the circle.
- Only one mistake of those two kinds is reported at a time. One that lasts to a chapter's end comes before any that's mended sooner.
- An include of a later fragment stands for no lines until that fragment's block.
- An include of a deleted file stands for no lines.
- A fragment's line is a mistake if it would include a name that's defined anywhere in the book but for one missing angle bracket, or for white space that isn't ASCII at the line's ends, or both. Any other slip in an include is code, such as `<name>`, `<<name>>;`, `@<<name>` or a zero-width space. An author who wants `<<name>` as code renames the fragment.
- An included line that's empty gets no indentation.
- A fence counts at any indentation and in a list's item, and its own indentation isn't part of the code. Marks that are four or more columns deeper are code, and don't close it.
- A bare fence that can close a block does so, whatever it was meant for.
- A block is a mistake if it holds a fence that has `<<` or `>>` and whose closing fence would end it, or a marked fence that's indented less than it. Apart from the next rule, any other fence in an open block is code that's shown there.
- A fragment is a mistake if one of its lines would open a code block in prose, even after a list's marker, with the fragment's own mark, at least as many of them, and at most three columns deeper. The report is at the fragment's fence and names the first such line, where reading goes on. Inline code, and a fence that's shorter, deeper, quoted or of the other mark, are code.
- A fragment's line that isn't blank can't be indented less than its fence, even outside a list.
- Indentation is measured with a tab stop at every fourth column. A tab that reaches past its fence's column stays in the code.
- A block in an HTML comment that begins a line or a list's item is left out. If the comment begins an item or is four columns deep, a marked fence in it that's indented less is a mistake.
- A comment outside a block quote is a mistake if it hides a fence with a marker or a slip, and a second `<!--` begins anywhere before its `-->`, even in the hidden code. The report is at the comment's first line and names the first such fence. One that's quoted, or shown in another hidden block, counts too.
- Outside code blocks and comments, a line that opens no fragment is a mistake if it ends with a whole marker, and has two backticks or two tildes in a row anywhere before that. The marker's action follows a space, a tab or a mark. After a comment's `-->`, quoted or not, only the rest of the line is looked at.
- Backticks after that marker make no difference if the line begins with three, even after its indentation, a list's marker, a quote's `>` or a comment's end.
- If those marks have no partner and aren't in a caption, the line is a mistake even if it opens a quoted comment, or its name has a slip between quotes.
- A fence or a comment that's still open at the end of its chapter is a mistake.
- A fence in a block quote is a mistake if it has a marker or a slip in one, wherever the quote is in a list. If it's in a quoted comment, or only shown in a quoted code block, it's a mistake only if it has `<<` or `>>`.
- A block whose code is in no chapter's program gets a warning, unless its own chapter replaces or deletes it. Warnings don't change the exit code.
- changes.md goes from one chapter's end to the next one's, so a first attempt that's replaced within its chapter isn't listed there.
- A step has the listings that changes.md would have if every block were a chapter of its own, so a first attempt has its step.
- A block that leaves every file's lines as they were has nothing to type, even if it replaces them. It's shown as written if it has any line, even an empty one.
- A chapter's text ends each line with a line feed, whatever the manuscript uses, and has no byte-order mark. A line of only spaces or tabs is blank, so no empty line goes between it and a step.
- `text` checks the book before it looks at the chapter's number, so a mistake exits with 1 even if the book has no such chapter.
- A change's context is judged in the reader's file at that moment, with the earlier changes made. The lines to delete count as part of what the reader looks for, as far as any row that counts them.
- In choosing context, whatever Unicode counts as white space at a line's ends is ignored. Programs and listings keep the very characters that were written.
- A listing that deletes seven or more lines, blank or not, shows the first two and the last two, and counts the rest in one row, whatever `--context` is. Nothing else is shortened. From 1,000 up, the row's number has commas, as the sentence's counts do.
- That row stands for exactly its number of lines, whatever they hold. The rows above it, including any `@ top of file`, have to fit only one place by themselves. The context grows on both sides until they do, and the listing is still shortened.
- Changes needn't be the shortest possible. A fragment's lines are kept before any others, so moving an include past replaced lines has the reader type those again.
- When uses of fragments are added or removed and none moves, those that stay, and the unchanged code between them, aren't typed again, even if other lines change too.
- A use of a fragment that's removed in one place and added in another has moved, so the code that it passes may be typed again. If the fragment has other uses that stay, or other uses come or go too, and the use moves past another or into another fragment, it may be deleted and typed again where that's less to type.
- Deleted files are listed first, and then the others by path. A file's changes run from top to bottom.
- A listing's context never begins or ends with a blank line, except at a marked top or end of the file.
- Within replaced code, one or two unchanged lines with no letter or digit are typed again, so as not to split a change in two. Any character that isn't ASCII counts as a letter here, even a no-break space.
- A build refuses to replace a `chapters` folder that it didn't make, or one that holds a chapter's file.
- On a disk that can't swap two names in one step, a rebuild sets the old output aside and then renames the new one. A crash between the two leaves no `chapters` folder, and so does a disk that refuses both the second rename and its undoing. The next build that reaches the disk first puts the old output back. That's the one exception to rule 6.
