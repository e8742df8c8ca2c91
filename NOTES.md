# Notes

## Open questions
SPEC.md is a brief. These are the choices that its owner is likeliest to want changed.

- **What are manuscripts written in?** It doesn't say. They're taken to be Markdown, one file for each chapter, with a fragment's name on its code fence.
- **May a fragment include one that a later chapter defines?** Yes. The include stands for no lines until that chapter, so an author can leave room for what's coming. A name that no chapter defines is an error.
- **In which file does a change's context identify only one place?** In the file as the reader has it at that moment, with the earlier changes made. The lines to delete count as part of what the reader looks for.

## Rules that must always hold
1. If I follow a chapter's printed changes in order, I get that chapter's files exactly, including indentation.
2. The lines printed to locate a change fit only one place in my file, even if I can't judge indentation on the page.
3. A chapter's program never contains a fragment that's introduced later.
4. Every generated line is mapped to the manuscript line that it came from.
5. A mistake in my markup is reported with its place, and never silently drops code from the program.
6. A build gives me the whole new output or leaves the old one, and never touches files outside it.
