// Writes the table that leads from each generated line back to the manuscript.
import printf
import ./book { Book }
import ./programs { Program }

// The columns are separated by tabs. A fragment's name can't hold a tab, but a chapter's file's
// can.
pub fn text(book: Book, program: Program) -> Text {
  var rows = "file\tline\tmanuscript\tmanuscript_line\tfragment\n"
  for path, file in program {
    for index, origin in file.origins {
      block = book.blocks[origin.block]
      source = printf.replace_control_chars(block.source)
      rows.add("{path}\t{index + 1}\t{source}\t{block.line_of(origin.index)}\t{block.name}\n")
    }
  }

  rows
}
