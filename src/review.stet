// Assembles every chapter, to find the problems that no block shows by itself.
import ./book { Book }
import ./findings { Finding }
import ./programs

// Fails if there's no program after some chapter or block. Otherwise it returns a warning for each
// block whose code is printed in the book, but is in no chapter's program.
pub fn warnings(book: Book, chapter_count: Size) -> List<Finding> {
  claim before programs.assemble(given, chapter) {
    identical(given, book) and chapter == programs.assemble.calls.size + 1
  }

  claim if succeeds {
    programs.assemble.calls.size == chapter_count and programs.assemble never failed
  }

  claim if succeeds { programs.check_each_block returned _ }

  var is_used = List.filled(book.blocks.size, false)
  for chapter in 1..=chapter_count {
    for _, file in programs.assemble(book, chapter) {
      for origin in file.origins { is_used[origin.block] = true }
    }
  }

  programs.check_each_block(book, chapter_count)

  // An author may show a first attempt, and improve on it before the chapter ends.
  var superseded = Set<(Size, Text)>(), findings = List<Finding>()
  for at, block in reverse book.blocks {
    has_code = block.pieces.any(piece => piece is :code(_))
    if has_code
        and not is_used[at]
        and block.action is not :delete
        and not superseded.has((block.chapter, block.name)) {
      findings.push(
        block.finding("warning: this code of <<{block.name}>> is in no chapter's program")
      )
    }

    if block.action is :replace | :delete { superseded.add((block.chapter, block.name)) }
  }

  findings.reversed()
}
