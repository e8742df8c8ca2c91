// Nothing in a chapter's program comes from a later chapter. That follows from what the program is
// (src/copying.stet), and none of this is part of the built program.
import ./blocks { Block }
import ./book { Book }
import ./copying
import ./programs { File, Origin, Program }

// No file and no line comes from a later chapter, and each line is the one that its origin names.
pub proof fn nothing_comes_from_later(book: Book, chapter: Int, program: Program) {
  require copying.is_program_of(book, chapter, program)
  claim every path, _ in program {
    any block in book.blocks { creates(block, chapter, path) }
  } by {
    file_was_created(book, book.blocks.size, chapter, path)
  }

  claim every path, file in program { is_traced(book.blocks, chapter, file) } by {
    copy_is_traced(book, book.blocks.size, chapter, path, file)
  }
}

pub spec fn creates(block: Block, chapter: Int, path: Text) -> Bool {
  block.action is :file and block.name == path and block.chapter <= chapter
}

spec fn is_traced(blocks: [Block], chapter: Int, file: File) -> Bool {
  file.origins.size == file.lines.size and every at in 0..file.lines.size {
    is_introduced(blocks, chapter, file.origins[at])
      and is_copied(blocks, file.origins[at], file.lines[at])
  }
}

// The origin names a line of this chapter or an earlier one.
spec fn is_introduced(blocks: [Block], chapter: Int, origin: Origin) -> Bool {
  origin.block < blocks.size
    and blocks[origin.block].chapter <= chapter
    and origin.index < blocks[origin.block].pieces.size
}

// The line is the code at its origin, with nothing added but in front.
spec fn is_copied(blocks: [Block], origin: Origin, line: [u8]) -> Bool {
  blocks.get(origin.block) is some(block)
    and block.pieces.get(origin.index) is some(:code(code))
    and line.ends_with(code)
}

proof fn file_was_created(book: Book, count: Int, chapter: Int, path: Text) {
  require copying.is_file(book, count, chapter, path)
  claim any block in book.blocks { creates(block, chapter, path) }
}

proof fn copy_is_traced(book: Book, count: Int, chapter: Int, path: Text, file: File) {
  require copying.is_copy_of(book, count, chapter, path, file)
  claim is_traced(book.blocks, chapter, file)

  pieces = copying.pieces_of(book, count, chapter, path)
  lines_are_traced(book, count, chapter, pieces, "", book.blocks.size)
}

proof fn lines_are_traced(
  book: Book,
  count: Int,
  chapter: Int,
  pieces: [Origin],
  indent: [u8],
  depth: Int,
) {
  require every origin in pieces {
    origin.block < book.blocks.size and book.blocks[origin.block].chapter <= chapter
  }

  claim every line in copying.copied(book, count, chapter, pieces, indent, depth) {
    is_introduced(book.blocks, chapter, line.origin)
      and is_copied(book.blocks, line.origin, line.text)
  }

  decreases (depth, pieces.size)

  if depth > 0 and pieces.first() is some(origin) {
    lines_are_traced(book, count, chapter, pieces[1..], indent, depth)
    if book.blocks[origin.block].pieces.get(origin.index) is some(:include(more, name)) {
      included = copying.pieces_of(book, count, chapter, name)
      lines_are_traced(book, count, chapter, included, indent + more, depth - 1)
    }
  }
}
