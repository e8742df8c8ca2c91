// What a chapter's program is, as a reader would copy it out of the book by hand. The claims are
// stated in these terms, and none of this is part of the built program.
import ./book { Book }
import ./programs { File, Origin, Program }

// The program has just this chapter's files, and each has just its lines.
pub spec fn is_program_of(book: Book, chapter: Int, program: Program) -> Bool {
  (every path: Text {
    program.has(path) == is_file(book, book.blocks.size, chapter, path)
  }) and every path, file in program { is_copy_of(book, book.blocks.size, chapter, path, file) }
}

// Says whether the first `count` blocks, less those of later chapters, leave a file at this path.
pub spec fn is_file(book: Book, count: Int, chapter: Int, path: Text) -> Bool {
  decreases count

  block = book.blocks.get(count - 1) else return false
  if block.chapter <= chapter and block.name == path and block.action is :file | :delete {
    block.action is :file
  } else {
    is_file(book, count - 1, chapter, path)
  }
}

// Returns the pieces that those blocks leave in a fragment.
pub spec fn pieces_of(book: Book, count: Int, chapter: Int, name: Text) -> [Origin] {
  decreases count

  block = book.blocks.get(count - 1) else return []
  earlier = pieces_of(book, count - 1, chapter, name)
  if block.chapter > chapter or block.name != name { return earlier }

  match block.action {
    :file | :define | :replace => first_pieces(count - 1, block.pieces.size)
    :extend => earlier + first_pieces(count - 1, block.pieces.size)
    :delete => []
  }
}

pub spec fn first_pieces(block: Size, count: Size) -> [Origin] {
  claim every origin in result { origin.block == block }

  if count == 0 {
    []
  } else {
    first_pieces(block, count - 1) + [Origin { block, index: count - 1 }]
  }
}

pub spec data Line { text: [u8], origin: Origin }

// The file has these lines and origins, in this order.
pub spec fn is_copy_of(book: Book, count: Int, chapter: Int, path: Text, file: File) -> Bool {
  file.origins.size == file.lines.size and lines_in(file) == copy_of(book, count, chapter, path)
}

// Includes can't nest deeper than the book has blocks, so the limit on their depth makes no
// difference.
pub spec fn copy_of(book: Book, count: Int, chapter: Int, path: Text) -> [Line] {
  copied(book, count, chapter, pieces_of(book, count, chapter, path), "", book.blocks.size)
}

pub spec fn lines_in(file: File) -> [Line] {
  range_list(0, min(file.lines.size, file.origins.size))
    .map(at => Line { text: file.lines[at], origin: file.origins[at] })
}

// Copies out the pieces in order, and follows includes to this depth.
pub spec fn copied(
  book: Book,
  count: Int,
  chapter: Int,
  pieces: [Origin],
  indent: [u8],
  depth: Int,
) -> [Line] {
  decreases (depth, pieces.size)

  if depth <= 0 { return [] }

  origin = pieces.first() else return []
  rest = copied(book, count, chapter, pieces[1..], indent, depth)
  block = book.blocks.get(origin.block) else return rest
  piece = block.pieces.get(origin.index) else return rest
  match piece {
    :code(code) => [Line { text: if code.is_empty() { "" } else { indent + code }, origin }] + rest
    :include(more, name) => {
      included = pieces_of(book, count, chapter, name)
      copied(book, count, chapter, included, indent + more, depth - 1) + rest
    }
  }
}
