// The terms and lemmas that tie the assembler's own state to src/copying.stet.
part of programs

// The assembly has just the fragments and the files that its blocks of this book leave.
pub spec fn Assembly.is_of(self, book: Book) -> Bool {
  @fragments.size <= @count <= book.blocks.size
    and has_pieces(book, @count, @chapter, @fragments)
    and are_introduced(book.blocks, @chapter, @fragments)
    and (every path: Text {
      @files.has(path) == copying.is_file(book, @count, @chapter, path)
    })
    and every path, at in @files {
      at < book.blocks.size and creates(book.blocks[at], @chapter, path) and @fragments.has(path)
    }
}

spec fn has_pieces(book: Book, count: Int, chapter: Int, fragments: Fragments) -> Bool {
  every name: Text {
    pieces_in(fragments, name) == copying.pieces_of(book, count, chapter, name)
  }
}

spec fn pieces_in(fragments: Fragments, name: Text) -> [Origin] {
  if fragments.get(name) is some(pieces) { pieces } else { [] }
}

// The lines that are still to come from the fragments on the stack.
spec fn remaining(book: Book, count: Int, chapter: Int, stack: [Frame]) -> [copying.Line] {
  frame = stack.last() else return []
  outer = stack[..stack.size - 1]
  rest_of(book, count, chapter, frame, book.blocks.size - outer.size)
    + remaining(book, count, chapter, outer)
}

spec fn rest_of(book: Book, count: Int, chapter: Int, frame: Frame, depth: Int) -> [copying.Line] {
  pieces = copying.pieces_of(book, count, chapter, frame.name)
  copying.copied(book, count, chapter, pieces[min(frame.next, pieces.size)..], frame.indent, depth)
}

// No fragment is on the stack twice, and each one that's there is open.
spec fn are_open(stack: [Frame], open: Set<Text>, fragments: Fragments) -> Bool {
  stack.all_distinct(frame => frame.name)
    and every frame in stack { open.has(frame.name) and fragments.has(frame.name) }
}

proof fn stack_is_short(stack: [Frame], open: Set<Text>, fragments: Fragments) {
  require are_open(stack, open, fragments)
  claim stack.size <= fragments.size

  pigeonhole(stack, frame => frame.name, fragments.entry_list().map(entry => entry.key))
}
