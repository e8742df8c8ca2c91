// The terms and lemmas that tie the assembler's own state to src/copying.stet.
part of programs

spec fn has_pieces(book: Book, count: Int, chapter: Int, fragments: Fragments) -> Bool {
  every name: Text {
    pieces_in(fragments, name) == copying.pieces_of(book, count, chapter, name)
  }
}

spec fn pieces_in(fragments: Fragments, name: Text) -> [Origin] {
  if fragments.get(name) is some(pieces) { pieces } else { [] }
}

// The lines that are still to come from the fragments on the stack.
spec fn remaining(book: Book, chapter: Int, stack: [Frame]) -> [copying.Line] {
  frame = stack.last() else return []
  outer = stack[..stack.size - 1]
  rest_of(book, chapter, frame, book.blocks.size - outer.size) + remaining(book, chapter, outer)
}

spec fn rest_of(book: Book, chapter: Int, frame: Frame, depth: Int) -> [copying.Line] {
  pieces = copying.pieces_of(book, book.blocks.size, chapter, frame.name)
  copying.copied(book, chapter, pieces[min(frame.next, pieces.size)..], frame.indent, depth)
}

// No fragment is on the stack twice, and each one that's there is open.
spec fn are_open(stack: [Frame], open: Set<Text>, fragments: Fragments) -> Bool {
  stack.all_distinct(frame => frame.name)
    and every frame in stack { open.has(frame.name) and fragments.has(frame.name) }
}

proof fn stack_is_short(stack: [Frame], open: Set<Text>, fragments: Fragments) {
  require are_open(stack, open, fragments)
  claim stack.size <= fragments.size

  pigeonhole(stack, frame => frame.name, fragments.entry_list().map(entry => entry.key))
}
