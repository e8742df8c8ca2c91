// The terms and lemmas that tie the assembler's own state to src/copying.stet.
part of programs

// The assembly has just the fragments and the files that its blocks of this book leave.
pub spec fn Assembly.is_of(self, book: Book) -> Bool {
  @fragments.size <= @count <= book.blocks.size
    and has_pieces(book, @count, @chapter, @fragments)
    and (every path: Text {
      @files.has(path) == copying.is_file(book, @count, @chapter, path)
    })
    and every path, at in @files {
      at < book.blocks.size
        and chronology.creates(book.blocks[at], @chapter, path)
        and @fragments.has(path)
    }
}

spec fn has_pieces(book: Book, count: Int, chapter: Int, fragments: Fragments) -> Bool {
  every name: Text {
    pieces_in(fragments, name) == copying.pieces_of(book, count, chapter, name)
  }
}

spec fn pieces_in(fragments: Fragments, name: Text) -> [Origin] {
  if fragments.get(name) is some(pieces) { pieces } else { [] }
}

// The lines that are still to come from the fragments on the stack.
spec fn remaining(book: Book, count: Int, chapter: Int, stack: [Frame]) -> [copying.Line] {
  frame = stack.last() else return []
  outer = stack[..stack.size - 1]
  rest_of(book, count, chapter, frame, book.blocks.size - outer.size)
    + remaining(book, count, chapter, outer)
}

spec fn rest_of(book: Book, count: Int, chapter: Int, frame: Frame, depth: Int) -> [copying.Line] {
  pieces = copying.pieces_of(book, count, chapter, frame.use.name)
  copying.copied(
    book,
    count,
    chapter,
    pieces[min(frame.next, pieces.size)..],
    frame.use.indent,
    depth,
  )
}

// No fragment is on the stack twice, and each one that's there is open.
spec fn are_open(stack: [Frame], open: Set<Text>, fragments: Fragments) -> Bool {
  stack.all_distinct(frame => frame.use.name)
    and every frame in stack { open.has(frame.use.name) and fragments.has(frame.use.name) }
}

proof fn stack_is_short(stack: [Frame], open: Set<Text>, fragments: Fragments) {
  require are_open(stack, open, fragments)
  claim stack.size <= fragments.size

  pigeonhole(stack, frame => frame.use.name, fragments.entry_list().map(entry => entry.key))
}

// The line that a piece gives, if it's code.
spec fn code_line(book: Book, origin: Origin, indent: [u8]) -> copying.Line {
  code = code_at(book, origin) else ""
  copying.Line { text: if code.is_empty() { "" } else { indent + code }, origin }
}

spec fn code_at(book: Book, origin: Origin) -> [u8]? {
  :code(code) = try (try book.blocks.get(origin.block)).pieces.get(origin.index) else return none
  code.bytes
}

proof fn code_is_copied(
  book: Book,
  count: Int,
  chapter: Int,
  pieces: [Origin],
  run: Int,
  indent: [u8],
  depth: Int,
) {
  require 0 <= run <= pieces.size and depth > 0
  require every origin in pieces[..run] { code_at(book, origin) is not none }
  claim copying.copied(book, count, chapter, pieces, indent, depth)
    == pieces[..run].map(origin => code_line(book, origin, indent))
      + copying.copied(book, count, chapter, pieces[run..], indent, depth)

  if run > 0 {
    code_is_copied(book, count, chapter, pieces[1..], run - 1, indent, depth)
  }
}

// The block at this index doesn't create, delete or change a file at this path.
pub spec fn is_left_alone(book: Book, at: Int, chapter: Int, path: Text) -> Bool {
  was_file = copying.is_file(book, at, chapter, path)
  copying.is_file(book, at + 1, chapter, path) == was_file
    and if was_file {
      copying.copy_of(book, at + 1, chapter, path) == copying.copy_of(book, at, chapter, path)
    }
}

proof fn only_reaching_files_change(book: Book, at: Size, chapter: Int) {
  require at < book.blocks.size
  claim every path: Text {
    reaches(book.reach, path, book.blocks[at].name) or is_left_alone(book, at, chapter, path)
  } by {
    if copying.is_file(book, at, chapter, path)
        and not reaches(book.reach, path, book.blocks[at].name) {
      unreached_block_adds_nothing(
        book,
        at,
        chapter,
        path,
        copying.pieces_of(book, at, chapter, path),
        "",
        book.blocks.size,
      )
    }
  }
}

proof fn unreached_block_adds_nothing(
  book: Book,
  at: Size,
  chapter: Int,
  path: Text,
  pieces: [Origin],
  indent: [u8],
  depth: Int,
) {
  require at < book.blocks.size and not reaches(book.reach, path, book.blocks[at].name)
  require every origin in pieces {
    origin.block < book.blocks.size and reaches(book.reach, path, book.blocks[origin.block].name)
  }

  claim copying.copied(book, at + 1, chapter, pieces, indent, depth)
    == copying.copied(book, at, chapter, pieces, indent, depth)
  decreases (depth, pieces.size)

  if depth > 0 and pieces.first() is some(origin) {
    unreached_block_adds_nothing(book, at, chapter, path, pieces[1..], indent, depth)
    if book.blocks[origin.block].pieces.get(origin.index) is some(:include(more, name)) {
      included = copying.pieces_of(book, at, chapter, name)
      unreached_block_adds_nothing(book, at, chapter, path, included, indent + more, depth - 1)
    }
  }
}

spec fn is_outline_at(book: Book, at: Size, chapter: Int) -> Bool {
  block = book.blocks.get(at) else return false
  (block.action is :extend
      or (block.action is :define and copying.pieces_of(book, at, chapter, block.name).is_empty()))
    and every piece in block.pieces {
      piece is :include(_, name) and copying.pieces_of(book, at + 1, chapter, name).is_empty()
    }
}

// The pieces that the block at this index puts in a fragment.
spec fn pieces_from(book: Book, at: Size, chapter: Int, name: Text) -> [Origin] {
  block = book.blocks.get(at) else return []
  if block.chapter <= chapter and block.name == name {
    copying.first_pieces(at, block.pieces.size)
  } else {
    []
  }
}

proof fn outline_changes_no_file(book: Book, at: Size, chapter: Int) {
  require is_outline_at(book, at, chapter)
  claim every path: Text { is_left_alone(book, at, chapter, path) } by {
    outline_adds_nothing(
      book,
      at,
      chapter,
      copying.pieces_of(book, at, chapter, path),
      pieces_from(book, at, chapter, path),
      "",
      book.blocks.size,
    )
  }
}

proof fn outline_adds_nothing(
  book: Book,
  at: Size,
  chapter: Int,
  pieces: [Origin],
  added: [Origin],
  indent: [u8],
  depth: Int,
) {
  require is_outline_at(book, at, chapter) and every origin in added { origin.block == at }
  claim copying.copied(book, at + 1, chapter, pieces + added, indent, depth)
    == copying.copied(book, at, chapter, pieces, indent, depth)
  decreases (depth, pieces.size + added.size)

  if depth <= 0 { return }

  if pieces.first() is some(origin) {
    outline_adds_nothing(book, at, chapter, pieces[1..], added, indent, depth)
    if book.blocks.get(origin.block) is some(block)
        and block.pieces.get(origin.index) is some(:include(more, name)) {
      included = copying.pieces_of(book, at, chapter, name)
      outline_adds_nothing(
        book,
        at,
        chapter,
        included,
        pieces_from(book, at, chapter, name),
        indent + more,
        depth - 1,
      )
    }
  } else if not added.is_empty() {
    outline_adds_nothing(book, at, chapter, pieces, added[1..], indent, depth)
  }
}
