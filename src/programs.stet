// Assembles the program as it stands after a chapter or a block.
part programs_proofs

import ./blocks { Block }
import ./book { Book }
import ./chronology
import ./copying
import ./findings { Mistakes }
import ./reach { reaches }

// Names a line of the manuscript, as an index into the book's blocks and one into its pieces.
pub data Origin { block: Size, index: Size }

// One copy of a fragment, which has a file's lines from `start` to `end`. Among the file's uses,
// those inside it are the ones from `first_inner` up to itself.
pub data Use { name: Text, indent: Text, start: Size, end: Size, first_inner: Size }

// There's an origin for each line, and a use for each copy of a fragment that has any lines. The
// last use is the whole file.
pub data File { lines: List<Text> = [], origins: List<Origin> = [], uses: List<Use> = [] }

pub fn File.text(self) -> Text {
  claim @is_text(result)

  var text = ""
  for line in @lines { text.add("{line}\n") }
  text
}

// A line feed ends every line, including the last.
pub spec fn File.is_text(self, text: [u8]) -> Bool {
  text == @lines.flat_map(line => line.bytes + "\n")
}

// A program's files by their paths, in the order of those paths.
pub type Program = Map<Text, File>

// The pieces that each fragment has at some point in the book.
type Fragments = Map<Text, List<Origin>>

pub fn assemble(book: Book, chapter: Size) -> Program {
  // No file or line is missing, added, out of order or wrongly indented. It follows that nothing
  // comes from a later chapter, as `chronology.nothing_comes_from_later` proves.
  claim if succeeds { copying.is_program_of(book, chapter, result) }

  var assembly = Assembly(chapter)
  while assembly.count < book.blocks.size { assembly.advance(book) }

  var program = Program()
  for path in assembly.files.keys().sorted() {
    assembly.check_folders(book, path, chapter)
    program[path] = assembly.expand(book, path)
  }

  program
}

// What a book's first `count` blocks add up to, less those of the chapters after this one.
pub type Assembly {
  pub readonly chapter: Size,
  pub readonly count: Size,
  fragments: Fragments,
  files: Map<Text, Size>,  // This has the index of the block that created each file.
}

pub fn Assembly.new(chapter: Size) -> Assembly {
  Assembly { chapter, count: 0, fragments: Map(), files: Map() }
}

// Takes in the book's next block.
pub fn Assembly.advance(edit self, book: Book) {
  proved require @is_of(book) and @count < book.blocks.size
  claim @is_of(book) and @count == old @count + 1 and @chapter == old @chapter

  at = @count
  block = book.blocks[at]
  @count += 1
  if block.chapter > @chapter { return }

  match block.action {
    :file => @files[block.name] = at
    :delete => @files.swap_remove(block.name)
    :define | :extend | :replace => {}
  }

  edit pieces = @fragments.get_or_insert(block.name, [])
  if block.action is not :extend { pieces.clear() }
  if block.action is :delete { return }
  spec earlier = pieces
  for index in 0..block.pieces.size {
    invariant pieces == earlier + copying.first_pieces(at, index)

    pieces.push(Origin { block: at, index })
  }
}

// Fails if any block leaves no program, even if a later one mends that.
pub fn check_each_block(book: Book, chapter_count: Size) {
  var assembly = Assembly(chapter_count)
  for block in book.blocks {
    assembly.advance(book)
    for path in assembly.suspects_after(book, block) {
      if not assembly.files.has(path) { continue }
      assembly.check_folders(book, path, block.chapter)
      _ = assembly.expand(book, path)
    }
  }
}

// Returns the sorted paths of the files that the latest block could have broken. No others need
// checking, since all were sound before it, and a file can only be broken in these two ways.
fn Assembly.suspects_after(self, book: Book, block: Block) -> List<Text> {
  var suspects = List<Text>()

  // A file's folder only becomes a file too if one of the two is new. Either way, the inner path
  // begins with the new one.
  if block.action is :file {
    suspects.append(@files.filter((path, _) => path.starts_with(block.name)).keys())
  }

  // A file only comes to reach a circle through one of the block's own includes, and an include of
  // a fragment with no pieces leads nowhere.
  if block.pieces.any(piece => piece is :include(_, name) and @has_any_pieces(name)) {
    suspects.append(book.files_reaching(block.name))
  }

  suspects.sorted()
}

fn Assembly.has_any_pieces(self, name: Text) -> Bool {
  @fragments.get(name) is some(pieces) and not pieces.is_empty()
}

// Returns the sorted paths of the files that the next block may create, change or delete.
pub fn Assembly.changed_next(self, book: Book) -> List<Text> {
  proved require @is_of(book) and @count < book.blocks.size
  claim every path: Text {
    result.has(path) or is_left_alone(book, @count, @chapter, path)
  }

  block = book.blocks[@count]
  if @is_outline(block) {
    proof outline_changes_no_file(book, @count, @chapter)
    return []
  }

  proof only_reaching_files_change(book, @count, @chapter)
  book.files_reaching(block.name)
}

// Says whether all that the block would do is add includes that stand for nothing yet.
fn Assembly.is_outline(self, block: Block) -> Bool {
  (block.action is :extend or (block.action is :define and not @has_any_pieces(block.name)))
    and block.pieces.all(
      piece => piece is :include(_, name) and name != block.name and not @has_any_pieces(name)
    )
}

pub fn Assembly.file(self, book: Book, path: Text) -> File? {
  proved require @is_of(book)
  claim if succeeds {
    (result is not none) == copying.is_file(book, @count, @chapter, path)
  }

  claim if succeeds and result is some(file) {
    copying.is_copy_of(book, @count, @chapter, path, file)
  }

  if @files.has(path) { @expand(book, path) } else { none }
}

fn Assembly.check_folders(self, book: Book, path: Text, chapter: Size) {
  if folder_among(path, @files) is some(folder) {
    message = "<<{folder}>> is a file in chapter {chapter}, so it can't also be a folder"
    fail Mistakes { findings: [book.blocks[@files[path]].finding(message)] }
  }
}

// Returns a folder of the path that's also one of the files.
fn folder_among(path: Str, files: Map<Text, Size>) -> Text? {
  for end, byte in path.bytes {
    if byte == '/' and files.has(path[..end]) { return path[..end] }
  }

  none
}

// A use that's being expanded, and so has no end yet, with the index of its fragment's next piece.
type Frame { use: Use, next: Size = 0 }

// Returns the frame of a use that begins after the file's last line.
fn Frame.new(take name: Text, take indent: Text, file: File) -> Frame {
  start = file.lines.size
  Frame { use: Use { name, indent, start, end: start, first_inner: file.uses.size } }
}

// Ends a use at the file's last line, and records it if it has any lines.
fn File.end_use(edit self, take use: Use) {
  if use.start < @lines.size { @uses.push(Use { ..use, end: @lines.size }) }
}

// This keeps its own stack, so that includes can nest to any depth.
fn Assembly.expand(self, book: Book, path: Text) -> File {
  proved require @is_of(book) and @files.has(path)
  claim if succeeds { copying.is_copy_of(book, @count, @chapter, path, result) }

  spec whole = copying.copy_of(book, @count, @chapter, path)
  var file = File {}
  var stack: List<Frame> = [Frame(path, "", file)], open = Set<Text>()
  open.add(path)
  while stack.pop() is some(frame) {
    invariant are_open(stack, open, @fragments)
    invariant copying.lines_in(file) + remaining(book, @count, @chapter, stack) == whole

    proof stack_is_short(stack + [frame], open, @fragments)
    pieces = @fragments[frame.use.name][frame.next..]
    run = add_code(edit file, book, pieces, frame.use.indent)
    spec depth = book.blocks.size - stack.size
    proof code_is_copied(book, @count, @chapter, pieces, run, frame.use.indent, depth)
    origin = pieces.get(run) else {
      open.swap_remove(frame.use.name)
      file.end_use(take frame.use)
      continue
    }

    block = book.blocks[origin.block]
    :include(more, name) = block.pieces[origin.index] else panic("code ends at an include")
    indent = frame.use.indent + more
    stack.push(Frame { ..frame, next: frame.next + run + 1 })

    // A fragment that a later block defines has no lines yet.
    if not @fragments.has(name) { continue }
    if open.has(name) {
      fail Mistakes { findings: [block.finding_at(origin.index, cycle_message(stack, name))] }
    }

    open.add(name)
    stack.push(Frame(name, indent, file))
  }

  file
}

// Adds the pieces that come before the first include, and counts them.
fn add_code(edit file: File, book: Book, pieces: [Origin], indent: Str) -> Size {
  proved require file.origins.size == file.lines.size
  claim result <= pieces.size
    and every origin in pieces[..result] { code_at(book, origin) is not none }
  claim file.origins.size == file.lines.size
  claim copying.lines_in(file)
    == copying.lines_in(old file) + pieces[..result].map(origin => code_line(book, origin, indent))

  for at, origin in pieces {
    :code(code) = book.blocks[origin.block].pieces[origin.index] else return at
    file.lines.push(if code.is_empty() { "" } else { indent + code })
    file.origins.push(origin)
  }

  pieces.size
}

fn cycle_message(stack: [Frame], name: Str) -> Text {
  start =
    stack.find_where(frame => frame.use.name == name) else panic("an open fragment has a frame")
  names = stack[start..].map(frame => "<<{frame.use.name}>>")
  "a fragment can't include itself: {names.join(" includes ")} includes <<{name}>>"
}
