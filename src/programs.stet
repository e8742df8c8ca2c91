// Assembles the program as it stands after a chapter.
import ./book { Book }
import ./manuscript { Block, Mistakes }

// Names a line of the manuscript, as an index into the book's blocks and one into its pieces.
pub data Origin { block: Size, index: Size }

// There's an origin for each line.
pub data File { lines: List<Text> = [], origins: List<Origin> = [] }

pub fn File.text(self) -> Text { @lines.map(line => "{line}\n").join("") }

// A program's files by their paths, in the order of those paths.
pub type Program = Map<Text, File>

// The pieces that each fragment has at some point in the book.
type Fragments = Map<Text, List<Origin>>

// The origin names a line of this chapter or an earlier one.
spec fn is_introduced(blocks: [Block], chapter: Int, origin: Origin) -> Bool {
  origin.block < blocks.size
    and blocks[origin.block].chapter <= chapter
    and origin.index < blocks[origin.block].pieces.size
}

// The line is the code at its origin, with nothing added but in front.
spec fn is_copied(blocks: [Block], origin: Origin, line: Text) -> Bool {
  blocks.get(origin.block) is some(block)
    and block.pieces.get(origin.index) is some(:code(code))
    and line.ends_with(code)
}

spec fn is_traced(blocks: [Block], chapter: Int, file: File) -> Bool {
  file.origins.size == file.lines.size and every at in 0..file.lines.size {
    is_introduced(blocks, chapter, file.origins[at])
      and is_copied(blocks, file.origins[at], file.lines[at])
  }
}

spec fn are_introduced(blocks: [Block], chapter: Int, fragments: Fragments) -> Bool {
  every _, origins in fragments {
    every origin in origins { is_introduced(blocks, chapter, origin) }
  }
}

spec fn creates(block: Block, chapter: Int, path: Text) -> Bool {
  block.action is :file and block.name == path and block.chapter <= chapter
}

pub fn assemble(book: Book, chapter: Size) -> Program {
  // No file and no line comes from a later chapter, and each line is the one that its origin names.
  claim if succeeds {
    every path, _ in result {
      any block in book.blocks { creates(block, chapter, path) }
    }
  }

  claim if succeeds {
    every _, file in result { is_traced(book.blocks, chapter, file) }
  }

  fragments = fragments_after(book.blocks, chapter)
  files = files_after(book.blocks, chapter)
  var program = Program()
  for path in files.keys().sorted() {
    if folder_among(path, files) is some(folder) {
      message = "<<{folder}>> is a file in chapter {chapter}, so it can't also be a folder"
      fail Mistakes { findings: [book.blocks[files[path]].finding(message)] }
    }

    program[path] = expand(book.blocks, fragments, path)
  }

  program
}

fn fragments_after(blocks: [Block], chapter: Size) -> Fragments {
  claim are_introduced(blocks, chapter, result)

  var fragments = Fragments()
  for at, block in blocks {
    if block.chapter > chapter { continue }

    edit pieces = fragments.get_or_insert(block.name, [])
    if block.action is not :extend { pieces.clear() }
    if block.action is :delete { continue }
    for index in 0..block.pieces.size { pieces.push(Origin { block: at, index }) }
  }

  fragments
}

// Returns the index of the block that created each file.
fn files_after(blocks: [Block], chapter: Size) -> Map<Text, Size> {
  claim every path, at in result { at < blocks.size and creates(blocks[at], chapter, path) }

  var files = Map<Text, Size>()
  for at, block in blocks {
    if block.chapter > chapter { continue }

    match block.action {
      :file => files[block.name] = at
      :delete => files.swap_remove(block.name)
      :define | :extend | :replace => {}
    }
  }

  files
}

// Returns a folder of the path that's also one of the files.
fn folder_among(path: Str, files: Map<Text, Size>) -> Text? {
  for end, byte in path.bytes {
    if byte == '/' and files.has(path[..end]) { return path[..end] }
  }

  none
}

// A fragment that's being expanded, with the index of its next piece.
type Frame { name: Text, indent: Text, next: Size = 0 }

// This keeps its own stack, so that includes can nest to any depth.
fn expand(blocks: [Block], fragments: Fragments, path: Str) -> File {
  claim if succeeds {
    every chapter: Int {
      if are_introduced(blocks, chapter, fragments) { is_traced(blocks, chapter, result) }
    }
  }

  var file = File {}
  var stack: List<Frame> = [Frame { name: path, indent: "" }], open = Set<Text>()
  open.add(path)
  while stack.pop() is some(frame) {
    origin = fragments[frame.name].get(frame.next) else {
      open.swap_remove(frame.name)
      continue
    }

    stack.push(Frame { ..frame, next: frame.next + 1 })
    block = blocks[origin.block]
    match block.pieces[origin.index] {
      :code(code) => {
        file.lines.push(if code.is_empty() { "" } else { frame.indent + code })
        file.origins.push(origin)
      }
      :include(indent, name) => {
        if open.has(name) {
          fail Mistakes { findings: [block.finding_at(origin.index, cycle_message(stack, name))] }
        }

        // A fragment that a later chapter defines has no lines yet.
        if not fragments.has(name) { continue }
        open.add(name)
        stack.push(Frame { name, indent: frame.indent + indent })
      }
    }
  }

  file
}

fn cycle_message(stack: [Frame], name: Str) -> Text {
  start = stack.find_where(frame => frame.name == name) else panic("an open fragment has a frame")
  names = stack[start..].map(frame => "<<{frame.name}>>")
  "a fragment can't include itself: {names.join(" includes ")} includes <<{name}>>"
}
