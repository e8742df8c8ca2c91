// Assembles the program as it stands after a chapter.
import ./book { Book }
import ./manuscript { Block, Mistakes }

// Names a line of the manuscript, as an index into the book's blocks and one into its pieces.
pub data Origin { block: Size, index: Size }

// There's an origin for each line.
pub data File { lines: List<Text> = [], origins: List<Origin> = [] }

pub fn File.text(self) -> Text { @lines.map(line => "{line}\n").join("") }

// A program's files by their paths, in the order of those paths.
pub type Program = Map<Text, File>

// The pieces that each fragment has at some point in the book.
type Fragments = Map<Text, List<Origin>>

pub fn assemble(book: Book, chapter: Size) -> Program {
  fragments = fragments_after(book.blocks, chapter)
  files = files_after(book.blocks, chapter)
  var program = Program()
  for path in files.keys().sorted() {
    if folder_among(path, files) is some(folder) {
      message = "<<{folder}>> is a file in chapter {chapter}, so it can't also be a folder"
      fail Mistakes { findings: [book.blocks[files[path]].finding(message)] }
    }

    program[path] = expand(book.blocks, fragments, path)
  }

  program
}

fn fragments_after(blocks: [Block], chapter: Size) -> Fragments {
  var fragments = Fragments()
  for at, block in blocks {
    if block.chapter > chapter { continue }

    edit pieces = fragments.get_or_insert(block.name, [])
    if block.action is not :extend { pieces.clear() }
    if block.action is :delete { continue }
    for index in 0..block.pieces.size { pieces.push(Origin { block: at, index }) }
  }

  fragments
}

// Returns the index of the block that created each file.
fn files_after(blocks: [Block], chapter: Size) -> Map<Text, Size> {
  var files = Map<Text, Size>()
  for at, block in blocks {
    if block.chapter > chapter { continue }

    match block.action {
      :file => files[block.name] = at
      :delete => files.swap_remove(block.name)
      :define | :extend | :replace => {}
    }
  }

  files
}

// Returns a folder of the path that's also one of the files.
fn folder_among(path: Str, files: Map<Text, Size>) -> Text? {
  for end, byte in path.bytes {
    if byte == '/' and files.has(path[..end]) { return path[..end] }
  }

  none
}

// A fragment that's being expanded, with the index of its next piece.
type Frame { name: Text, indent: Text, next: Size = 0 }

// This keeps its own stack, so that includes can nest to any depth.
fn expand(blocks: [Block], fragments: Fragments, path: Str) -> File {
  var file = File {}
  var stack: List<Frame> = [Frame { name: path, indent: "" }], open = Set<Text>()
  open.add(path)
  while stack.pop() is some(frame) {
    origin = fragments[frame.name].get(frame.next) else {
      open.swap_remove(frame.name)
      continue
    }

    stack.push(Frame { ..frame, next: frame.next + 1 })
    block = blocks[origin.block]
    match block.pieces[origin.index] {
      :code(code) => {
        file.lines.push(if code.is_empty() { "" } else { frame.indent + code })
        file.origins.push(origin)
      }
      :include(indent, name) => {
        if open.has(name) {
          fail Mistakes { findings: [block.finding_at(origin.index, cycle_message(stack, name))] }
        }

        // A fragment that a later chapter defines has no lines yet.
        if not fragments.has(name) { continue }
        open.add(name)
        stack.push(Frame { name, indent: frame.indent + indent })
      }
    }
  }

  file
}

fn cycle_message(stack: [Frame], name: Str) -> Text {
  start = stack.find_where(frame => frame.name == name) else panic("an open fragment has a frame")
  names = stack[start..].map(frame => "<<{frame.name}>>")
  "a fragment can't include itself: {names.join(" includes ")} includes <<{name}>>"
}
