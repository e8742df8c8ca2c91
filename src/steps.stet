// Works out what a reader types at each of a chapter's blocks.
import parallel
import ./book { Book }
import ./changes { Context }
import ./copying
import ./listings
import ./programs { Assembly, Program }
import ./reading
import ./updates

// `block` is an index into the book's blocks. There are no lines if it changes no file.
pub data Step { block: Size, lines: List<Text> }

// A long chapter's blocks are shared out among the cores in runs. Each run has to go through the
// book from its start, so there are only a few.
const most_runs = 8
const shortest_run = 16

pub fn in_chapter(book: Book, chapter: Size, context: Context) -> List<Step> {
  claim if succeeds { are_steps_of(book, chapter, result) }

  var blocks = List<Size>()
  for at, block in book.blocks {
    invariant blocks == blocks_in(book, at, chapter)

    if block.chapter == chapter { blocks.push(at) }
  }

  size = max(blocks.size.ceil_div(most_runs), shortest_run)
  runs = parallel.filled_by(most_runs, run => {
    steps_at(
      blocks[min(run * size, blocks.size)..min(run * size + size, blocks.size)],
      book,
      chapter,
      context,
    )
  })

  var steps = List<Step>()
  for index, run in runs {
    invariant are_steps_at(book, chapter, blocks[..min(index * size, blocks.size)], steps)

    steps.extend(run)
  }

  steps
}

fn steps_at(blocks: [Size], book: Book, chapter: Size, context: Context) -> List<Step> {
  require every index in 1..blocks.size { blocks[index - 1] < blocks[index] }
  require every block in blocks { block < book.blocks.size }
  claim if succeeds { are_steps_at(book, chapter, blocks, result) }

  // A file is kept in `known` from one step that needs it to the next.
  var assembly = Assembly(chapter), known = Program(), steps = List<Step>()
  for index, block in blocks {
    invariant assembly.is_of(book) and assembly.chapter == chapter
    invariant index == blocks.size or assembly.count <= blocks[index]

    // No file that's kept is ever out of date.
    invariant are_files_of(book, assembly.count, chapter, known)

    while assembly.count < block {
      assembly.advance(book)
      known.clear()
    }

    steps.push(Step { block, lines: next_step(edit assembly, edit known, book, context) })
  }

  steps
}

// Each of the chapter's blocks has its step, in order.
pub spec fn are_steps_of(book: Book, chapter: Int, steps: [Step]) -> Bool {
  are_steps_at(book, chapter, blocks_in(book, book.blocks.size, chapter), steps)
}

spec fn are_steps_at(book: Book, chapter: Int, blocks: [Int], steps: [Step]) -> Bool {
  steps.size == blocks.size and every index, step in steps {
    step.block == blocks[index] and is_step(book, step.block, chapter, step.lines)
  }
}

spec fn blocks_in(book: Book, count: Int, chapter: Int) -> [Int] {
  range_list(0, count).filter(at => book.blocks.get(at) is some(block) and block.chapter == chapter)
}

// A reader who has what the blocks before this one add up to, and follows these lines, has just
// what they add up to with it. No listing on the way fits any place but one.
spec fn is_step(book: Book, block: Int, chapter: Int, lines: [Text]) -> Bool {
  opaque

  page = reading.page_of(lines)
  page.is_clear() and every path: Text {
    reading.followed(held_after(book, block, chapter, path), page.directions, path)
      == held_after(book, block + 1, chapter, path)
  }
}

spec fn held_after(book: Book, count: Int, chapter: Int, path: Text) -> reading.Held {
  if not copying.is_file(book, count, chapter, path) { return :nothing }

  :file(copying.copy_of(book, count, chapter, path).map(line => line.text))
}

spec fn are_files_of(book: Book, count: Int, chapter: Int, files: Program) -> Bool {
  every path: Text {
    if files.has(path) {
      reading.held(files, path) == held_after(book, count, chapter, path)
    }
  }
}

fn next_step(
  edit assembly: Assembly,
  edit known: Program,
  book: Book,
  context: Context,
) -> List<Text> {
  proved require assembly.is_of(book) and assembly.count < book.blocks.size
  proved require are_files_of(book, assembly.count, assembly.chapter, known)
  claim if succeeds {
    assembly.is_of(book)
      and assembly.count == old assembly.count + 1
      and assembly.chapter == old assembly.chapter
      and are_files_of(book, assembly.count, assembly.chapter, known)
      and is_step(book, old assembly.count, assembly.chapter, result)
  }

  paths = assembly.changed_next(book)
  before = files_at(paths, assembly, edit known, book)
  assembly.advance(book)
  after = files_at(paths, assembly, edit known, book)
  to_type = updates.between(before, after, context)
  lines = listings.step(to_type)
  prove every path: Text {
    reading.followed(reading.held(before, path), reading.page_of(lines).directions, path)
      == reading.held(after, path)
  }

  prove every path: Text { paths.has(path) or not to_type.has(path) }
  prove is_step(book, old assembly.count, assembly.chapter, lines)
  for (path, file) in take after.into_list() { known[path] = file }
  lines
}

// Returns the files that have these paths. Any that are known are moved, and not assembled again.
fn files_at(paths: [Text], assembly: Assembly, edit known: Program, book: Book) -> Program {
  proved require assembly.is_of(book)
  proved require are_files_of(book, assembly.count, assembly.chapter, known)
  claim are_files_of(book, assembly.count, assembly.chapter, known)
  claim if succeeds {
    every path: Text {
      if paths.has(path) {
        not known.has(path)
          and reading.held(result, path) == held_after(book, assembly.count, assembly.chapter, path)
      } else {
        not result.has(path)
      }
    }
  }

  var files = Program()
  for path in paths {
    if (known.swap_remove(path) else assembly.file(book, path)) is some(file) { files[path] = file }
  }

  files
}
