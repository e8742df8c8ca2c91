// Works out what a reader types at each of a chapter's blocks.
import ./book { Book }
import ./changes { Context }
import ./copying
import ./listings
import ./programs { Assembly, Program }
import ./reading
import ./updates

// `block` is an index into the book's blocks. There are no lines if it changes no file.
pub data Step { block: Size, lines: List<Text> }

pub fn in_chapter(book: Book, chapter: Size, context: Context) -> List<Step> {
  claim if succeeds { are_steps_of(book, chapter, result) }

  // A file is kept in `known` from one step that needs it to the next.
  var assembly = Assembly(chapter), known = Program(), steps = List<Step>()
  for at, block in book.blocks {
    invariant assembly.is_of(book) and assembly.count == at and assembly.chapter == chapter
    invariant are_files_of(book, at, chapter, known)
    invariant steps.map(step => step.block) == blocks_in(book, at, chapter)
    invariant every step in steps { is_step(book, step.block, chapter, step.lines) }

    if block.chapter == chapter {
      steps.push(Step { block: at, lines: next_step(edit assembly, edit known, book, context) })
    } else {
      assembly.advance(book)
      known.clear()
    }
  }

  steps
}

// Each of the chapter's blocks has its step, in order.
pub spec fn are_steps_of(book: Book, chapter: Int, steps: [Step]) -> Bool {
  steps.map(step => step.block) == blocks_in(book, book.blocks.size, chapter)
    and every step in steps { is_step(book, step.block, chapter, step.lines) }
}

spec fn blocks_in(book: Book, count: Int, chapter: Int) -> [Int] {
  range_list(0, count).filter(at => book.blocks.get(at) is some(block) and block.chapter == chapter)
}

// A reader who has what the blocks before this one add up to, and follows these lines, has just
// what they add up to with it. No listing on the way fits any place but one.
spec fn is_step(book: Book, block: Int, chapter: Int, lines: [Text]) -> Bool {
  page = reading.page_of(lines)
  page.is_clear() and every path: Text {
    reading.followed(held_after(book, block, chapter, path), page.steps, path)
      == held_after(book, block + 1, chapter, path)
  }
}

spec fn held_after(book: Book, count: Int, chapter: Int, path: Text) -> reading.Held {
  if not copying.is_file(book, count, chapter, path) { return :nothing }

  :file(copying.copy_of(book, count, chapter, path).map(line => line.text))
}

spec fn are_files_of(book: Book, count: Int, chapter: Int, files: Program) -> Bool {
  every path: Text {
    if files.has(path) {
      reading.held(files, path) == held_after(book, count, chapter, path)
    }
  }
}

fn next_step(
  edit assembly: Assembly,
  edit known: Program,
  book: Book,
  context: Context,
) -> List<Text> {
  proved require assembly.is_of(book) and assembly.count < book.blocks.size
  proved require are_files_of(book, assembly.count, assembly.chapter, known)
  claim if succeeds {
    assembly.is_of(book)
      and assembly.count == old assembly.count + 1
      and assembly.chapter == old assembly.chapter
      and are_files_of(book, assembly.count, assembly.chapter, known)
      and is_step(book, old assembly.count, assembly.chapter, result)
  }

  paths = assembly.changed_next(book)
  before = files_at(paths, assembly, edit known, book)
  assembly.advance(book)
  after = files_at(paths, assembly, edit known, book)
  to_type = updates.between(before, after, context)
  for (path, file) in take after.into_list() { known[path] = file }
  listings.step(to_type)
}

// Returns the files that have these paths. Any that are known are moved, and not assembled again.
fn files_at(paths: [Text], assembly: Assembly, edit known: Program, book: Book) -> Program {
  proved require assembly.is_of(book)
  proved require are_files_of(book, assembly.count, assembly.chapter, known)
  claim are_files_of(book, assembly.count, assembly.chapter, known)
  claim if succeeds {
    every path: Text {
      if paths.has(path) {
        not known.has(path)
          and reading.held(result, path) == held_after(book, assembly.count, assembly.chapter, path)
      } else {
        not result.has(path)
      }
    }
  }

  var files = Program()
  for path in paths {
    if (known.swap_remove(path) else assembly.file(book, path)) is some(file) { files[path] = file }
  }

  files
}
