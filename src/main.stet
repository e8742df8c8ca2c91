// The command line: reads the chapters' files, checks them, and writes what they add up to.
import cli
import io
import system
import ./blocks { Block }
import ./book { Book }
import ./changes
import ./chapter_text
import ./findings { Finding, Mistakes }
import ./folders
import ./manuscript
import ./output
import ./review

// Nothing on disk changes until the whole book has passed its checks, and then only the output
// does.
claim never uses files except [
  files.read,
  output.replace_chapters,
  output.Draft.add,
  output.Draft.make_folder,
]

claim never uses output.Draft.add except [folders.write_all, output.add_stamp]
claim before output.replace_chapters(_, _, _) { checked_book returned _ }

// Assembles a book's code fragments into the program as it stands after each chapter.
type Command =
  | build(chapters: Chapters, Build)  // write each chapter's program, changes, text and map
  | check(chapters: Chapters)         // report mistakes in the manuscript, and write nothing
  | text(chapters: Chapters, Print)   // print a chapter's text, with a step at every block

type Chapters = List<cli.File> where it.size > 0

data Build {
  out: cli.File,                               // where to write the folder named chapters
  context: changes.Context = default_context,  // show at least N lines on each side of a change
}

data Print {
  chapter: Int?,                               // print chapter N, and not the last
  context: changes.Context = default_context,  // show at least N lines on each side of a change
}

const default_context = 2

Command is cli.Cli
Build is cli.Cli { out as "-o --out FOLDER", context as "--context N" }
Print is cli.Cli { chapter as "--chapter N", context as "--context N" }

// Overlapping shell patterns can name a chapter twice, which would add its extensions twice.
type RepeatedChapter { source: Text }

type MissingChapter { chapter: Int, count: Size }

fn read_book(chapters: Chapters) -> Book {
  // The nth file that's given is read as chapter n, and the book has all that was read, in order.
  claim before manuscript.read(chapter, source, text) {
    chapter == manuscript.read.calls.size + 1
      and chapters.get(chapter - 1) is some(file)
      and source == file.text()
      and last io.read_text(path) returned contents
      and path == file.path()
      and text == contents
  }

  claim if succeeds {
    manuscript.read.calls.size == chapters.size and manuscript.read never failed
  }

  claim if succeeds {
    result.blocks == manuscript.read.calls.flat_map(call => call.result else [])
  }

  claim if succeeds {
    every manuscript.read(chapter, _, text) returned _ {
      result.texts.get(chapter - 1) is some(kept) and kept == text
    }
  }

  var texts = List<Text>(), blocks = List<Block>(), findings = List<Finding>()
  for index, file in chapters {
    invariant if findings.is_empty() {
      texts.size == index and every manuscript.read(chapter, _, given) returned _ {
        1 <= chapter <= index and texts[chapter - 1] == given
      }
    }

    text = io.read_text(file.path())
    if chapters[..index].any(earlier => io.is_same_file(earlier.path(), file.path())) {
      fail RepeatedChapter { source: file.text() }
    }

    blocks.append(manuscript.read(index + 1, file.text(), text) catch e {
      findings.extend(e.findings)
      continue
    })

    texts.push(text)
  }

  if not findings.is_empty() { fail Mistakes { findings } }
  Book(texts, blocks)
}

// Some mistakes only show when a chapter is assembled, and they're found before anything is
// written.
fn checked_book(chapters: Chapters) -> Book {
  claim if succeeds {
    last read_book(given) returned book and identical(given, chapters) and identical(result, book)
  }

  claim if succeeds {
    last review.warnings(reviewed, count) returned _
      and identical(reviewed, result)
      and count == chapters.size
  }

  whole = read_book(chapters)
  print_findings(review.warnings(whole, chapters.size))
  whole
}

fn build(chapters: Chapters, options: Build) {
  claim before folders.write_all(_, written, count, _) {
    count == chapters.size
      and last checked_book(given) returned checked
      and identical(given, chapters)
      and identical(written, checked)
  }

  claim if succeeds { folders.write_all returned _ }

  whole = checked_book(chapters)
  output.replace_chapters(options.out.path(), chapters.map(file => file.path()), draft => {
    folders.write_all(draft, whole, chapters.size, options.context)
  })
}

fn print_text(chapters: Chapters, options: Print) {
  claim before chapter_text.of(book, chapter, _) {
    chapter == (options.chapter else chapters.size)
      and last checked_book(given) returned checked
      and identical(given, chapters)
      and identical(book, checked)
  }

  // Nothing is printed until the whole book has passed its checks, and then just the text is.
  claim before io.with_stdout(_) { checked_book returned _ }
  claim if succeeds {
    last chapter_text.of returned text and io.printed() == text.bytes
  }

  whole = checked_book(chapters)
  chapter = options.chapter else chapters.size
  if not (1 <= chapter <= chapters.size) { fail MissingChapter { chapter, count: chapters.size } }

  text = chapter_text.of(whole, chapter, options.context)
  io.with_stdout(add => add(text))
}

fn run(command: Command) {
  claim if command is :check(_) | :text(_, _) { output.replace_chapters never called }

  // Each command works on just the chapters that it was given, in their order.
  claim before checked_book(given) {
    match command {
      :build(chapters, _) | :check(chapters) | :text(chapters, _) => identical(given, chapters)
    }
  }

  claim if succeeds { checked_book returned _ }
  claim if succeeds and command is :build(_, _) { output.replace_chapters returned _ }

  match command {
    :build(chapters, options) => build(chapters, options)
    :check(chapters) => _ = checked_book(chapters)
    :text(chapters, options) => print_text(chapters, options)
  }
}

fn print_findings(findings: [Finding]) {
  for finding in findings { Log.line(system.unquoted_line(finding.text())) }
}

fn main() -> u8 {
  command = cli.read<Command>("listings") catch e { return cli.report(e) }
  run(command) catch failure {
    match failure {
      Mistakes(mistakes) => {
        print_findings(mistakes.findings)
        return 1
      }
      RepeatedChapter(repeated) => return io.report(2, "listings: {repeated.source} is given twice")
      MissingChapter(missing) => {
        return io.report(
          2,
          "listings: there's no chapter {missing.chapter}, since the book has {missing.count}",
        )
      }
      output.Refusal(refusal) => {
        return io.report(2, "listings: {system.unquoted_line(refusal.message())}")
      }
      io.Error(error) => return io.report(2, "listings: {error}")
    }
  }

  0
}
