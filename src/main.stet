// The command line: reads the chapters' files, checks them, and writes what they add up to.
import cli
import io
import system
import ./book { Book }
import ./changes
import ./listings
import ./manuscript { Block, Finding, Mistakes }
import ./output
import ./programs { Program }
import ./review
import ./source_map
import ./updates

// Assembles a book's code fragments into the program as it stands after each chapter.
type Command =
  | build(chapters: Chapters, Build)  // write each chapter's program, changes and map
  | check(chapters: Chapters)         // report mistakes in the manuscript, and write nothing

type Chapters = List<cli.File> where it.size > 0

data Build {
  out: cli.File,                 // where to write the folder named chapters
  context: changes.Context = 2,  // show at least N lines on each side of a change
}

Command is cli.Cli
Build is cli.Cli { out as "-o --out FOLDER", context as "--context N" }

// Overlapping shell patterns can name a chapter twice, which would add its extensions twice.
type RepeatedChapter { source: Text }

fn read_book(chapters: Chapters) -> Book {
  var blocks = List<Block>(), findings = List<Finding>()
  for index, file in chapters {
    text = io.read_text(file.path())
    if chapters[..index].any(earlier => io.is_same_file(earlier.path(), file.path())) {
      fail RepeatedChapter { source: file.text() }
    }

    blocks.append(manuscript.read(index + 1, file.text(), text) catch e {
      findings.extend(e.findings)
      continue
    })
  }

  if not findings.is_empty() { fail Mistakes { findings } }
  Book(blocks)
}

// Some mistakes only show when a chapter is assembled, and they're found before anything is
// written.
fn checked_book(chapters: Chapters) -> Book {
  whole = read_book(chapters)
  print_findings(review.warnings(whole, chapters.size))
  whole
}

fn build(chapters: Chapters, options: Build) {
  whole = checked_book(chapters)
  output.replace_chapters(options.out.path(), chapters.map(file => file.path()), draft => {
    var previous = Program()
    for chapter in 1..=chapters.size {
      program = programs.assemble(whole, chapter)
      folder = chapter.zero_pad(2)
      add_program(draft, "{folder}/program", program)
      draft.add("{folder}/map.tsv", source_map.text(whole, program))
      to_type = updates.between(previous, program, options.context)
      draft.add("{folder}/changes.md", listings.text(chapter, to_type))
      previous = program
    }
  })
}

fn add_program(draft: output.Draft, folder: Str, program: Program) {
  draft.make_folder(folder)
  for path, file in program { draft.add("{folder}/{path}", file.text()) }
}

fn run(command: Command) {
  match command {
    :build(chapters, options) => build(chapters, options)
    :check(chapters) => _ = checked_book(chapters)
  }
}

fn print_findings(findings: [Finding]) {
  for finding in findings { Log.line(system.unquoted_line(finding.text())) }
}

fn main() -> u8 {
  command = cli.read<Command>("listings") catch e { return cli.report(e) }
  run(command) catch failure {
    match failure {
      Mistakes(mistakes) => {
        print_findings(mistakes.findings)
        return 1
      }
      RepeatedChapter(repeated) => return io.report(2, "listings: {repeated.source} is given twice")
      output.Refusal(refusal) => {
        return io.report(2, "listings: {system.unquoted_line(refusal.message())}")
      }
      io.Error(error) => return io.report(2, "listings: {error}")
    }
  }

  0
}
