// The command line: reads the chapters' files, and reports what's wrong with them.
import cli
import io
import system
import ./book { Book }
import ./manuscript { Block, Finding, Mistakes }
import ./programs

// Assembles a book's code fragments into the program as it stands after each chapter.
type Command =
  | check(chapters: Chapters)  // report mistakes in the manuscript, and write nothing

type Chapters = List<cli.File> where it.size > 0

Command is cli.Cli

fn read_book(chapters: Chapters) -> Book {
  var blocks = List<Block>(), findings = List<Finding>()
  for index, file in chapters {
    text = io.read_text(file.path())
    blocks.append(manuscript.read(index + 1, file.text(), text) catch e {
      findings.extend(e.findings)
      continue
    })
  }

  if not findings.is_empty() { fail Mistakes { findings } }
  Book(blocks)
}

fn check_book(chapters: Chapters) {
  whole = read_book(chapters)
  for chapter in 1..=chapters.size { _ = programs.assemble(whole, chapter) }
}

fn run(command: Command) {
  match command {
    :check(chapters) => check_book(chapters)
  }
}

fn print_findings(findings: [Finding]) {
  for finding in findings { Log.line(system.unquoted_line(finding.text())) }
}

fn main() -> u8 {
  command = cli.read<Command>("listings") catch e { return cli.report(e) }
  run(command) catch failure {
    match failure {
      Mistakes(mistakes) => {
        print_findings(mistakes.findings)
        return 1
      }
      io.Error(error) => return io.report(2, "listings: {error}")
    }
  }

  0
}
