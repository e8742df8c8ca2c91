import ./findings { Finding }
import ./samples { ShortDraft, Name, block, book_of, copy_out, sample_of }

// Returns each file of a chapter's program, with a | between its lines.
fn files_in(chapters: [Text], chapter: Size) -> List<Text> {
  assemble(book_of(chapters), chapter).map((path, file) => "{path}: {file.lines.join("|")}")
}

test "each chapter has what has been introduced so far" {
  chapters = [
    block("file <<z>>", "top|<<later>>|<<body>>") + block("define <<body>>", "one"),
    block("extend <<body>>", "two") + block("define <<later>>", "new") + block("file <<a>>"),
    block("replace <<body>>", "three") + block("delete <<a>>"),
  ]
  expect files_in(chapters, 0) == []
  expect files_in(chapters, 1) == ["z: top|one"]
  expect files_in(chapters, 2) == ["a: ", "z: top|new|one|two"]
  expect files_in(chapters, 3) == ["z: top|new|three"]
}

test "indentation adds up, and empty lines stay empty" {
  text = block("file <<a>>", "\t<<b>>|<<c>>")
    + block("define <<b>>", "  <<c>>")
    + block("define <<c>>", "x|| y")
  expect files_in([text], 1) == ["a: \t  x||\t   y|x|| y"]
}

test "a fragment can't include itself" {
  chapters = [
    block("file <<a>>", "<<b>>") + block("define <<b>>", "<<c>>"),
    block("define <<c>>", "x|<<b>>"),
  ]
  message = "a fragment can't include itself: <<b>> includes <<c>> includes <<b>>"
  expect files_in(chapters, 1) == ["a: "]
  expect files_in(chapters, 2) fails Mistakes {
    findings: [Finding { source: "2.md", line: 3, message }],
  }
}

test "a name can't be a file and a folder in one chapter" {
  chapters = [block("file <<a/b>>"), block("file <<a/b/c>>"), block("delete <<a/b>>")]
  message = "<<a/b>> is a file in chapter 2, so it can't also be a folder"
  expect files_in(chapters, 2) fails Mistakes {
    findings: [Finding { source: "2.md", line: 1, message }],
  }

  expect files_in(chapters, 3) == ["a/b/c: "]
}

test "every chapter's lines and their places match a reader's notebook" (drafts: List<ShortDraft>) {
  sample = sample_of(drafts)
  whole = book_of(sample.chapters)
  for index, notebook in sample.notebooks {
    program = assemble(whole, index + 1)
    names = Name.all.filter(name => name.is_file() and notebook.has(name))
    expect program.keys() == names.map(name => "{name.path}").sorted()
    for name in names {
      file = program[name.path]
      expected = copy_out(notebook, name)
      expect file.lines == expected.map(line => line.0)
      expect file.origins.map(origin => {
        source = whole.blocks[origin.block]
        "{source.source}:{source.line_of(origin.index)}"
      }) == expected.map(line => line.1)
    }
  }
}
