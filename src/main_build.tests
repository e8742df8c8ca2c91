// What a build writes, on the machine of main.tests.
import server/scenarios { CommandResult, read_file, run_command, write_file }
import ./main { goodbye, hello, with_book }
import ./reader
import ./samples { Name, SmallContext, copy_out, long_book, sample_of }

test "build writes each chapter's program and map" with scenarios {
  with_book(hello, goodbye, () => {
    expect run_command("build one.md two.md --out o") == CommandResult {}
    expect read_file("o/chapters/01/program/src/main.py") == "def main():\n  greet()\n"
    expect read_file("o/chapters/02/program/src/main.py") == "def main():\n  greet()\n  leave()\n"
    expect read_file("o/chapters/02/map.tsv") == """
      file\tline\tmanuscript\tmanuscript_line\tfragment
      src/main.py\t1\tone.md\t3\tsrc/main.py
      src/main.py\t2\tone.md\t7\tbody
      src/main.py\t3\ttwo.md\t3\tbody

      """
  })
}

test "build writes each chapter's changes, with the context that's asked for" with scenarios {
  with_book(hello, goodbye, () => {
    heading = "# Changes in chapter 2\n\n## `src/main.py`\n\nAt line 3, add 1 line:\n\n```diff\n"
    ending = "    greet()\n+   leave()\n@ end of file\n```\n"
    expect run_command("build one.md two.md -o o") == CommandResult {}
    expect read_file("o/chapters/02/changes.md")
      == "{heading}@ top of file\n  def main():\n{ending}"
    expect run_command("build one.md two.md -o o --context 1") == CommandResult {}
    expect read_file("o/chapters/02/changes.md") == heading + ending
    expect run_command("build one.md two.md -o o --context 0").exit_code == 2
  })
}

test "each folder of a long book has its own program, map and changes" (
  seed: u64,
  context: SmallContext,
) with scenarios {
  set_time_limit(120s)
  sample = sample_of(long_book(seed))
  with_book(hello, goodbye, () => {
    sources = List.filled_by(sample.chapters.size, index => "{index + 1}.md")
    for index, text in sample.chapters { write_file(sources[index], text) }
    expect run_command("build {sources.join(" ")} -o o --context {context}").exit_code == 0

    var typed = reader.Files()
    for index, notebook in sample.notebooks {
      folder = "o/chapters/{(index + 1).zero_pad(2)}"
      reader.follow(edit typed, read_file("{folder}/changes.md") else panic("it has no changes"))
      expect_folder_holds(folder, notebook, typed)
    }
  })
}

// `typed` is what a reader has after following the changes up to this folder's.
fn expect_folder_holds(folder: Str, notebook: samples.Notebook, typed: reader.Files) {
  var map = "file\tline\tmanuscript\tmanuscript_line\tfragment\n", files = reader.Files()
  for name in Name.all.sorted_by(name => name.path) {
    built = read_file("{folder}/program/{name.path}")
    if not (name.is_file() and notebook.has(name)) {
      expect built is none
      continue
    }

    lines = copy_out(notebook, name)
    expect built == lines.map(line => "{line.0}\n").join("")
    files[name.path] = lines.map(line => line.0)
    for index, (_, place, owner) in lines {
      map.add("{name.path}\t{index + 1}\t{place.replace(":", "\t")}\t{owner.path}\n")
    }
  }

  expect read_file("{folder}/map.tsv") == map
  expect typed == files
}
