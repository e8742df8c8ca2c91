// These tests run the real main on a simulated machine.
import server/scenarios {
  CommandResult, check_all_or_nothing, check_concurrent, main_host, read_file, run_command,
  write_file,
}
import ./reader
import ./samples { Name, SmallContext, block, copy_out, long_book, sample_of }

pub const hello = """
  # Hello
  ```python file <<src/main.py>>
  def main():
    <<body>>
  ```
  ```python define <<body>>
  greet()
  ```
  """

pub const goodbye = """
  # Goodbye
  ```python extend <<body>>
  leave()
  ```
  """

// Starts a machine that has these two chapters, as one.md and two.md.
pub fn with_book(one: Str, two: Str, scene: fn()) {
  scenarios.run(main, autostart: false, files: [("one.md", one), ("two.md", two)], scene)
}

test "check is silent about a sound book" with scenarios {
  with_book(hello, goodbye, () => {
    expect run_command("check one.md two.md") == CommandResult {}
  })
}

test "every chapter's mistakes are reported" with scenarios {
  with_book(hello, goodbye, () => {
    write_file("a.md", "```\n")
    write_file("b.md", "\n<!--\n")
    expect run_command("check a.md one.md b.md") == CommandResult {
      exit_code: 1,
      stderr: "a.md:1: this code block is never closed\nb.md:2: this comment is never closed\n",
    }
  })
}

test "a warning doesn't stop a build" with scenarios {
  with_book(hello, goodbye, () => {
    write_file("spare.md", block("define <<spare>>", "x"))
    stderr = "spare.md:1: warning: this code of <<spare>> is in no chapter's program\n"
    expect run_command("check one.md spare.md") == CommandResult { stderr }
    expect run_command("text one.md spare.md")
      == CommandResult { stdout: "There's nothing to type here.\n\n```\nx\n```\n", stderr }
    expect run_command("build one.md spare.md -o o") == CommandResult { stderr }
    expect read_file("o/chapters/02/program/src/main.py") == "def main():\n  greet()\n"
  })
}

test "a wrong command line or an unreadable chapter exits with 2" with scenarios {
  with_book(hello, goodbye, () => {
    expect run_command("check x.md")
      == CommandResult { exit_code: 2, stderr: "listings: \"x.md\": no such file or folder\n" }
    write_file("bytes.md", [0xff])
    expect run_command("check bytes.md").exit_code == 2
    expect run_command("check").exit_code == 2
  })
}

test "a chapter can't be given twice" with scenarios {
  with_book(hello, goodbye, () => {
    expect run_command("check one.md two.md ./two.md")
      == CommandResult { exit_code: 2, stderr: "listings: ./two.md is given twice\n" }
  })
}

test "build writes each chapter's program and map" with scenarios {
  with_book(hello, goodbye, () => {
    expect run_command("build one.md two.md --out o") == CommandResult {}
    expect read_file("o/chapters/01/program/src/main.py") == "def main():\n  greet()\n"
    expect read_file("o/chapters/02/program/src/main.py") == "def main():\n  greet()\n  leave()\n"
    expect read_file("o/chapters/02/map.tsv") == """
      file\tline\tmanuscript\tmanuscript_line\tfragment
      src/main.py\t1\tone.md\t3\tsrc/main.py
      src/main.py\t2\tone.md\t7\tbody
      src/main.py\t3\ttwo.md\t3\tbody

      """
  })
}

test "build writes each chapter's changes, with the context that's asked for" with scenarios {
  with_book(hello, goodbye, () => {
    heading = "# Changes in chapter 2\n\n## `src/main.py`\n\nAt line 3, add 1 line:\n\n```diff\n"
    ending = "    greet()\n+   leave()\n@ end of file\n```\n"
    expect run_command("build one.md two.md -o o") == CommandResult {}
    expect read_file("o/chapters/02/changes.md")
      == "{heading}@ top of file\n  def main():\n{ending}"
    expect run_command("build one.md two.md -o o --context 1") == CommandResult {}
    expect read_file("o/chapters/02/changes.md") == heading + ending
    expect run_command("build one.md two.md -o o --context 0").exit_code == 2
  })
}

test "every command reports a mistake that a later block mends" with scenarios {
  clash = block("c file <<util>>", "x();")
    + block("c file <<util/a.c>>", "x();")
    + block("delete <<util>>")
  with_book(clash, goodbye, () => {
    expect run_command(each("check one.md", "text one.md", "build one.md -o o")) == CommandResult {
      exit_code: 1,
      stderr: "one.md:4: <<util>> is a file in chapter 1, so it can't also be a folder\n",
    }
  })
}

test "a circle of includes is reported where it closes, though a later block mends it"
    with scenarios {
  tangled = block("c file <<a.c>>", "<<outer>>")
    + block("c define <<outer>>", "<<inner>>")
    + block("c define <<inner>>", "x();|<<outer>>")
    + block("c replace <<inner>>", "x();")
  circle = "<<outer>> includes <<inner>> includes <<outer>>"
  with_book(tangled, goodbye, () => {
    expect run_command("check one.md") == CommandResult {
      exit_code: 1,
      stderr: "one.md:9: a fragment can't include itself: {circle}\n",
    }
  })
}

test "each folder of a long book has its own program, map and changes" (
  seed: u64,
  context: SmallContext,
) with scenarios {
  set_time_limit(120s)
  sample = sample_of(long_book(seed))
  with_book(hello, goodbye, () => {
    sources = List.filled_by(sample.chapters.size, index => "{index + 1}.md")
    for index, text in sample.chapters { write_file(sources[index], text) }
    expect run_command("build {sources.join(" ")} -o o --context {context}").exit_code == 0

    var typed = reader.Files()
    for index, notebook in sample.notebooks {
      folder = "o/chapters/{(index + 1).zero_pad(2)}"
      reader.follow(edit typed, read_file("{folder}/changes.md") else panic("it has no changes"))
      expect_folder_holds(folder, notebook, typed)
    }
  })
}

// `typed` is what a reader has after following the changes up to this folder's.
fn expect_folder_holds(folder: Str, notebook: samples.Notebook, typed: reader.Files) {
  var map = "file\tline\tmanuscript\tmanuscript_line\tfragment\n", files = reader.Files()
  for name in Name.all.sorted_by(name => name.path) {
    built = read_file("{folder}/program/{name.path}")
    if not (name.is_file() and notebook.has(name)) {
      expect built is none
      continue
    }

    lines = copy_out(notebook, name)
    expect built == lines.map(line => "{line.0}\n").join("")
    files[name.path] = lines.map(line => line.0)
    for index, (_, place, owner) in lines {
      map.add("{name.path}\t{index + 1}\t{place.replace(":", "\t")}\t{owner.path}\n")
    }
  }

  expect read_file("{folder}/map.tsv") == map
  expect typed == files
}

test "a file that moves to a later chapter doesn't linger in the earlier one" with scenarios {
  with_book(hello, goodbye, () => {
    write_file("prose.md", "No code yet.")
    write_file("o/notes", "mine")
    expect run_command("build one.md two.md prose.md -o o") == CommandResult {}
    expect run_command("build prose.md one.md -o o") == CommandResult {}
    expect read_file("o/chapters/01/program/src/main.py") is none
    expect read_file("o/chapters/02/program/src/main.py") == "def main():\n  greet()\n"
    expect read_file("o/chapters/03/map.tsv") is none
    expect read_file("o/notes") == "mine"
  })
}

test "a mistake in a late chapter leaves the old output" with scenarios {
  with_book(hello, goodbye, () => {
    write_file("loop.md", block("extend <<body>>", "<<body>>"))
    expect run_command("build one.md two.md -o o") == CommandResult {}
    expect run_command("build one.md loop.md -o o") == CommandResult {
      exit_code: 1,
      stderr: "loop.md:2: a fragment can't include itself: <<body>> includes <<body>>\n",
    }

    expect read_file("o/chapters/02/program/src/main.py") == "def main():\n  greet()\n  leave()\n"
  })
}

test "every marker without its brackets is reported, and the old output stays" with scenarios {
  with_book(hello, goodbye, () => {
    write_file(
      "slips.md",
      """
        # Two

        ```python replace <body>
        leave()
        ```
        ```text file notes.txt
        a note
        ```
        1. ~~~text linenos\textend
           goodbye
           ~~~
        """,
    )
    help = "expected file, define, extend, replace or delete, and then one <<name>>"
    stderr = "slips.md:3: {help}\nslips.md:6: {help}\nslips.md:9: {help}\n"
    expect run_command("build one.md two.md -o o") == CommandResult {}
    expect run_command("check one.md slips.md") == CommandResult { exit_code: 1, stderr }
    expect run_command("build one.md slips.md -o o") == CommandResult { exit_code: 1, stderr }
    expect read_file("o/chapters/02/program/src/main.py") == "def main():\n  greet()\n  leave()\n"
  })
}

test "a fragment and a comment that end late are reported, and the old output stays"
    with scenarios {
  with_book(hello, goodbye, () => {
    write_file(
      "late.md",
      """
        ```python file <<a.py>>
        print(1)

        Run it:

        ```sh
        python a.py
        ```

        <!-- check this

        ```python extend <<a.py>>
        print(2)
        ```

        <!-- another note -->
        """,
    )
    stderr = "late.md:1: this fragment holds an opening fence on line 6, "
      + "so close the block or lengthen its fence\n"
      + "late.md:10: this comment hides the fragment on line 12 and has a second <!--, "
      + "so close it with --> first\n"
    expect run_command("build one.md two.md -o o") == CommandResult {}
    expect run_command("check one.md late.md") == CommandResult { exit_code: 1, stderr }
    expect run_command("build one.md late.md -o o") == CommandResult { exit_code: 1, stderr }
    expect read_file("o/chapters/02/program/src/main.py") == "def main():\n  greet()\n  leave()\n"
  })
}

test "an author's own files are never replaced" with scenarios {
  with_book(hello, goodbye, () => {
    write_file("mine/chapters/draft.md", "precious")
    expect run_command("build one.md -o mine") == CommandResult {
      exit_code: 2,
      stderr: "listings: mine/chapters wasn't made by listings, so it won't be replaced\n",
    }

    expect read_file("mine/chapters/draft.md") == "precious"

    expect run_command("build one.md -o o") == CommandResult {}
    write_file("o/chapters/two.md", goodbye)
    expect run_command("build one.md o/chapters/two.md -o o") == CommandResult {
      exit_code: 2,
      stderr: "listings: o/chapters/two.md is inside o/chapters, which a build replaces\n",
    }

    expect read_file("o/chapters/two.md") == goodbye
  })
}

table Concurrent | arguments: Str {
  short          | "build one.md -o o"
  long           | "build one.md two.md -o o"
}

test "two builds at once act as if one ran after the other" (first: Concurrent, second: Concurrent)
    with scenarios {
  set_time_limit(300s)
  with_book(hello, goodbye, () => check_concurrent(first.arguments, second.arguments))
}

test "so do two rebuilds, on a disk that can't swap two names" with scenarios {
  set_time_limit(300s)
  with_book(hello, goodbye, () => {
    main_host().edit_disk(disk => disk.supports_swaps = false)
    expect run_command("build one.md two.md -o o --context 1") == CommandResult {}
    check_concurrent(Concurrent.short.arguments, Concurrent.long.arguments)
  })
}

test "whatever fails, the output is the old one or the new one" with scenarios {
  set_time_limit(300s)
  with_book(hello, goodbye, () => {
    if each(false, true) { expect run_command("build one.md -o o") == CommandResult {} }
    check_all_or_nothing("build one.md two.md -o o")
  })
}
