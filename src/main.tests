// These tests run the real main on a simulated machine. This file tries the command line and the
// reports of mistakes, and the files named main_*.tests try the rest.
import server/scenarios { CommandResult, read_file, run_command, write_file }
import ./samples { block }

pub const hello = """
  # Hello
  ```python file <<src/main.py>>
  def main():
    <<body>>
  ```
  ```python define <<body>>
  greet()
  ```
  """

pub const goodbye = """
  # Goodbye
  ```python extend <<body>>
  leave()
  ```
  """

// Starts a machine that has these two chapters, as one.md and two.md.
pub fn with_book(one: Str, two: Str, scene: fn()) {
  scenarios.run(main, autostart: false, files: [("one.md", one), ("two.md", two)], scene)
}

test "check is silent about a sound book" with scenarios {
  with_book(hello, goodbye, () => {
    expect run_command("check one.md two.md") == CommandResult {}
  })
}

test "every chapter's mistakes are reported" with scenarios {
  with_book(hello, goodbye, () => {
    write_file("a.md", "```\n")
    write_file("b.md", "\n<!--\n")
    expect run_command("check a.md one.md b.md") == CommandResult {
      exit_code: 1,
      stderr: "a.md:1: this code block is never closed\nb.md:2: this comment is never closed\n",
    }
  })
}

test "a warning doesn't stop a build" with scenarios {
  with_book(hello, goodbye, () => {
    write_file("spare.md", block("define <<spare>>", "x"))
    stderr = "spare.md:1: warning: this code of <<spare>> is in no chapter's program\n"
    expect run_command("check one.md spare.md") == CommandResult { stderr }
    expect run_command("text one.md spare.md")
      == CommandResult { stdout: "There's nothing to type here.\n\n```\nx\n```\n", stderr }
    expect run_command("build one.md spare.md -o o") == CommandResult { stderr }
    expect read_file("o/chapters/02/program/src/main.py") == "def main():\n  greet()\n"
  })
}

test "every command reports a mistake that a later block mends" with scenarios {
  clash = block("c file <<util>>", "x();")
    + block("c file <<util/a.c>>", "x();")
    + block("delete <<util>>")
  with_book(clash, goodbye, () => {
    expect run_command(each("check one.md", "text one.md", "build one.md -o o")) == CommandResult {
      exit_code: 1,
      stderr: "one.md:4: <<util>> is a file in chapter 1, so it can't also be a folder\n",
    }
  })
}

test "a circle of includes is reported where it closes, though a later block mends it"
    with scenarios {
  tangled = block("c file <<a.c>>", "<<outer>>")
    + block("c define <<outer>>", "<<inner>>")
    + block("c define <<inner>>", "x();|<<outer>>")
    + block("c replace <<inner>>", "x();")
  circle = "<<outer>> includes <<inner>> includes <<outer>>"
  with_book(tangled, goodbye, () => {
    expect run_command("check one.md") == CommandResult {
      exit_code: 1,
      stderr: "one.md:9: a fragment can't include itself: {circle}\n",
    }
  })
}

test "a wrong command line or an unreadable chapter exits with 2" with scenarios {
  with_book(hello, goodbye, () => {
    expect run_command("check x.md")
      == CommandResult { exit_code: 2, stderr: "listings: \"x.md\": no such file or folder\n" }
    write_file("bytes.md", [0xff])
    expect run_command("check bytes.md").exit_code == 2
    expect run_command("check").exit_code == 2
  })
}

test "a chapter can't be given twice" with scenarios {
  with_book(hello, goodbye, () => {
    expect run_command("check one.md two.md ./two.md")
      == CommandResult { exit_code: 2, stderr: "listings: ./two.md is given twice\n" }
  })
}
