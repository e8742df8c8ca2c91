// These tests run the real main on a simulated machine.
import server/scenarios {
  CommandResult, check_all_or_nothing, check_concurrent, main_host, read_file, run_command,
  write_file,
}
import ./reader
import ./samples { Name, SmallContext, block, copy_out, long_book, sample_of }

pub const hello = """
  # Hello
  ```python file <<src/main.py>>
  def main():
    <<body>>
  ```
  ```python define <<body>>
  greet()
  ```
  """

pub const goodbye = """
  # Goodbye
  ```python extend <<body>>
  leave()
  ```
  """

// Starts a machine that has these two chapters, as one.md and two.md.
pub fn with_book(one: Str, two: Str, scene: fn()) {
  scenarios.run(main, autostart: false, files: [("one.md", one), ("two.md", two)], scene)
}

test "check is silent about a sound book" with scenarios {
  with_book(hello, goodbye, () => {
    expect run_command("check one.md two.md") == CommandResult {}
  })
}

test "every chapter's mistakes are reported" with scenarios {
  with_book(hello, goodbye, () => {
    write_file("a.md", "```\n")
    write_file("b.md", "\n<!--\n")
    expect run_command("check a.md one.md b.md") == CommandResult {
      exit_code: 1,
      stderr: "a.md:1: this code block is never closed\nb.md:2: this comment is never closed\n",
    }
  })
}

test "a warning doesn't stop a build" with scenarios {
  with_book(hello, goodbye, () => {
    write_file("spare.md", block("define <<spare>>", "x"))
    stderr = "spare.md:1: warning: this code of <<spare>> is in no chapter's program\n"
    expect run_command("check one.md spare.md") == CommandResult { stderr }
    expect run_command("text one.md spare.md")
      == CommandResult { stdout: "There's nothing to type here.\n\n```\nx\n```\n", stderr }
    expect run_command("build one.md spare.md -o o") == CommandResult { stderr }
    expect read_file("o/chapters/02/program/src/main.py") == "def main():\n  greet()\n"
  })
}

test "a wrong command line or an unreadable chapter exits with 2" with scenarios {
  with_book(hello, goodbye, () => {
    expect run_command("check x.md")
      == CommandResult { exit_code: 2, stderr: "listings: \"x.md\": no such file or folder\n" }
    write_file("bytes.md", [0xff])
    expect run_command("check bytes.md").exit_code == 2
    expect run_command("check").exit_code == 2
  })
}

test "a chapter can't be given twice" with scenarios {
  with_book(hello, goodbye, () => {
    expect run_command("check one.md two.md ./two.md")
      == CommandResult { exit_code: 2, stderr: "listings: ./two.md is given twice\n" }
  })
}

test "build writes each chapter's program and map" with scenarios {
  with_book(hello, goodbye, () => {
    expect run_command("build one.md two.md --out o") == CommandResult {}
    expect read_file("o/chapters/01/program/src/main.py") == "def main():\n  greet()\n"
    expect read_file("o/chapters/02/program/src/main.py") == "def main():\n  greet()\n  leave()\n"
    expect read_file("o/chapters/02/map.tsv") == """
      file\tline\tmanuscript\tmanuscript_line\tfragment
      src/main.py\t1\tone.md\t3\tsrc/main.py
      src/main.py\t2\tone.md\t7\tbody
      src/main.py\t3\ttwo.md\t3\tbody

      """
  })
}

test "build writes each chapter's changes, with the context that's asked for" with scenarios {
  with_book(hello, goodbye, () => {
    heading = "# Changes in chapter 2\n\n## `src/main.py`\n\nAt line 3, add 1 line:\n\n```diff\n"
    ending = "    greet()\n+   leave()\n@ end of file\n```\n"
    expect run_command("build one.md two.md -o o") == CommandResult {}
    expect read_file("o/chapters/02/changes.md")
      == "{heading}@ top of file\n  def main():\n{ending}"
    expect run_command("build one.md two.md -o o --context 1") == CommandResult {}
    expect read_file("o/chapters/02/changes.md") == heading + ending
    expect run_command("build one.md two.md -o o --context 0").exit_code == 2
  })
}

const first_try = """
  # Start

  Here's the outline.

  ```c file <<a.c>>
  int main() \{
    <<body>>
  \}
  ```

  A first try:

  ```c define <<body>>
  one();
  ```

  That's wrong, so:

  ```c replace <<body>>
  two();
  ```

  """

const more = "# More\n\n```c extend <<body>>\nthree();\n```\n\nDone.\n"

test "text prints the chapter that's asked for, and build writes the same" with scenarios {
  stdout = """
    # Start

    Here's the outline.

    Create `a.c`:

    ```diff
    + int main() \{
    + \}
    ```

    A first try:

    In `a.c`, at line 2, add 1 line:

    ```diff
    @ top of file
      int main() \{
    +   one();
      \}
    @ end of file
    ```

    That's wrong, so:

    In `a.c`, at line 2, replace 1 line with 1 line:

    ```diff
    @ top of file
      int main() \{
    -   one();
    +   two();
      \}
    @ end of file
    ```

    """
  with_book(first_try, more, () => {
    expect run_command("text one.md two.md --chapter 1") == CommandResult { stdout }
    expect run_command("build one.md two.md -o o") == CommandResult {}
    expect read_file("o/chapters/01/text.md") == stdout
  })
}

test "otherwise it prints the last, and both take the context that's asked for" with scenarios {
  stdout = "# More\n\nIn `a.c`, at line 3, add 1 line:\n\n"
    + "```diff\n    two();\n+   three();\n  \}\n@ end of file\n```\n\nDone.\n"
  with_book(first_try, more, () => {
    expect run_command("text one.md two.md --context 1") == CommandResult { stdout }
    expect run_command("build one.md two.md -o o --context 1") == CommandResult {}
    expect read_file("o/chapters/02/text.md") == stdout
  })
}

test "a step changes each file that has its fragment, in the order of their paths" with scenarios {
  first = block("c file <<b.c>>", "<<head>>|b();") + block("c file <<a.c>>", "a();|\t<<head>>")
  second = "Both files get it.\n\n" + block("c define <<head>>", "h();")
  stdout = "Both files get it.\n\n"
    + "In `a.c`, at line 2, add 1 line:\n\n"
    + "```diff\n@ top of file\n  a();\n+ \th();\n@ end of file\n```\n\n"
    + "In `b.c`, at line 1, add 1 line:\n\n"
    + "```diff\n@ top of file\n+ h();\n  b();\n@ end of file\n```\n"
  with_book(first, second, () => {
    expect run_command("text one.md two.md --chapter 2") == CommandResult { stdout }
  })
}

// Returns calls such as d1(); and d2(); with a | between them.
fn calls(name: Str, count: Size) -> Text {
  List.filled_by(count, index => "{name}{index + 1}();").join("|")
}

fn with_body(body: Str) -> Text {
  block("c file <<a.c>>", "a();|b();|c();|<<body>>|x();|y();|z();")
    + block("c define <<body>>", body)
}

// Checks what `text` prints for the second chapter, and that a build writes the same listings.
fn expect_second_text(first: Str, second: Str, stdout: Str, options: Str = "") {
  with_book(first, second, () => {
    expect run_command("text one.md two.md {options}") == CommandResult { stdout }
    expect run_command("build one.md two.md -o o {options}") == CommandResult {}
    expect read_file("o/chapters/02/text.md") == stdout
    changes_md = read_file("o/chapters/02/changes.md") else panic("it has no changes")
    expect listings_in(changes_md) == listings_in(stdout)
  })
}

fn listings_in(markdown: Str) -> List<Text> {
  parts =
    markdown.lines().map(line => line.trim()).join("\n").split_text("```").map(part => "{part}")
  parts.filter(part => part.starts_with("diff"))
}

test "a long deletion shows two lines at each end, and counts the rest" with scenarios {
  stdout = """
    In `a.c`, at line 4, replace 9 lines with 1 line:

    ```diff
      b();
      c();
    - d1();
    - d2();
    @ 5 more lines to delete
    - d8();
    - d9();
    + n();
      x();
      y();
    ```

    """
  expect_second_text(with_body(calls("d", 9)), block("c replace <<body>>", "n();"), stdout)
}

test "six deleted lines are all shown, and each listing is counted by itself" with scenarios {
  stdout = """
    In `a.c`, at line 4, delete 6 lines:

    ```diff
      b();
      c();
    - d1();
    - d2();
    - d3();
    - d4();
    - d5();
    - d6();
      keep1();
      keep2();
    ```

    In `a.c`, at line 6, delete 7 lines:

    ```diff
      keep1();
      keep2();
    - e1();
    - e2();
    @ 3 more lines to delete
    - e6();
    - e7();
      x();
      y();
    ```

    """
  first = with_body("{calls("d", 6)}|{calls("keep", 2)}|{calls("e", 7)}")
  expect_second_text(first, block("c replace <<body>>", calls("keep", 2)), stdout)
}

test "added lines are never shortened" with scenarios {
  stdout = "In `a.c`, at line 1, replace 14 lines with 8 lines:\n\n```diff\n@ top of file\n"
    + "- d1();\n- d2();\n@ 10 more lines to delete\n- d13();\n- d14();\n"
    + "+ n1();\n+ n2();\n+ n3();\n+ n4();\n+ n5();\n+ n6();\n+ n7();\n+ n8();\n@ end of file\n```\n"
  first = block("c file <<a.c>>", calls("d", 14))
  expect_second_text(first, block("c replace <<a.c>>", calls("n", 8)), stdout)
}

test "nor is context, which doesn't change how many deleted lines are shown" with scenarios {
  stdout = "In `a.c`, at line 10, replace 7 lines with 1 line:\n\n```diff\n"
    + "  a2();\n  a3();\n  a4();\n  a5();\n  a6();\n  a7();\n  a8();\n  a9();\n"
    + "- d1();\n- d2();\n@ 3 more lines to delete\n- d6();\n- d7();\n+ n();\n@ end of file\n```\n"
  first =
    block("c file <<a.c>>", "{calls("a", 9)}|<<body>>") + block("c define <<body>>", calls("d", 7))
  expect_second_text(first, block("c replace <<body>>", "n();"), stdout, "--context 8")
}

test "nor is a block that's shown as written" with scenarios {
  patch = calls("- old", 7)
  stdout = "There's nothing to type here.\n\n{block("c", patch)}\n"
    + "Create `b.diff`:\n\n{block("diff", calls("+ - old", 7))}"
  second = block("c define <<patch>>", patch) + block("c file <<b.diff>>", "<<patch>>")
  expect_second_text(block("c file <<a.c>>", "a();"), second, stdout)
}

test "blank deleted lines count, and the count is indented in a list's item" with scenarios {
  stdout = """
    1. Take it out.

       In `a.c`, at line 4, delete 8 lines:

       ```diff
         c();
       - int f() \{
       -
       @ 4 more lines to delete
       - \}
       -
         x();
       ```

    2. Run it.

    """
  first = with_body("int f() \{||  d1();||  d2();|  d3();|\}|")
  second = "1. Take it out.\n\n   ```c replace <<body>>\n   ```\n2. Run it.\n"
  expect_second_text(first, second, stdout, "--context 1")
}

test "the rows above a count fit one place by themselves" with scenarios {
  stdout = """
    In `a.c`, at line 17, replace 8 lines with 1 line:

    ```diff
      void save() \{
        lock();
        begin();
    -   open();
    -   seek();
    @ 4 more lines to delete
    -   flush();
    -   close();
    +   write_all();
        end();
        unlock();
      \}
    ```

    """
  (opening, ending) = ("  lock();|  begin();", "  end();|  unlock();|\}")
  load = "  open();|  seek();|  r1();|  r2();|  r3();|  flush();|  close();"
  functions =
    "void load() \{|{opening}|{load}|{ending}|void save() \{|{opening}|  <<body>>|{ending}"
  first = block("c file <<a.c>>", "{functions}|int main() \{|\}")
    + block("c define <<body>>", "open();|seek();|{calls("w", 4)}|flush();|close();")
  expect_second_text(first, block("c replace <<body>>", "write_all();"), stdout)
}

test "indentation of no-break spaces doesn't tell two places apart" with scenarios {
  stdout = """
    In `a.js`, at line 9, add 1 line:

    ```diff
      ..if (x) \{
      ....a();
      ....b();
    + ....n();
      ....c();
      ....d();
      ..\}
    ```

    """
  space = each("\u{a0}", "\u{3000}")
  inner = "..if (x) \{|....a();|....b();|<<new>>|....c();|....d();|..\}"
  code = "function f() \{|..a();|..b();|..c();|..d();|{inner}|\}"
  expect_second_text(
    block("js file <<a.js>>", code.replace(".", space)),
    block("js define <<new>>", "....n();".replace(".", space)),
    stdout.replace("..", space.repeat(2)),
  )
}

fn with_check(code: Str) -> Text {
  block("c file <<a.c>>", code) + block("c define <<check>>", "if (err) return;")
}

test "one more use of a fragment is all that's typed" with scenarios {
  stdout = """
    In `a.c`, at line 2, add 1 line:

    ```diff
    @ top of file
      open_file();
    + if (err) return;
      read_header();
      if (err) return;
    ```

    """
  rest = "read_header();|<<check>>|read_body();|<<check>>|close_file();|<<check>>"
  second = block("c replace <<a.c>>", "open_file();|<<check>>|{rest}")
  expect_second_text(with_check("open_file();|{rest}"), second, stdout)
}

test "one use fewer is only deleted, though another line changes too" with scenarios {
  stdout = """
    In `a.c`, at line 2, delete 1 line:

    ```diff
    @ top of file
      open_file();
    - if (err) return;
      read_header();
      if (err) return;
    ```

    In `a.c`, at line 8, replace 1 line with 1 line:

    ```diff
      close_file();
      if (err) return;
    - log(1);
    + log(2);
      done();
    @ end of file
    ```

    """
  rest = "read_header();|<<check>>|read_body();|<<check>>|close_file();|<<check>>"
  first = with_check("open_file();|<<check>>|{rest}|log(1);|done();")
  second = block("c replace <<a.c>>", "open_file();|{rest}|log(2);|done();")
  expect_second_text(first, second, stdout)
}

test "a use that's removed in one place and added in another has moved" with scenarios {
  stdout = """
    In `a.c`, at line 2, delete 1 line:

    ```diff
    @ top of file
      a();
    - check();
      b();
    ```

    In `a.c`, at line 7, add 1 line:

    ```diff
      d();
    + check();
    @ end of file
    ```

    """
  first = block("c file <<a.c>>", "a();|<<check>>|b();|<<check>>|c();|<<check>>|d();")
    + block("c define <<check>>", "check();")
  second = block("c replace <<a.c>>", "a();|b();|<<check>>|c();|<<check>>|d();|<<check>>")
  expect_second_text(first, second, stdout, "--context 1")
}

test "a brace is retyped to join two changes, unless its line isn't all ASCII" with scenarios {
  stdout = """
    In `a.c`, at line 1, replace 3 lines with 3 lines:

    ```diff
    @ top of file
    - one();
    - \}
    - two();
    + uno();
    + \}
    + dos();
    @ end of file
    ```

    In `b.c`, at line 1, replace 1 line with 1 line:

    ```diff
    @ top of file
    - one();
    + uno();
      \u{a0}\}
    ```

    In `b.c`, at line 3, replace 1 line with 1 line:

    ```diff
      \u{a0}\}
    - two();
    + dos();
    @ end of file
    ```

    """
  first =
    block("c file <<a.c>>", "one();|\}|two();") + block("c file <<b.c>>", "one();|\u{a0}\}|two();")
  second = block("c replace <<a.c>>", "uno();|\}|dos();")
    + block("c replace <<b.c>>", "uno();|\u{a0}\}|dos();")
  expect_second_text(first, second, stdout, "--context 1")
}

test "a step has the indentation of nested includes, and an escaped include as code"
    with scenarios {
  stdout = """
    In `a.py`, at line 3, add 3 lines:

    ```diff
          def f(self):
    +         x = 1
    +
    +         return x
      <<method>>
    @ end of file
    ```

    """
  first = block("py file <<a.py>>", "class A:|    <<method>>|@<<method>>")
    + block("py define <<method>>", "def f(self):|    <<body>>")
  expect_second_text(first, block("py define <<body>>", "x = 1||return x"), stdout, "--context 1")
}

test "prose that mentions a marker, and code that's far from an include, are copied"
    with scenarios {
  prose = "Write ``extend <<a.c>>``\nor just extend <<a.c>>\nor ~~not~~ extend <<a.c>>.\n\n"
  code = "<check>|<<check>>;|@<<check>|<<other>|<other>>"
  rows = "@ top of file|  if (err) return;|+ {code.replace("|", "|+ ")}|@ end of file"
  stdout = "{prose}In `a.c`, at line 2, add 5 lines:\n\n{block("diff", rows)}"
  expect_second_text(with_check("<<check>>"), prose + block("c extend <<a.c>>", code), stdout)
}

test "text prints nothing if a later chapter has a mistake" with scenarios {
  with_book(first_try, "# More\n\n" + block("c extend <<bdy>>", "three();"), () => {
    expect run_command("text one.md two.md --chapter {each(1, 3)}") == CommandResult {
      exit_code: 1,
      stderr: "two.md:3: can't extend <<bdy>>, which isn't defined at this point\n",
    }
  })
}

test "a chapter that the book doesn't have exits with 2" with scenarios {
  chapter = each(-1, 0, 3, Int.max_value())
  with_book(first_try, more, () => {
    expect run_command("text one.md two.md --chapter {chapter}") == CommandResult {
      exit_code: 2,
      stderr: "listings: there's no chapter {chapter}, since the book has 2\n",
    }
  })
}

test "every command reports a mistake that a later block mends" with scenarios {
  clash = block("c file <<util>>", "x();")
    + block("c file <<util/a.c>>", "x();")
    + block("delete <<util>>")
  with_book(clash, goodbye, () => {
    expect run_command(each("check one.md", "text one.md", "build one.md -o o")) == CommandResult {
      exit_code: 1,
      stderr: "one.md:4: <<util>> is a file in chapter 1, so it can't also be a folder\n",
    }
  })
}

test "a circle of includes is reported where it closes, though a later block mends it"
    with scenarios {
  tangled = block("c file <<a.c>>", "<<outer>>")
    + block("c define <<outer>>", "<<inner>>")
    + block("c define <<inner>>", "x();|<<outer>>")
    + block("c replace <<inner>>", "x();")
  circle = "<<outer>> includes <<inner>> includes <<outer>>"
  with_book(tangled, goodbye, () => {
    expect run_command("check one.md") == CommandResult {
      exit_code: 1,
      stderr: "one.md:9: a fragment can't include itself: {circle}\n",
    }
  })
}

test "each folder of a long book has its own program, map and changes" (
  seed: u64,
  context: SmallContext,
) with scenarios {
  set_time_limit(120s)
  sample = sample_of(long_book(seed))
  with_book(hello, goodbye, () => {
    sources = List.filled_by(sample.chapters.size, index => "{index + 1}.md")
    for index, text in sample.chapters { write_file(sources[index], text) }
    expect run_command("build {sources.join(" ")} -o o --context {context}").exit_code == 0

    var typed = reader.Files()
    for index, notebook in sample.notebooks {
      folder = "o/chapters/{(index + 1).zero_pad(2)}"
      reader.follow(edit typed, read_file("{folder}/changes.md") else panic("it has no changes"))
      expect_folder_holds(folder, notebook, typed)
    }
  })
}

// `typed` is what a reader has after following the changes up to this folder's.
fn expect_folder_holds(folder: Str, notebook: samples.Notebook, typed: reader.Files) {
  var map = "file\tline\tmanuscript\tmanuscript_line\tfragment\n", files = reader.Files()
  for name in Name.all.sorted_by(name => name.path) {
    built = read_file("{folder}/program/{name.path}")
    if not (name.is_file() and notebook.has(name)) {
      expect built is none
      continue
    }

    lines = copy_out(notebook, name)
    expect built == lines.map(line => "{line.0}\n").join("")
    files[name.path] = lines.map(line => line.0)
    for index, (_, place, owner) in lines {
      map.add("{name.path}\t{index + 1}\t{place.replace(":", "\t")}\t{owner.path}\n")
    }
  }

  expect read_file("{folder}/map.tsv") == map
  expect typed == files
}

test "a file that moves to a later chapter doesn't linger in the earlier one" with scenarios {
  with_book(hello, goodbye, () => {
    write_file("prose.md", "No code yet.")
    write_file("o/notes", "mine")
    expect run_command("build one.md two.md prose.md -o o") == CommandResult {}
    expect run_command("build prose.md one.md -o o") == CommandResult {}
    expect read_file("o/chapters/01/program/src/main.py") is none
    expect read_file("o/chapters/02/program/src/main.py") == "def main():\n  greet()\n"
    expect read_file("o/chapters/03/map.tsv") is none
    expect read_file("o/notes") == "mine"
  })
}

test "a mistake in a late chapter leaves the old output" with scenarios {
  with_book(hello, goodbye, () => {
    write_file("loop.md", block("extend <<body>>", "<<body>>"))
    expect run_command("build one.md two.md -o o") == CommandResult {}
    expect run_command("build one.md loop.md -o o") == CommandResult {
      exit_code: 1,
      stderr: "loop.md:2: a fragment can't include itself: <<body>> includes <<body>>\n",
    }

    expect read_file("o/chapters/02/program/src/main.py") == "def main():\n  greet()\n  leave()\n"
  })
}

test "every marker without its brackets is reported, and the old output stays" with scenarios {
  with_book(hello, goodbye, () => {
    write_file(
      "slips.md",
      """
        # Two

        ```python replace <body>
        leave()
        ```
        ```text file notes.txt
        a note
        ```
        1. ~~~text linenos\textend
           goodbye
           ~~~
        """,
    )
    help = "expected file, define, extend, replace or delete, and then one <<name>>"
    stderr = "slips.md:3: {help}\nslips.md:6: {help}\nslips.md:9: {help}\n"
    expect run_command("build one.md two.md -o o") == CommandResult {}
    expect run_command("check one.md slips.md") == CommandResult { exit_code: 1, stderr }
    expect run_command("build one.md slips.md -o o") == CommandResult { exit_code: 1, stderr }
    expect read_file("o/chapters/02/program/src/main.py") == "def main():\n  greet()\n  leave()\n"
  })
}

test "a fragment and a comment that end late are reported, and the old output stays"
    with scenarios {
  with_book(hello, goodbye, () => {
    write_file(
      "late.md",
      """
        ```python file <<a.py>>
        print(1)

        Run it:

        ```sh
        python a.py
        ```

        <!-- check this

        ```python extend <<a.py>>
        print(2)
        ```

        <!-- another note -->
        """,
    )
    stderr = "late.md:1: this fragment holds an opening fence on line 6, "
      + "so close the block or lengthen its fence\n"
      + "late.md:10: this comment hides the fragment on line 12 and has a second <!--, "
      + "so close it with --> first\n"
    expect run_command("build one.md two.md -o o") == CommandResult {}
    expect run_command("check one.md late.md") == CommandResult { exit_code: 1, stderr }
    expect run_command("build one.md late.md -o o") == CommandResult { exit_code: 1, stderr }
    expect read_file("o/chapters/02/program/src/main.py") == "def main():\n  greet()\n  leave()\n"
  })
}

test "an author's own files are never replaced" with scenarios {
  with_book(hello, goodbye, () => {
    write_file("mine/chapters/draft.md", "precious")
    expect run_command("build one.md -o mine") == CommandResult {
      exit_code: 2,
      stderr: "listings: mine/chapters wasn't made by listings, so it won't be replaced\n",
    }

    expect read_file("mine/chapters/draft.md") == "precious"

    expect run_command("build one.md -o o") == CommandResult {}
    write_file("o/chapters/two.md", goodbye)
    expect run_command("build one.md o/chapters/two.md -o o") == CommandResult {
      exit_code: 2,
      stderr: "listings: o/chapters/two.md is inside o/chapters, which a build replaces\n",
    }

    expect read_file("o/chapters/two.md") == goodbye
  })
}

table Concurrent | arguments: Str {
  short          | "build one.md -o o"
  long           | "build one.md two.md -o o"
}

test "two builds at once act as if one ran after the other" (first: Concurrent, second: Concurrent)
    with scenarios {
  set_time_limit(300s)
  with_book(hello, goodbye, () => check_concurrent(first.arguments, second.arguments))
}

test "so do two rebuilds, on a disk that can't swap two names" with scenarios {
  set_time_limit(300s)
  with_book(hello, goodbye, () => {
    main_host().edit_disk(disk => disk.supports_swaps = false)
    expect run_command("build one.md two.md -o o --context 1") == CommandResult {}
    check_concurrent(Concurrent.short.arguments, Concurrent.long.arguments)
  })
}

test "whatever fails, the output is the old one or the new one" with scenarios {
  set_time_limit(300s)
  with_book(hello, goodbye, () => {
    if each(false, true) { expect run_command("build one.md -o o") == CommandResult {} }
    check_all_or_nothing("build one.md two.md -o o")
  })
}
