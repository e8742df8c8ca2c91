// Whole listings as `text` and `build` print them, on the machine of main.tests.
import server/scenarios { CommandResult, read_file, run_command }
import ./main { with_book }
import ./samples { block }

// Checks what `text` prints for the second chapter, and that a build writes the same listings.
fn expect_second_text(first: Str, second: Str, stdout: Str, options: Str = "") {
  with_book(first, second, () => {
    expect run_command("text one.md two.md {options}") == CommandResult { stdout }
    expect run_command("build one.md two.md -o o {options}") == CommandResult {}
    expect read_file("o/chapters/02/text.md") == stdout
    changes_md = read_file("o/chapters/02/changes.md") else panic("it has no changes")
    expect listings_in(changes_md) == listings_in(stdout)
  })
}

fn listings_in(markdown: Str) -> List<Text> {
  parts =
    markdown.lines().map(line => line.trim()).join("\n").split_text("```").map(part => "{part}")
  parts.filter(part => part.starts_with("diff"))
}

// Returns calls such as d1(); and d2(); with a | between them.
fn calls(name: Str, count: Size) -> Text {
  List.filled_by(count, index => "{name}{index + 1}();").join("|")
}

fn with_body(body: Str) -> Text {
  block("c file <<a.c>>", "a();|b();|c();|<<body>>|x();|y();|z();")
    + block("c define <<body>>", body)
}

fn with_check(code: Str) -> Text {
  block("c file <<a.c>>", code) + block("c define <<check>>", "if (err) return;")
}

test "a step has the indentation of nested includes, and an escaped include as code"
    with scenarios {
  stdout = """
    In `a.py`, at line 3, add 3 lines:

    ```diff
          def f(self):
    +         x = 1
    +
    +         return x
      <<method>>
    @ end of file
    ```

    """
  first = block("py file <<a.py>>", "class A:|    <<method>>|@<<method>>")
    + block("py define <<method>>", "def f(self):|    <<body>>")
  expect_second_text(first, block("py define <<body>>", "x = 1||return x"), stdout, "--context 1")
}

test "prose that mentions a marker, and code that's far from an include, are copied"
    with scenarios {
  prose = "Write ``extend <<a.c>>``\nor just extend <<a.c>>\nor ~~not~~ extend <<a.c>>.\n\n"
  code = "<check>|<<check>>;|@<<check>|<<other>|<other>>"
  rows = "@ top of file|  if (err) return;|+ {code.replace("|", "|+ ")}|@ end of file"
  stdout = "{prose}In `a.c`, at line 2, add 5 lines:\n\n{block("diff", rows)}"
  expect_second_text(with_check("<<check>>"), prose + block("c extend <<a.c>>", code), stdout)
}

test "indentation of no-break spaces doesn't tell two places apart" with scenarios {
  stdout = """
    In `a.js`, at line 9, add 1 line:

    ```diff
      ..if (x) \{
      ....a();
      ....b();
    + ....n();
      ....c();
      ....d();
      ..\}
    ```

    """
  space = each("\u{a0}", "\u{3000}")
  inner = "..if (x) \{|....a();|....b();|<<new>>|....c();|....d();|..\}"
  code = "function f() \{|..a();|..b();|..c();|..d();|{inner}|\}"
  expect_second_text(
    block("js file <<a.js>>", code.replace(".", space)),
    block("js define <<new>>", "....n();".replace(".", space)),
    stdout.replace("..", space.repeat(2)),
  )
}

test "a long deletion shows two lines at each end, and counts the rest" with scenarios {
  stdout = """
    In `a.c`, at line 4, replace 9 lines with 1 line:

    ```diff
      b();
      c();
    - d1();
    - d2();
    @ 5 more lines to delete
    - d8();
    - d9();
    + n();
      x();
      y();
    ```

    """
  expect_second_text(with_body(calls("d", 9)), block("c replace <<body>>", "n();"), stdout)
}

test "six deleted lines are all shown, and each listing is counted by itself" with scenarios {
  stdout = """
    In `a.c`, at line 4, delete 6 lines:

    ```diff
      b();
      c();
    - d1();
    - d2();
    - d3();
    - d4();
    - d5();
    - d6();
      keep1();
      keep2();
    ```

    In `a.c`, at line 6, delete 7 lines:

    ```diff
      keep1();
      keep2();
    - e1();
    - e2();
    @ 3 more lines to delete
    - e6();
    - e7();
      x();
      y();
    ```

    """
  first = with_body("{calls("d", 6)}|{calls("keep", 2)}|{calls("e", 7)}")
  expect_second_text(first, block("c replace <<body>>", calls("keep", 2)), stdout)
}

test "added lines are never shortened" with scenarios {
  stdout = "In `a.c`, at line 1, replace 14 lines with 8 lines:\n\n```diff\n@ top of file\n"
    + "- d1();\n- d2();\n@ 10 more lines to delete\n- d13();\n- d14();\n"
    + "+ n1();\n+ n2();\n+ n3();\n+ n4();\n+ n5();\n+ n6();\n+ n7();\n+ n8();\n@ end of file\n```\n"
  first = block("c file <<a.c>>", calls("d", 14))
  expect_second_text(first, block("c replace <<a.c>>", calls("n", 8)), stdout)
}

test "context is never shortened, and doesn't change how many deleted lines are shown"
    with scenarios {
  stdout = "In `a.c`, at line 10, replace 7 lines with 1 line:\n\n```diff\n"
    + "  a2();\n  a3();\n  a4();\n  a5();\n  a6();\n  a7();\n  a8();\n  a9();\n"
    + "- d1();\n- d2();\n@ 3 more lines to delete\n- d6();\n- d7();\n+ n();\n@ end of file\n```\n"
  first =
    block("c file <<a.c>>", "{calls("a", 9)}|<<body>>") + block("c define <<body>>", calls("d", 7))
  expect_second_text(first, block("c replace <<body>>", "n();"), stdout, "--context 8")
}

test "a block that's shown as written is never shortened" with scenarios {
  patch = calls("- old", 7)
  stdout = "There's nothing to type here.\n\n{block("c", patch)}\n"
    + "Create `b.diff`:\n\n{block("diff", calls("+ - old", 7))}"
  second = block("c define <<patch>>", patch) + block("c file <<b.diff>>", "<<patch>>")
  expect_second_text(block("c file <<a.c>>", "a();"), second, stdout)
}

test "blank deleted lines count, and the count is indented in a list's item" with scenarios {
  stdout = """
    1. Take it out.

       In `a.c`, at line 4, delete 8 lines:

       ```diff
         c();
       - int f() \{
       -
       @ 4 more lines to delete
       - \}
       -
         x();
       ```

    2. Run it.

    """
  first = with_body("int f() \{||  d1();||  d2();|  d3();|\}|")
  second = "1. Take it out.\n\n   ```c replace <<body>>\n   ```\n2. Run it.\n"
  expect_second_text(first, second, stdout, "--context 1")
}

test "the rows above a count fit one place by themselves" with scenarios {
  stdout = """
    In `a.c`, at line 17, replace 8 lines with 1 line:

    ```diff
      void save() \{
        lock();
        begin();
    -   open();
    -   seek();
    @ 4 more lines to delete
    -   flush();
    -   close();
    +   write_all();
        end();
        unlock();
      \}
    ```

    """
  (opening, ending) = ("  lock();|  begin();", "  end();|  unlock();|\}")
  load = "  open();|  seek();|  r1();|  r2();|  r3();|  flush();|  close();"
  functions =
    "void load() \{|{opening}|{load}|{ending}|void save() \{|{opening}|  <<body>>|{ending}"
  first = block("c file <<a.c>>", "{functions}|int main() \{|\}")
    + block("c define <<body>>", "open();|seek();|{calls("w", 4)}|flush();|close();")
  expect_second_text(first, block("c replace <<body>>", "write_all();"), stdout)
}

test "one more use of a fragment is all that's typed" with scenarios {
  stdout = """
    In `a.c`, at line 2, add 1 line:

    ```diff
    @ top of file
      open_file();
    + if (err) return;
      read_header();
      if (err) return;
    ```

    """
  rest = "read_header();|<<check>>|read_body();|<<check>>|close_file();|<<check>>"
  second = block("c replace <<a.c>>", "open_file();|<<check>>|{rest}")
  expect_second_text(with_check("open_file();|{rest}"), second, stdout)
}

test "one use fewer is only deleted, though another line changes too" with scenarios {
  stdout = """
    In `a.c`, at line 2, delete 1 line:

    ```diff
    @ top of file
      open_file();
    - if (err) return;
      read_header();
      if (err) return;
    ```

    In `a.c`, at line 8, replace 1 line with 1 line:

    ```diff
      close_file();
      if (err) return;
    - log(1);
    + log(2);
      done();
    @ end of file
    ```

    """
  rest = "read_header();|<<check>>|read_body();|<<check>>|close_file();|<<check>>"
  first = with_check("open_file();|<<check>>|{rest}|log(1);|done();")
  second = block("c replace <<a.c>>", "open_file();|{rest}|log(2);|done();")
  expect_second_text(first, second, stdout)
}

test "a use that's removed in one place and added in another has moved" with scenarios {
  stdout = """
    In `a.c`, at line 2, delete 1 line:

    ```diff
    @ top of file
      a();
    - check();
      b();
    ```

    In `a.c`, at line 7, add 1 line:

    ```diff
      d();
    + check();
    @ end of file
    ```

    """
  first = block("c file <<a.c>>", "a();|<<check>>|b();|<<check>>|c();|<<check>>|d();")
    + block("c define <<check>>", "check();")
  second = block("c replace <<a.c>>", "a();|b();|<<check>>|c();|<<check>>|d();|<<check>>")
  expect_second_text(first, second, stdout, "--context 1")
}

test "a brace is retyped to join two changes, unless its line isn't all ASCII" with scenarios {
  stdout = """
    In `a.c`, at line 1, replace 3 lines with 3 lines:

    ```diff
    @ top of file
    - one();
    - \}
    - two();
    + uno();
    + \}
    + dos();
    @ end of file
    ```

    In `b.c`, at line 1, replace 1 line with 1 line:

    ```diff
    @ top of file
    - one();
    + uno();
      \u{a0}\}
    ```

    In `b.c`, at line 3, replace 1 line with 1 line:

    ```diff
      \u{a0}\}
    - two();
    + dos();
    @ end of file
    ```

    """
  first =
    block("c file <<a.c>>", "one();|\}|two();") + block("c file <<b.c>>", "one();|\u{a0}\}|two();")
  second = block("c replace <<a.c>>", "uno();|\}|dos();")
    + block("c replace <<b.c>>", "uno();|\u{a0}\}|dos();")
  expect_second_text(first, second, stdout, "--context 1")
}
