// What the `text` command prints, on the machine of main.tests.
import server/scenarios { CommandResult, read_file, run_command }
import ./main { with_book }
import ./samples { block }

const first_try = """
  # Start

  Here's the outline.

  ```c file <<a.c>>
  int main() \{
    <<body>>
  \}
  ```

  A first try:

  ```c define <<body>>
  one();
  ```

  That's wrong, so:

  ```c replace <<body>>
  two();
  ```

  """

const more = "# More\n\n```c extend <<body>>\nthree();\n```\n\nDone.\n"

test "text prints the chapter that's asked for, and build writes the same" with scenarios {
  stdout = """
    # Start

    Here's the outline.

    Create `a.c`:

    ```diff
    + int main() \{
    + \}
    ```

    A first try:

    In `a.c`, at line 2, add 1 line:

    ```diff
    @ top of file
      int main() \{
    +   one();
      \}
    @ end of file
    ```

    That's wrong, so:

    In `a.c`, at line 2, replace 1 line with 1 line:

    ```diff
    @ top of file
      int main() \{
    -   one();
    +   two();
      \}
    @ end of file
    ```

    """
  with_book(first_try, more, () => {
    expect run_command("text one.md two.md --chapter 1") == CommandResult { stdout }
    expect run_command("build one.md two.md -o o") == CommandResult {}
    expect read_file("o/chapters/01/text.md") == stdout
  })
}

test "text prints the last chapter by default, and takes --context as build does" with scenarios {
  stdout = "# More\n\nIn `a.c`, at line 3, add 1 line:\n\n"
    + "```diff\n    two();\n+   three();\n  \}\n@ end of file\n```\n\nDone.\n"
  with_book(first_try, more, () => {
    expect run_command("text one.md two.md --context 1") == CommandResult { stdout }
    expect run_command("build one.md two.md -o o --context 1") == CommandResult {}
    expect read_file("o/chapters/02/text.md") == stdout
  })
}

test "a step changes each file that has its fragment, in the order of their paths" with scenarios {
  first = block("c file <<b.c>>", "<<head>>|b();") + block("c file <<a.c>>", "a();|\t<<head>>")
  second = "Both files get it.\n\n" + block("c define <<head>>", "h();")
  stdout = "Both files get it.\n\n"
    + "In `a.c`, at line 2, add 1 line:\n\n"
    + "```diff\n@ top of file\n  a();\n+ \th();\n@ end of file\n```\n\n"
    + "In `b.c`, at line 1, add 1 line:\n\n"
    + "```diff\n@ top of file\n+ h();\n  b();\n@ end of file\n```\n"
  with_book(first, second, () => {
    expect run_command("text one.md two.md --chapter 2") == CommandResult { stdout }
  })
}

test "text prints nothing if a later chapter has a mistake" with scenarios {
  with_book(first_try, "# More\n\n" + block("c extend <<bdy>>", "three();"), () => {
    expect run_command("text one.md two.md --chapter {each(1, 3)}") == CommandResult {
      exit_code: 1,
      stderr: "two.md:3: can't extend <<bdy>>, which isn't defined at this point\n",
    }
  })
}

test "a chapter that the book doesn't have exits with 2" with scenarios {
  chapter = each(-1, 0, 3, Int.max_value())
  with_book(first_try, more, () => {
    expect run_command("text one.md two.md --chapter {chapter}") == CommandResult {
      exit_code: 2,
      stderr: "listings: there's no chapter {chapter}, since the book has 2\n",
    }
  })
}
