import ./samples { book_of }

fn text_of(lines: [Str]) -> Text { of(book_of([lines.join("\n")]), 1, 2) }

test "a block that changes no file is shown, and comments and ordinary blocks are copied" {
  comment = "<!--\n```py extend <<helper>>\ngone()\n```\n-->"
  expect text_of([
    "A helper:",
    "```py define <<helper>>\ndef f():\n    return 1\n```",
    "```py define <<later>>\n```",
    comment,
    "```py file <<a.py>>\n<<helper>>\n<<later>>\nprint(f())\n```",
    "```sh\npython a.py\n```\n",
  ])
    == [
      "A helper:",
      "There's nothing to type here.",
      "```py\ndef f():\n    return 1\n```",
      "There's nothing to type here.",
      comment,
      "Create `a.py`:",
      "```diff\n+ def f():\n+     return 1\n+ print(f())\n```",
      "```sh\npython a.py\n```\n",
    ].join("\n\n")
}

test "a step stays in its list item, and every line ends with a line feed" {
  written = """
    1. ```c file <<a.c>>
       a();

         b();
       ```
    2. Make a marker file.

       ```file <<empty>>
       ```
    3. ```delete <<a.c>>
       ```
    4. Stop.
    """
  expect text_of([each("", "\u{feff}") + written.replace("\n", each("\n", "\r\n", "\r"))]) == """
    1. Create `a.c`:

       ```diff
       + a();
       +
       +   b();
       ```

    2. Make a marker file.

       Create `empty`, and leave it empty.

    3. Delete `a.c`.

    4. Stop.

    """
}

test "a shown block keeps the lines after its opening fence as they are" {
  rest = "\t@<<x>> \n  \n    <<a>>\n ~~~~~ "
  expect text_of(["-\t~~~~ c define <<a>>", rest])
    == "-\tThere's nothing to type here.\n\n    ~~~~ c\n{rest}\n"
}

test "it loses its marker and the spaces around that, and nothing else" {
  info = each("", " c  linenos", "define", `c title="to define <<a>>"`, "é")
  marker = each("define <<a>>", "define<<a>>", "\tdefine \t<< a >> \t", "define <<<b> define>>")
  expect text_of(["```{info} {marker}", "", "```"]) == "{nothing_to_type}\n\n```{info}\n\n```\n"
}

test "only a line of spaces and tabs is blank" {
  step = "Create `a`, and leave it empty."
  expect text_of([" \t", "```file <<a>>\n```", "\t"]) == " \t\n{step}\n\t\n"
  expect text_of(["\u{a0}", "```file <<a>>\n```", "\u{a0}"]) == "\u{a0}\n\n{step}\n\n\u{a0}\n"
}

test "a chapter with no block is copied" {
  written = each("", "\n", "\n\nProse.  \n\n\n")
  expect text_of([written]) == written
}
