// What becomes of the files that a build finds in its folder, on the machine of main.tests.
import server/scenarios {
  CommandResult, check_all_or_nothing, check_concurrent, main_host, read_file, run_command,
  write_file,
}
import ./main { goodbye, hello, with_book }
import ./samples { block }

test "a file that moves to a later chapter doesn't linger in the earlier one" with scenarios {
  with_book(hello, goodbye, () => {
    write_file("prose.md", "No code yet.")
    write_file("o/notes", "mine")
    expect run_command("build one.md two.md prose.md -o o") == CommandResult {}
    expect run_command("build prose.md one.md -o o") == CommandResult {}
    expect read_file("o/chapters/01/program/src/main.py") is none
    expect read_file("o/chapters/02/program/src/main.py") == "def main():\n  greet()\n"
    expect read_file("o/chapters/03/map.tsv") is none
    expect read_file("o/notes") == "mine"
  })
}

test "an author's own files are never replaced" with scenarios {
  with_book(hello, goodbye, () => {
    write_file("mine/chapters/draft.md", "precious")
    expect run_command("build one.md -o mine") == CommandResult {
      exit_code: 2,
      stderr: "listings: mine/chapters wasn't made by listings, so it won't be replaced\n",
    }

    expect read_file("mine/chapters/draft.md") == "precious"

    expect run_command("build one.md -o o") == CommandResult {}
    write_file("o/chapters/two.md", goodbye)
    expect run_command("build one.md o/chapters/two.md -o o") == CommandResult {
      exit_code: 2,
      stderr: "listings: o/chapters/two.md is inside o/chapters, which a build replaces\n",
    }

    expect read_file("o/chapters/two.md") == goodbye
  })
}

test "a mistake in a late chapter leaves the old output" with scenarios {
  with_book(hello, goodbye, () => {
    write_file("loop.md", block("extend <<body>>", "<<body>>"))
    expect run_command("build one.md two.md -o o") == CommandResult {}
    expect run_command("build one.md loop.md -o o") == CommandResult {
      exit_code: 1,
      stderr: "loop.md:2: a fragment can't include itself: <<body>> includes <<body>>\n",
    }

    expect read_file("o/chapters/02/program/src/main.py") == "def main():\n  greet()\n  leave()\n"
  })
}

test "every marker without its brackets is reported, and the old output stays" with scenarios {
  with_book(hello, goodbye, () => {
    write_file(
      "slips.md",
      """
        # Two

        ```python replace <body>
        leave()
        ```
        ```text file notes.txt
        a note
        ```
        1. ~~~text linenos\textend
           goodbye
           ~~~
        """,
    )
    help = "expected file, define, extend, replace or delete, and then one <<name>>"
    stderr = "slips.md:3: {help}\nslips.md:6: {help}\nslips.md:9: {help}\n"
    expect run_command("build one.md two.md -o o") == CommandResult {}
    expect run_command("check one.md slips.md") == CommandResult { exit_code: 1, stderr }
    expect run_command("build one.md slips.md -o o") == CommandResult { exit_code: 1, stderr }
    expect read_file("o/chapters/02/program/src/main.py") == "def main():\n  greet()\n  leave()\n"
  })
}

test "a fragment and a comment that end late are reported, and the old output stays"
    with scenarios {
  with_book(hello, goodbye, () => {
    write_file(
      "late.md",
      """
        ```python file <<a.py>>
        print(1)

        Run it:

        ```sh
        python a.py
        ```

        <!-- check this

        ```python extend <<a.py>>
        print(2)
        ```

        <!-- another note -->
        """,
    )
    stderr = "late.md:1: this fragment holds an opening fence on line 6, "
      + "so close the block or lengthen its fence\n"
      + "late.md:10: this comment hides the fragment on line 12 and has a second <!--, "
      + "so close it with --> first\n"
    expect run_command("build one.md two.md -o o") == CommandResult {}
    expect run_command("check one.md late.md") == CommandResult { exit_code: 1, stderr }
    expect run_command("build one.md late.md -o o") == CommandResult { exit_code: 1, stderr }
    expect read_file("o/chapters/02/program/src/main.py") == "def main():\n  greet()\n  leave()\n"
  })
}

table Concurrent | arguments: Str {
  short          | "build one.md -o o"
  long           | "build one.md two.md -o o"
}

test "two builds at once act as if one ran after the other" (first: Concurrent, second: Concurrent)
    with scenarios {
  set_time_limit(300s)
  with_book(hello, goodbye, () => check_concurrent(first.arguments, second.arguments))
}

test "two rebuilds at once take turns, even on a disk that can't swap two names" with scenarios {
  set_time_limit(300s)
  with_book(hello, goodbye, () => {
    main_host().edit_disk(disk => disk.supports_swaps = false)
    expect run_command("build one.md two.md -o o --context 1") == CommandResult {}
    check_concurrent(Concurrent.short.arguments, Concurrent.long.arguments)
  })
}

test "whatever fails, the output is the old one or the new one" with scenarios {
  set_time_limit(300s)
  with_book(hello, goodbye, () => {
    if each(false, true) { expect run_command("build one.md -o o") == CommandResult {} }
    check_all_or_nothing("build one.md two.md -o o")
  })
}
