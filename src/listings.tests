import ./programs
import ./reader { Files, follow }
import ./samples { Code, ShortBook, SmallContext, block, book_of, sample_of }

// Returns each chapter's listings, once a reader has followed them to that chapter's files.
fn followed_listings(chapters: [Text], context: Int) -> List<Text> {
  whole = book_of(chapters)
  var files = Files(), printed = List<Text>()
  for chapter in 1..=chapters.size {
    before = programs.assemble(whole, chapter - 1)
    after = programs.assemble(whole, chapter)
    listing = text(chapter, updates.between(before, after, context))
    follow(edit files, listing)
    expect files == Map.of_pairs(after.map((path, file) => (path, file.lines)))
    printed.push(listing)
  }

  printed
}

test "each kind of update is printed" {
  printed = followed_listings(
    [
      block("file <<a>>", "1|2|3|4||5|6|7") + block("file <<old>>"),
      block("replace <<a>>", "2|3|\tfour||4||5|6|7") + block("delete <<old>>"),
      block("replace <<a>>", "2|3|\tfour||4||five|5.5|6|7"),
      "Just prose.",
    ],
    1,
  )
  expect printed[0].ends_with("## `old`\n\nCreate this file, and leave it empty.\n")
  expect printed[1] == """
    # Changes in chapter 2

    ## `old`

    Delete this file.

    ## `a`

    At line 1, delete 1 line:

    ```diff
    @ top of file
    - 1
      2
    ```

    At line 3, add 2 lines:

    ```diff
      3
    + \tfour
    +
      4
    ```

    """
  expect printed[2].ends_with(
    "At line 7, replace 1 line with 2 lines:\n\n```diff\n  4\n\n- 5\n+ five\n+ 5.5\n  6\n```\n"
  )
  expect printed[3] == "# Changes in chapter 4\n\nThe program doesn't change.\n"
}

test "a step has no heading, and each sentence names its file" {
  whole = book_of([
    block("file <<a>>", "1|2|3|4|5") + "~~~file <<`old>>\n~~~",
    block("replace <<a>>", "2|3|four|5")
      + block("file <<b>>", "x")
      + block("file <<c>>")
      + "~~~delete <<`old>>\n~~~",
  ])
  to_type = updates.between(programs.assemble(whole, 1), programs.assemble(whole, 2), 1)
  expect step(to_type).join("\n") == """
    Delete `` `old ``.

    In `a`, at line 1, delete 1 line:

    ```diff
    @ top of file
    - 1
      2
    ```

    In `a`, at line 3, replace 1 line with 1 line:

    ```diff
      3
    - 4
    + four
      5
    @ end of file
    ```

    Create `b`:

    ```diff
    + x
    ```

    Create `c`, and leave it empty.
    """
  expect step(Map()) == []
}

test "backticks in code or in a path don't end their quotes" {
  var lines: List<Text> = ["Create `a`:"]
  add_listing(edit lines, ["  ````"])
  expect lines == ["Create `a`:", "", "`````diff", "  ````", "`````"]
  expect code_span("`a") == "`` `a ``"
}

test "a hidden line's backticks don't lengthen the fence, and a long count has commas" {
  code = "1\n2\n" + "````\n".repeat(1200) + "3\n4\n"
  printed = followed_listings(["~~~file <<a>>\n{code}~~~", block("replace <<a>>")], 1)
  expect printed[1].ends_with(
    "At line 1, delete 1,204 lines:\n\n```diff\n@ top of file\n"
      + "- 1\n- 2\n@ 1,200 more lines to delete\n- 3\n- 4\n@ end of file\n```\n"
  )
}

test "a reader can follow any book" (drafts: ShortBook, context: SmallContext) {
  chapters = sample_of(drafts).chapters
  expect followed_listings(chapters, context).size == chapters.size
}

type Repeats = Int where 1 <= it <= 3

// A line of a file in which few lines change, so that most changes have lookalikes.
data Revised { code: Code, repeats: Repeats, is_dropped: Bool, followed_by: Code? }

test "a reader can follow any revision of a repetitive file" (
  lines: List<Revised>,
  context: SmallContext,
) {
  var first = "", second = ""
  for line in lines {
    run = "{line.code.text}\n".repeat(line.repeats)
    first.add(run)
    if not line.is_dropped { second.add(run) }
    if line.followed_by is some(code) { second.add("{code.text}\n") }
  }

  chapters: List<Text> = ["~~~file <<a>>\n{first}~~~", "~~~replace <<a>>\n{second}~~~"]
  expect followed_listings(chapters, context).size == 2
}

type LongRun = List<Code> where 5 <= it.size <= 12

test "a reader can tell which of two runs to delete, wherever they differ" (
  run: LongRun,
  surroundings: List<Code>,
  typed: List<Code>,
  context: SmallContext,
) {
  differs_at = each(0..run.size)
  var twin = run.map(code => "{code.text}\n")
  twin[differs_at] = "twin();\n"
  around = "x();\n" + text_of(surroundings)
  file = "start();\n{around}{twin.join("")}{around}<<run>>\n{around}end();\n"
  chapters: List<Text> = [
    "~~~file <<a>>\n{file}~~~\n~~~define <<run>>\n{text_of(run)}~~~",
    "~~~replace <<run>>\n{text_of(typed)}~~~",
  ]
  expect followed_listings(chapters, context).size == 2
}

fn text_of(lines: [Code]) -> Text { lines.map(code => "{code.text}\n").join("") }
