import ./placements { Placement, Unquoted }
import ./reader
import ./samples { Draft, Name, ShortDraft, book_of, copy_out, sample_of }

fn text_of(lines: [Str]) -> Text { of(book_of([lines.join("\n")]), 1, 2) }

test "a block that changes no file is shown, and comments and ordinary blocks are copied" {
  comment = "<!--\n```py extend <<helper>>\ngone()\n```\n-->"
  expect text_of([
    "A helper:",
    "```py define <<helper>>\ndef f():\n    return 1\n```",
    "```py define <<later>>\n```",
    comment,
    "```py file <<a.py>>\n<<helper>>\n<<later>>\nprint(f())\n```",
    "```sh\npython a.py\n```\n",
  ])
    == [
      "A helper:",
      "There's nothing to type here.",
      "```py\ndef f():\n    return 1\n```",
      "There's nothing to type here.",
      comment,
      "Create `a.py`:",
      "```diff\n+ def f():\n+     return 1\n+ print(f())\n```",
      "```sh\npython a.py\n```\n",
    ].join("\n\n")
}

test "a step stays in its list item, and every line ends with a line feed" {
  written = """
    1. ```c file <<a.c>>
       a();

         b();
       ```
    2. Make a marker file.

       ```file <<empty>>
       ```
    3. ```delete <<a.c>>
       ```
    4. Stop.
    """
  expect text_of([each("", "\u{feff}") + written.replace("\n", each("\n", "\r\n", "\r"))]) == """
    1. Create `a.c`:

       ```diff
       + a();
       +
       +   b();
       ```

    2. Make a marker file.

       Create `empty`, and leave it empty.

    3. Delete `a.c`.

    4. Stop.

    """
}

test "a shown block keeps the lines after its opening fence as they are" {
  rest = "\t@<<x>> \n  \n    <<a>>\n ~~~~~ "
  expect text_of(["-\t~~~~ c define <<a>>", rest])
    == "-\tThere's nothing to type here.\n\n    ~~~~ c\n{rest}\n"
}

test "a shown block loses its marker and the spaces around that, and nothing else" {
  info = each("", " c  linenos", "define", `c title="to define <<a>>"`, "é")
  marker = each("define <<a>>", "define<<a>>", "\tdefine \t<< a >> \t", "define <<<b> define>>")
  expect text_of(["```{info} {marker}", "", "```"]) == "{nothing_to_type}\n\n```{info}\n\n```\n"
}

test "only a line of spaces and tabs is blank" {
  step = "Create `a`, and leave it empty."
  expect text_of([" \t", "```file <<a>>\n```", "\t"]) == " \t\n{step}\n\t\n"
  expect text_of(["\u{a0}", "```file <<a>>\n```", "\u{a0}"]) == "\u{a0}\n\n{step}\n\n\u{a0}\n"
}

test "a chapter with no block is copied" {
  written = each("", "\n", "\n\nProse.  \n\n\n")
  expect text_of([written]) == written
}

table Prose | text: Str {
  words     | "Words.  "
  empty     | ""
  blank     | " \t"
  ordinary  | "```sh\n<<first>>\n```"
  cut       | "<!--\n```file <<cut>>\n```\n-->"
}

data Passage { prose: List<Prose>, placement: Unquoted, draft: ShortDraft }
type Passages = List<Passage> where it.size <= 20  // Nested includes multiply.

// These go around each block, so that the test can find its step.
const above_block = "Type:\n"
const below_block = "Done.\n"

fn placed(block: Str, placement: Placement) -> Text {
  placement.first + block.replace("\n", "\n{placement.rest}") + "\n"
}

fn unplaced(step: Str, placement: Placement) -> Text {
  var text = ""
  for index, line in step.lines() {
    margin = if index == 0 { placement.first } else { " ".repeat(placement.column) }
    expect line.is_empty() or line.starts_with(margin)
    text.add("{line.trim_prefix(margin)}\n")
  }

  text
}

fn files_in(notebook: samples.Notebook) -> reader.Files {
  names = Name.all.filter(name => name.is_file() and notebook.has(name))
  Map.of(names, name => ("{name.path}", copy_out(notebook, name).map(line => line.0)))
}

test "a reader of the text has the blocks so far after each step, and sees all of the prose" (
  passages: Passages,
) {
  // With a chapter for each block, the sample has a notebook for each too.
  sample = sample_of(passages.map(passage => Draft { ..passage.draft, ends_chapter: true }))
  prose = passages.map(passage => passage.prose.map(line => "{line.text}\n").join(""))
  var chapters: List<Text> = [""]
  for at, passage in passages {
    block = placed(sample.chapters[at], passage.placement)
    chapters[chapters.size - 1].add("{prose[at]}{above_block}{block}{below_block}")
    if passage.draft.ends_chapter { chapters.push("") }
  }

  whole = book_of(chapters + sample.chapters[passages.size..])
  text = List.filled_by(chapters.size, index => of(whole, index + 1, 1)).join("")
  var rest = text[..], files = reader.Files()
  for at, passage in passages {
    (printed, some(later)) = rest.cut_text("\n{below_block}") else panic("a step is missing")
    (copied, some(indented_step)) =
      printed.cut_text("{above_block}\n") else panic("a gap is missing")
    expect copied == prose[at]
    rest = later

    wanted = files_in(sample.notebooks[at])
    expect indented_step.starts_with(passage.placement.first + nothing_to_type) == (files == wanted)
    if files == wanted { continue }

    // Every row is a line that the reader has just before this step or just after it.
    step = unplaced(indented_step, passage.placement)
    so_far = Set.of((files.values() + wanted.values()).flat_map(lines => lines))
    for row in step.lines() {
      if row.get(0) is some(' ' | '+' | '-') { expect so_far.has(row[min(row.size, 2)..]) }
    }

    reader.follow(edit files, step)
    expect files == wanted
  }
}
