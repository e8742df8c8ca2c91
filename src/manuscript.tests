import ./markup { blocks_in, mistakes_among }
import ./markup_model { Line, Marks, Other, Prefix, reading_of }

test "a marked block is read with its place, and the rest is passed over" {
  blocks = blocks_in([
    "# Title",
    "```sh",
    "<<not included>>",
    "```",
    "```c linenos extend << main loop >>",
    "step();  ",
    "",
    "\t<<more>> ",
    "```",
  ])
  expect blocks == [
    Block {
      chapter: 1,
      source: "1.md",
      line: 5,
      action: :extend,
      name: "main loop",
      pieces: [:code("step();  "), :code(""), :include("\t", "more")],
    },
  ]
  expect blocks[0].line_of(2) == 8
}

test "every kind of line ending is read alike" {
  text = "\u{feff}```file <<a>>\nx\n\n```\n".replace("\n", each("\n", "\r\n", "\r"))
  expect read(1, "1.md", text)[0].pieces == [:code("x"), :code("")]
}

test "markup that would hide a fragment is reported" {
  expect mistakes_among(["```sh", "ls", "```c file <<a>>", "```", "> ```c file <<b>>", "~~~"]) == [
    "1.md:1: this code block isn't closed before the fragment on line 3",
    "1.md:5: a fragment can't be inside a block quote",
    "1.md:6: this code block is never closed",
  ]
  expect mistakes_among(["<!--", "```file <<a>>", "```"])
    == ["1.md:1: this comment is never closed"]
}

table Token | text: Str {
  ticks     | "```"
  tildes    | "~~~"
  marker    | "file <<a>>"
  open      | "<<"
  close     | ">>"
  comment   | "<!--"
  uncomment | "-->"
  bullet    | "- "
  number    | "1."
  space     | " "
  at        | "@"
  accent    | "é"
  newline   | "\n"
}

test "any text is read or refused, with a real place" (info: List<Token>, body: List<Token>) {
  text =
    "```{info.map(token => token.text).join("")}\n{body.map(token => token.text).join("")}\n```"
  blocks = read(1, "1.md", text) catch e {
    expect e.findings.all(finding => not text.lines()[finding.line - 1].is_blank())
    return
  }

  expect blocks.all(block => text.lines()[block.line - 1].contains("<<"))
}

// A chapter with a mistake gives no fragments, so this takes out the first line that's reported and
// reads the chapter again, until there are none.
fn expect_modeled(take lines: List<Line>) {
  loop {
    expected = reading_of(lines)
    blocks = read(1, "1.md", lines.map(line => line.text()).join("\n")) catch e {
      expect e.findings.map(finding => finding.line) == expected.mistakes
      lines.remove(expected.mistakes[0] - 1)
      continue
    }

    expect expected.mistakes == []
    expect blocks.map(block => (block.line, block.pieces.size)) == expected.fragments
    return
  }
}

test "of any lines, just those that the model names are fragments or mistakes" (lines: List<Line>) {
  expect_modeled(lines)
}

// Lines that are drawn at random seldom close a block, so this puts them inside one.
test "any lines inside a fragment are read as the model reads them" (
  prefix: Prefix,
  marks: Marks,
  inside: List<Line>,
) {
  expect_modeled(
    [Line { prefix, stem: :fence(marks, :marker) }]
      + inside
      + [Line { prefix: :margin, stem: :fence(marks, :bare) }]
  )
}

test "any lines inside a comment are read as the model reads them" (
  prefix: Prefix,
  inside: List<Line>,
  last: Other,
) {
  expect_modeled(
    [Line { prefix, stem: :other(each(:comment, :doubled)) }]
      + inside
      + [Line { prefix: :margin, stem: :other(last) }]
  )
}
