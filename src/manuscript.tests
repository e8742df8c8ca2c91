import ./blocks { Piece }
import ./markup { blocks_in, holds_fence, mistakes_among, pieces_in }
import ./markup_model { Line, Marks, Other, Prefix, reading_of }
import ./placements { Placement, Shallow, shallow_placements }

test "a marked block is read with its place, and the rest is passed over" {
  blocks = blocks_in([
    "# Title",
    "```sh",
    "<<not included>>",
    "```",
    "```c linenos extend << main loop >>",
    "step();  ",
    "",
    "\t<<more>> ",
    "```",
  ])
  expect blocks == [
    Block {
      chapter: 1,
      source: "1.md",
      line: 5,
      action: :extend,
      name: "main loop",
      pieces: [:code("step();  "), :code(""), :include("\t", "more")],
    },
  ]
  expect blocks[0].line_of(2) == 8
}

test "every kind of line ending is read alike" {
  text = "\u{feff}```file <<a>>\nx\n\n```\n".replace("\n", each("\n", "\r\n", "\r"))
  expect read(1, "1.md", text)[0].pieces == [:code("x"), :code("")]
}

test "a fence's own indentation isn't part of the code" {
  expect pieces_in(["1. ```c file <<a>>", "   if (x)", "     y;", "", "   ```"])
    == [:code("if (x)"), :code("  y;"), :code("")]
}

test "a block can hold shorter, deeper or different fences" {
  expect pieces_in(["````file <<a>>", "```define <<b>>", "~~~~", "    ````", "`````"])
    == [:code("```define <<b>>"), :code("~~~~"), :code("    ````")]
}

test "markup that would hide a fragment is reported" {
  expect mistakes_among(["```sh", "ls", "```c file <<a>>", "```", "> ```c file <<b>>", "~~~"]) == [
    "1.md:1: this code block isn't closed before the fragment on line 3",
    "1.md:5: a fragment can't be inside a block quote",
    "1.md:6: this code block is never closed",
  ]
  expect mistakes_among(["<!--", "```file <<a>>", "```"])
    == ["1.md:1: this comment is never closed"]
}

table Token | text: Str {
  ticks     | "```"
  tildes    | "~~~"
  marker    | "file <<a>>"
  open      | "<<"
  close     | ">>"
  comment   | "<!--"
  uncomment | "-->"
  bullet    | "- "
  number    | "1."
  space     | " "
  at        | "@"
  accent    | "é"
  newline   | "\n"
}

test "any text is read or refused, with a real place" (info: List<Token>, body: List<Token>) {
  text =
    "```{info.map(token => token.text).join("")}\n{body.map(token => token.text).join("")}\n```"
  blocks = read(1, "1.md", text) catch e {
    expect e.findings.all(finding => not text.lines()[finding.line - 1].is_blank())
    return
  }

  expect blocks.all(block => text.lines()[block.line - 1].contains("<<"))
}

test "a block that's left open doesn't hide a fragment in a list's item" {
  (opener, item) = each(("```sh", "1. "), ("1. ```sh", "2. "), ("- ```sh", "  - "))
  closer = " ".repeat(item.size) + "```"
  expect mistakes_among([opener, "", "{item}```c file <<a>>", "", closer])
    == ["1.md:1: this code block isn't closed before the fragment on line 3"]
}

test "nor does one that's left open in an item hide any marked fence after that item" {
  fence = each("~~~c file <<a>>", "2. ```c file <<a>>", "> ~~~c file <<a>>")
  expect mistakes_among(["1. ````sh", "   ls", fence, "````"])[0]
    == "1.md:1: this code block isn't closed before the fragment on line 3"
  expect mistakes_among(["1. ```sh", "   ls", "2. ```c extend a", "   ```"]) == [
    "1.md:1: this code block isn't closed before the fragment on line 3",
    "1.md:3: {marker_help}",
  ]
}

test "a block can still show a list or a quote of fragments" {
  shown: List<Text> = ["- ```c file <<a>>", "  ```", "> ```c file <<b>>", "> ```"]
  lines = shown.map(line => "   {line}")
  expect pieces_in(["1. ````md file <<a>>", lines.join("\n"), "   ````"])
    == shown.map(line => Piece.code(line))
}

table Kind         | info: Str {
  fragment         | "c extend <<a>>"
  backtick_in_name | "c extend <<`a`>>"
  ordinary         | "sh"
  bare             | ""
}

data Careless { kind: Kind, placement: Shallow, is_left_open: Bool }

test "however many blocks are left open, no fragment is lost silently" (chapter: List<Careless>) {
  var lines = List<Text>(), written = List<(Size, Piece)>()
  for block in chapter {
    lines.push("{block.placement.first}```{block.kind.info}")
    code = "step{lines.size}();"
    if block.kind is :fragment | :backtick_in_name { written.push((lines.size, :code(code))) }
    lines.push("{block.placement.rest}{code}")
    if not block.is_left_open { lines.push("{block.placement.rest}```") }
  }

  blocks = read(1, "1.md", lines.join("\n")) catch _ {
    expect chapter.any(block => block.is_left_open or block.kind is :backtick_in_name)
    return
  }

  expect blocks.map(block => (block.line, block.pieces[0])) == written
}

// A chapter with a mistake gives no fragments, so this takes out the first line that's reported and
// reads the chapter again, until there are none.
fn expect_modeled(take lines: List<Line>) {
  loop {
    expected = reading_of(lines)
    blocks = read(1, "1.md", lines.map(line => line.text()).join("\n")) catch e {
      expect e.findings.map(finding => finding.line) == expected.mistakes
      lines.remove(expected.mistakes[0] - 1)
      continue
    }

    expect expected.mistakes == []
    expect blocks.map(block => (block.line, block.pieces.size)) == expected.fragments
    return
  }
}

test "of any lines, just those that the model names are fragments or mistakes" (lines: List<Line>) {
  expect_modeled(lines)
}

// Lines that are drawn at random seldom close a block, so this puts them inside one.
test "and so it is for any lines in a fragment" (prefix: Prefix, marks: Marks, inside: List<Line>) {
  expect_modeled(
    [Line { prefix, stem: :fence(marks, :marker) }]
      + inside
      + [Line { prefix: :margin, stem: :fence(marks, :bare) }]
  )
}

test "and for any lines in a comment" (prefix: Prefix, inside: List<Line>, last: Other) {
  expect_modeled(
    [Line { prefix, stem: :other(each(:comment, :doubled)) }]
      + inside
      + [Line { prefix: :margin, stem: :other(last) }]
  )
}

test "marks that are indented by a tab are code, as in a docstring" {
  expect pieces_in(["```py file <<a>>", "def f():", "\t```", "\tf()", "\t```", "\treturn 1", "```"])
    == [:code("def f():"), :code("\t```"), :code("\tf()"), :code("\t```"), :code("\treturn 1")]
}

test "a list's indentation isn't part of the code, even if it's made of tabs" {
  opener = each("1.\t", "-\t", "\t", "    ")
  margin = each("\t", "    ")
  expect pieces_in(["{opener}```py file <<a>>", "{margin}if x:", "{margin}\ty", "{margin}```"])
    == [:code("if x:"), :code("\ty")]
}

// Ways to reach Markdown's next tab stop.
table Stop | text: Str {
  spaces   | "    "
  tab      | "\t"
  mixed    | "  \t"
}

table Item | text: Str {
  spaced   | "1.  "
  bulleted | "-\t"
  numbered | "10.\t"
}

// A line of a fragment that's up to two lists deep. `own` is the indentation of the code itself.
data Typed { margin: (Stop, Stop), own: Stop?, looks_like_fence: Bool }

fn Typed.code(self) -> Text {
  own = @own else return "x"
  own.text + if @looks_like_fence { "```" } else { "x" }
}

fn margin_of(stops: (Stop, Stop), depth: Size) -> Text {
  [stops.0.text, stops.1.text][..depth].join("")
}

test "a fragment's code comes back exactly, however its margin is typed" (
  outer: Stop,
  item: Item?,
  body: List<Typed>,
  closer: (Stop, Stop),
) {
  depth = each(0..=2)
  opener = [outer.text, item?.text else outer.text][2 - depth..].join("")
  var lines: List<Text> = ["{opener}```file <<a>>"]
  for typed in body { lines.push(margin_of(typed.margin, depth) + typed.code()) }
  lines.push(margin_of(closer, depth) + "```")
  expect pieces_in([lines.join("\n")]) == body.map(typed => Piece.code(typed.code()))
}

test "a fragment that's left open in an item doesn't take in the prose after it" {
  opener = each("1. ```c file <<a>>", "   ```c file <<a>>")
  expect mistakes_among([opener, "   x", "", "2. Run it:", "", "   ```sh", "   ls", "   ```"])
    == [holds_fence(1, 6)]
  expect mistakes_among([opener, "   x", "", "2. Run it:", "", "   ```"])
    == ["1.md:1: line 4 is indented less than this fence, so indent it or close the block first"]
}

test "blank lines, closing fences and ordinary code needn't be indented like their fence" {
  expect pieces_in([" ```sh", "ls", " ```", "1. ```c file <<a>>", " ", "   x", "```"])
    == [:code(""), :code("x")]
}

// This tries every pair of blocks, since a longer chapter is nearly always refused for something.
test "a fragment has only its own lines, closed or not" {
  chapter = List.filled_by(2, _ => {
    Careless {
      kind: each(Kind.all),
      placement: each(shallow_placements()),
      is_left_open: each(false, true),
    }
  })

  var lines = List<Text>()
  for block in chapter {
    lines.push("{block.placement.first}```{block.kind.info}")
    lines.push("{block.placement.rest}step();")
    if not block.is_left_open { lines.push("{block.placement.rest}```") }
    lines.append(["", "1. Prose."])
  }

  blocks = read(1, "1.md", lines.join("\n")) catch _ {
    expect chapter.any(block => block.is_left_open or block.kind is :backtick_in_name)
    return
  }

  // A lone bare fence looks just like the one that's missing, so it ends a fragment at the margin.
  if chapter[0] == Careless { kind: :fragment, placement: :margin, is_left_open: true }
      and chapter[1]
        is Careless { kind: :bare, placement: :margin | :spaced | :continued, is_left_open: true } {
    expect blocks[0].pieces == [:code("step();"), :code(""), :code("1. Prose.")]
  } else {
    expect blocks.all(block => block.pieces == [:code("step();")])
  }
}

test "a fragment that's left open at the margin doesn't take in the prose after it" {
  expect mistakes_among([
    "```python file <<a.py>>",
    "print(1)",
    "",
    "Run it:",
    "",
    "```sh",
    "python a.py",
    "```",
  ]) == [holds_fence(1, 6)]
  expect mistakes_among([
    "# One",
    "",
    "~~~python file <<a.py>>",
    "print(1)",
    "",
    "1. ~~~~sh",
    "   python a.py",
    "   ~~~~",
  ]) == [holds_fence(3, 6)]
}

test "a fragment isn't cut short by a code block of its own" {
  expect mistakes_among([
    "# One",
    "",
    "```md file <<README.md>>",
    "# Hi",
    "```sh",
    "make",
    "```",
    "More",
    "```",
    "",
    "Prose",
    "",
    "```sh",
    "ls",
    "```",
  ]) == [holds_fence(3, 5)]
}

test "a fragment can still hold a line that opens no block like its own" {
  line = each(
    "```sh",
    "~~~~sh",
    "    ````sh",
    "\t````sh",
    "10. ````sh",
    "> ````sh",
    "````inline```` code",
    "````sh `ls`",
  )
  expect pieces_in(["````md file <<a.md>>", line, "````"]) == [:code(line)]
}

test "an ordinary block can still show an opening fence" {
  expect blocks_in(["```text", "```sh", "```"]).is_empty()
}

// The last block pairs up with any closing fence that's left over, so that nothing stays open.
test "a fragment that holds a code block is read whole, or refused if that block would end it" {
  (own, inner) = (each(Marks.all).text, each(Marks.all).text)
  outer = each(shallow_placements())

  // A tab's width would depend on the outer block's margin.
  placement = each(Placement.all.filter(place => place is not :tabbed | :nested))
  code: List<Text> = ["{placement.first}{inner}sh", "{placement.rest}{inner}", "More"]
  var lines: List<Text> = ["{outer.first}{own}md file <<a>>"]
  for line in code { lines.push(outer.rest + line) }
  lines.append(["{outer.rest}{own}", "{own}sh", own])

  if inner.starts_with(own) and placement.is_shallow() {
    expect mistakes_among([lines.join("\n")]) == [holds_fence(1, 2)]
  } else {
    expect pieces_in([lines.join("\n")]) == code.map(line => Piece.code(line))
  }
}

test "a bare fence that can close a fragment does so, whatever it was meant for" {
  expect pieces_in(["```file <<a>>", "x", "Run it:", "```", "ls", "```", "```sh", "```"])
    == [:code("x"), :code("Run it:")]
}

test "what's taken for shown code after an unclosed block stays so" {
  shown = each("```c file <<a>>", "~~~~c file <<a>>", "    ````c file <<a>>", "````c file a")
  expect blocks_in(["````sh", "ls", shown, "x", "````"]).is_empty()
}
