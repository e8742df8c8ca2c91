// What a code block holds, and which of its lines' indentation is the fence's.
import ./blocks { Piece }
import ./markup { blocks_in, holds_fence, mistakes_among, pieces_in }
import ./markup_model { Marks }
import ./placements { Placement, shallow_placements }

test "a fence's own indentation isn't part of the code" {
  expect pieces_in(["1. ```c file <<a>>", "   if (x)", "     y;", "", "   ```"])
    == [:code("if (x)"), :code("  y;"), :code("")]
}

test "a list's indentation isn't part of the code, even if it's made of tabs" {
  opener = each("1.\t", "-\t", "\t", "    ")
  margin = each("\t", "    ")
  expect pieces_in(["{opener}```py file <<a>>", "{margin}if x:", "{margin}\ty", "{margin}```"])
    == [:code("if x:"), :code("\ty")]
}

test "blank lines, closing fences and ordinary code needn't be indented like their fence" {
  expect pieces_in([" ```sh", "ls", " ```", "1. ```c file <<a>>", " ", "   x", "```"])
    == [:code(""), :code("x")]
}

// Ways to reach Markdown's next tab stop.
table Stop | text: Str {
  spaces   | "    "
  tab      | "\t"
  mixed    | "  \t"
}

table Item | text: Str {
  spaced   | "1.  "
  bulleted | "-\t"
  numbered | "10.\t"
}

// A line of a fragment that's up to two lists deep. `own` is the indentation of the code itself.
data Typed { margin: (Stop, Stop), own: Stop?, looks_like_fence: Bool }

fn Typed.code(self) -> Text {
  own = @own else return "x"
  own.text + if @looks_like_fence { "```" } else { "x" }
}

fn margin_of(stops: (Stop, Stop), depth: Size) -> Text {
  [stops.0.text, stops.1.text][..depth].join("")
}

test "a fragment's code comes back exactly, however its margin is typed" (
  outer: Stop,
  item: Item?,
  body: List<Typed>,
  closer: (Stop, Stop),
) {
  depth = each(0..=2)
  opener = [outer.text, item?.text else outer.text][2 - depth..].join("")
  var lines: List<Text> = ["{opener}```file <<a>>"]
  for typed in body { lines.push(margin_of(typed.margin, depth) + typed.code()) }
  lines.push(margin_of(closer, depth) + "```")
  expect pieces_in([lines.join("\n")]) == body.map(typed => Piece.code(typed.code()))
}

test "a block can hold shorter, deeper or different fences" {
  expect pieces_in(["````file <<a>>", "```define <<b>>", "~~~~", "    ````", "`````"])
    == [:code("```define <<b>>"), :code("~~~~"), :code("    ````")]
}

test "marks that are indented by a tab are code, as in a docstring" {
  expect pieces_in(["```py file <<a>>", "def f():", "\t```", "\tf()", "\t```", "\treturn 1", "```"])
    == [:code("def f():"), :code("\t```"), :code("\tf()"), :code("\t```"), :code("\treturn 1")]
}

test "a block can show a list or a quote of fragments" {
  shown: List<Text> = ["- ```c file <<a>>", "  ```", "> ```c file <<b>>", "> ```"]
  lines = shown.map(line => "   {line}")
  expect pieces_in(["1. ````md file <<a>>", lines.join("\n"), "   ````"])
    == shown.map(line => Piece.code(line))
}

test "an ordinary block can show an opening fence" {
  expect blocks_in(["```text", "```sh", "```"]).is_empty()
}

test "a fragment can hold a line that opens no block like its own" {
  line = each(
    "```sh",
    "~~~~sh",
    "    ````sh",
    "\t````sh",
    "10. ````sh",
    "> ````sh",
    "````inline```` code",
    "````sh `ls`",
  )
  expect pieces_in(["````md file <<a.md>>", line, "````"]) == [:code(line)]
}

test "a fragment isn't cut short by a code block of its own" {
  expect mistakes_among([
    "# One",
    "",
    "```md file <<README.md>>",
    "# Hi",
    "```sh",
    "make",
    "```",
    "More",
    "```",
    "",
    "Prose",
    "",
    "```sh",
    "ls",
    "```",
  ]) == [holds_fence(3, 5)]
}

// The last block pairs up with any closing fence that's left over, so that nothing stays open.
test "a fragment that holds a code block is read whole, or refused if that block would end it" {
  (own, inner) = (each(Marks.all).text, each(Marks.all).text)
  outer = each(shallow_placements())

  // A tab's width would depend on the outer block's margin.
  placement = each(Placement.all.filter(place => place is not :tabbed | :nested))
  code: List<Text> = ["{placement.first}{inner}sh", "{placement.rest}{inner}", "More"]
  var lines: List<Text> = ["{outer.first}{own}md file <<a>>"]
  for line in code { lines.push(outer.rest + line) }
  lines.append(["{outer.rest}{own}", "{own}sh", own])

  if inner.starts_with(own) and placement.is_shallow() {
    expect mistakes_among([lines.join("\n")]) == [holds_fence(1, 2)]
  } else {
    expect pieces_in([lines.join("\n")]) == code.map(line => Piece.code(line))
  }
}

test "a bare fence that can close a fragment does so, whatever it was meant for" {
  expect pieces_in(["```file <<a>>", "x", "Run it:", "```", "ls", "```", "```sh", "```"])
    == [:code("x"), :code("Run it:")]
}
