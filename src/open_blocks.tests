// A block that's left open mustn't hide a fragment, or take in the prose after it.
import ./blocks { Piece }
import ./manuscript
import ./markers { marker_help }
import ./markup { blocks_in, holds_fence, mistakes_among }
import ./placements { Shallow, shallow_placements }

test "a block that's left open doesn't hide a fragment in a list's item" {
  (opener, item) = each(("```sh", "1. "), ("1. ```sh", "2. "), ("- ```sh", "  - "))
  closer = " ".repeat(item.size) + "```"
  expect mistakes_among([opener, "", "{item}```c file <<a>>", "", closer])
    == ["1.md:1: this code block isn't closed before the fragment on line 3"]
}

test "a block that's left open in an item hides no marked fence after that item" {
  fence = each("~~~c file <<a>>", "2. ```c file <<a>>", "> ~~~c file <<a>>")
  expect mistakes_among(["1. ````sh", "   ls", fence, "````"])[0]
    == "1.md:1: this code block isn't closed before the fragment on line 3"
  expect mistakes_among(["1. ```sh", "   ls", "2. ```c extend a", "   ```"]) == [
    "1.md:1: this code block isn't closed before the fragment on line 3",
    "1.md:3: {marker_help}",
  ]
}

test "a fence that couldn't end an open block is only shown in it" {
  shown = each("```c file <<a>>", "~~~~c file <<a>>", "    ````c file <<a>>", "````c file a")
  expect blocks_in(["````sh", "ls", shown, "x", "````"]).is_empty()
}

test "a fragment that's left open at the margin doesn't take in the prose after it" {
  expect mistakes_among([
    "```python file <<a.py>>",
    "print(1)",
    "",
    "Run it:",
    "",
    "```sh",
    "python a.py",
    "```",
  ]) == [holds_fence(1, 6)]
  expect mistakes_among([
    "# One",
    "",
    "~~~python file <<a.py>>",
    "print(1)",
    "",
    "1. ~~~~sh",
    "   python a.py",
    "   ~~~~",
  ]) == [holds_fence(3, 6)]
}

test "a fragment that's left open in an item doesn't take in the prose after it" {
  opener = each("1. ```c file <<a>>", "   ```c file <<a>>")
  expect mistakes_among([opener, "   x", "", "2. Run it:", "", "   ```sh", "   ls", "   ```"])
    == [holds_fence(1, 6)]
  expect mistakes_among([opener, "   x", "", "2. Run it:", "", "   ```"])
    == ["1.md:1: line 4 is indented less than this fence, so indent it or close the block first"]
}

table Kind         | info: Str {
  fragment         | "c extend <<a>>"
  backtick_in_name | "c extend <<`a`>>"
  ordinary         | "sh"
  bare             | ""
}

data Careless { kind: Kind, placement: Shallow, is_left_open: Bool }

test "however many blocks are left open, no fragment is lost silently" (chapter: List<Careless>) {
  var lines = List<Text>(), written = List<(Size, Piece)>()
  for block in chapter {
    lines.push("{block.placement.first}```{block.kind.info}")
    code = "step{lines.size}();"
    if block.kind is :fragment | :backtick_in_name { written.push((lines.size, :code(code))) }
    lines.push("{block.placement.rest}{code}")
    if not block.is_left_open { lines.push("{block.placement.rest}```") }
  }

  blocks = manuscript.read(1, "1.md", lines.join("\n")) catch _ {
    expect chapter.any(block => block.is_left_open or block.kind is :backtick_in_name)
    return
  }

  expect blocks.map(block => (block.line, block.pieces[0])) == written
}

// This tries every pair of blocks, since a longer chapter is nearly always refused for something.
test "a fragment has only its own lines, closed or not" {
  chapter = List.filled_by(2, _ => {
    Careless {
      kind: each(Kind.all),
      placement: each(shallow_placements()),
      is_left_open: each(false, true),
    }
  })

  var lines = List<Text>()
  for block in chapter {
    lines.push("{block.placement.first}```{block.kind.info}")
    lines.push("{block.placement.rest}step();")
    if not block.is_left_open { lines.push("{block.placement.rest}```") }
    lines.append(["", "1. Prose."])
  }

  blocks = manuscript.read(1, "1.md", lines.join("\n")) catch _ {
    expect chapter.any(block => block.is_left_open or block.kind is :backtick_in_name)
    return
  }

  // A lone bare fence looks just like the one that's missing, so it ends a fragment at the margin.
  if chapter[0] == Careless { kind: :fragment, placement: :margin, is_left_open: true }
      and chapter[1]
        is Careless { kind: :bare, placement: :margin | :spaced | :continued, is_left_open: true } {
    expect blocks[0].pieces == [:code("step();"), :code(""), :code("1. Prose.")]
  } else {
    expect blocks.all(block => block.pieces == [:code("step();")])
  }
}
