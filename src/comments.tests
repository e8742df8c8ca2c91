import ./markup { blocks_in, mistakes_among, pieces_in }

test "a block in a comment isn't part of the book" {
  expect pieces_in([
    "<!-- a note -->", "```file <<a>>", "kept", "```",
    "<!--", "```extend <<a>>", "dropped", "```", "-->",
  ]) == [:code("kept")]
}

test "a block in a comment that begins a list's item isn't part of the book" {
  expect blocks_in(["2. <!-- cut", "   ```extend <<a>>", "   dropped", "   ```", "   -->"])
    .is_empty()
}

test "an indented comment doesn't hide a fragment that's outside it" {
  expect mistakes_among(["    <!--", "", "```file <<a>>", "x", "```", "", "    -->"])
    == ["1.md:1: this comment isn't closed before the fragment on line 3"]
}

test "a comment with a stray space in front hides a fragment" {
  expect blocks_in([" <!--", "```file <<a>>", "x", "```", "-->"]).is_empty()
}

fn hides_fence(opener: Int, hidden: Int) -> Text {
  "1.md:{opener}: this comment hides the fragment on line {hidden} and has a second <!--, "
    + "so close it with --> first"
}

test "a comment that's left open doesn't hide a fragment up to the next comment's end" {
  (info, note) = each(
    ("python extend <<a.py>>", "<!-- another note -->"),
    ("python extend a.py", "That's all. <!-- is it? -->"),
  )
  expect mistakes_among([
    "```python file <<a.py>>\nprint(1)\n```\n",
    "<!-- check this\n",
    "```{info}\nprint(2)\n```\n",
    note,
  ]) == [hides_fence(5, 7)]
}

test "a comment can hide a fragment, or else have a second opener" {
  expect pieces_in([
    "```python file <<a.py>>\nprint(1)\n```\n",
    "<!--\n```python extend <<nowhere>>\nprint(2)\n```\n--> <!-- cut for now -->\n",
    "<!-- a note\n\n```sh\nls\n```\n\n<!-- another note -->",
  ]) == [:code("print(1)")]
}

// What an author may write. `kept` counts the fragments that are meant for the program.
table Passage | text: Str                                   | kept: Int | is_left_open: Bool {
  fragment    | "```c extend <<a>>\nx\n```"                 | 1         | false
  listed      | "1. ~~~c extend <<a>>\n   x\n   ~~~"        | 1         | false
  html        | "```html extend <<a>>\n<!-- x -->\n```"     | 1         | false
  captioned   | "```title=\"<!-- x -->\" extend <<a>>\n```" | 1         | false
  ordinary    | "```sh\nls\n```"                            | 0         | false
  cut         | "<!--\n```c extend <<cut>>\n```\n-->"       | 0         | false
  note        | "<!-- note -->"                             | 0         | false
  late_note   | "Prose. <!-- note -->"                      | 0         | false
  empty_note  | "<!--->"                                    | 0         | false
  open_note   | "<!-- note"                                 | 0         | true
  open_item   | "- <!-- note"                               | 0         | true
}

test "however many comments are left open, no fragment is lost silently" {
  chapter = List.filled_by(4, _ => each(Passage.all))
  blocks = blocks_in([chapter.map(passage => passage.text).join("\n")]) catch _ {
    expect chapter.any(passage => passage.is_left_open)
    return
  }

  expect blocks.size == chapter.sum(passage => passage.kept)
  expect blocks.all(block => block.name == "a")
}
