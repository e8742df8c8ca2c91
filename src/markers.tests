import ./fences { backtick_help }
import ./manuscript
import ./markup { blocks_in, mistakes_among, pieces_in }
import ./placements { Placement }

test "a slip in a marker is reported" {
  info = each(
    "c extnd <<a>>",
    "<<a>>",
    "define <<a>",
    "define <a>>",
    "define <<>>",
    "define <<a>> x",
    "define <<a>> <<b>>",
    "define <<a\tb>>",
  )
  expect mistakes_among(["", "```{info}", "```"]) == ["1.md:2: {marker_help}"]
}

test "an action without its double brackets is reported" {
  info = each(
    "text replace <greeting>",
    "extend greeting",
    "text replace «greeting»",
    "extend",
    `text title="Saying goodbye" extend greeting`,
    `text replace "greeting"`,
    `text title="a" delete alt="b"`,
    `text title="How to define a list`,
  )
  expect mistakes_among(["", "```{info}", "goodbye", "```"]) == ["1.md:2: {marker_help}"]
}

test "an action in a caption or in a longer word begins an ordinary block" {
  info = each(
    `text title="How to define a list"`,
    `text title="a" alt="to delete it" 3"`,
    "text file=notes.txt",
    "makefile",
    `text file"notes"`,
    `text "notes"file`,
    `text fi""le`,
    "text\u{c}file\u{a0}notes",
  )
  expect blocks_in(["```{info}", "x", "```"]).is_empty()
}

test "a caption can hold double brackets" {
  name = each("print", "<head> tags", `say "hi"`)
  expect blocks_in(["```cpp title=\"operator<<\" define <<{name}>>", "```"])[0].name == name
}

test "a slip in a comment, or one that's shown as code, isn't reported" {
  expect blocks_in(["<!--", "```text extend greeting", "cut", "```", "-->"]).is_empty()
  expect blocks_in(["````text", "```text extend greeting", "shown", "```", "````"]).is_empty()
  expect pieces_in([`~~~~text title="We replace it" file <<a>>`, "~~~text extend greeting", "~~~~"])
    == [:code("~~~text extend greeting")]
}

test "a marked fence that another backtick spoils is reported" {
  info = each("c define <<the `main` loop>>", "c title=\"`x`\" extend <<a>>", "c extend `a`")
  expect mistakes_among(["```{info}", "x", "```", "```sh", "ls", "```"])
    == ["1.md:1: {backtick_help}"]
  expect mistakes_among(["> ```{info}"]) == ["1.md:1: a fragment can't be inside a block quote"]
  if info.contains("<<") {
    expect mistakes_among(["```sh", "```{info}", "```"])[0]
      == "1.md:1: this code block isn't closed before the fragment on line 2"
  }
}

test "a name can hold backticks after tildes, and inline code isn't a fence" {
  expect blocks_in(["~~~c define <<`a`>>", "~~~"])[0].name == "`a`"
  expect blocks_in([each("```extend <<a>>``` adds to a `file`.", "```sh `ls`")]).is_empty()
}

// A generated fence's info is built from parts, so the test knows what it says without reading it.
table Lookalike | text: Str {
  language      | "text"
  longer        | "makefile"
  setting       | "file=notes.txt"
  capital       | "Extend"
  single        | "<a>"
  curly         | "«a»"
}

table Subject | text: Str {
  word        | "it"
  opening     | "<<"
  closing     | ">>"
  fragment    | "<<b>>"
}

type Word = action(Action) | lookalike(Lookalike) | caption(Action, Subject)
type Words = List<Word> where it.size <= 4

fn Word.text(self) -> Text {
  match self {
    :action(action) => action.name
    :lookalike(lookalike) => lookalike.text
    :caption(action, subject) => "title=\"to {action.name} {subject.text}\""
  }
}

data Info {
  words: Words,
  after_lone_quote: Action?,  // A quote that has no partner doesn't begin a caption.
  has_name: Bool,
  has_tabs: Bool,
}

fn Info.text(self) -> Text {
  var parts = @words.map(word => word.text())
  if @after_lone_quote is some(action) { parts.push("3\" {action.name}") }
  if @has_name { parts.push("<<a>>") }
  parts.join(if @has_tabs { "\t" } else { " " })
}

fn Info.has_brackets(self) -> Bool {
  @has_name or @words.any(word => word is :caption(_, subject) and subject is not :word)
}

fn Info.is_marked(self) -> Bool {
  @has_brackets() or @after_lone_quote is not none or @words.any(word => word is :action(_))
}

fn Info.is_valid(self) -> Bool {
  @has_name and (@after_lone_quote is not none or @words.last() is some(:action(_)))
}

// What's around a block, which makes it no part of the book.
table Wrapper | opener: Str | closer: Str {
  comment     | "<!--"      | "-->"
  shown       | "````text"  | "````"
}

data Drawn {
  info: Info,
  placement: Placement,
  wrapper: Wrapper?,
  follows_prose: Bool,
  has_tildes: Bool,
}

fn Drawn.lines(self) -> List<Text> {
  marks = if @has_tildes { "~~~" } else { "```" }
  var lines: List<Text> = ["{marks}{@info.text()}", "code", marks]
  if @wrapper is some(wrapper) {
    lines.insert(0, wrapper.opener)
    if @follows_prose { lines.insert(0, "Prose.") }
    lines.push(wrapper.closer)
  }

  for index, edit line in lines {
    line.insert(0, if index == 0 { @placement.first } else { @placement.rest })
  }

  lines
}

test "every marked fence is a fragment or a mistake, and no other is" (chapter: List<Drawn>) {
  var lines = List<Text>(), fragments = List<Size>(), mistakes = List<Size>()
  for drawn in chapter {
    lines.append(drawn.lines())
    if not drawn.info.is_marked() { continue }

    is_quoted = drawn.placement.is_quoted()
    if drawn.wrapper is none {
      line = lines.size - 2
      if drawn.info.is_valid() and not is_quoted {
        fragments.push(line)
      } else {
        mistakes.push(line)
      }
    } else if is_quoted and drawn.info.has_brackets() {
      mistakes.push(lines.size - 3)  // In a quote, no wrapper excuses double brackets.
    }
  }

  blocks = manuscript.read(1, "1.md", lines.join("\n")) catch e {
    expect e.findings.map(finding => finding.line) == mistakes
    return
  }

  expect mistakes == []
  expect blocks.map(block => block.line) == fragments
  expect blocks.all(block => block.name == "a")
}
