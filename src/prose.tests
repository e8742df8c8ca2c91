import ./manuscript
import ./markup { blocks_in, mistakes_among }
import ./samples { findings_in }

// Each line is decided by just one kind of stray marker, or by none.
test stray_in {
  "Add ```c extend <<a>>"                        => :late_fence
  "Add ~~~c extend <<a>>"                        => :late_fence
  "Add ```c extend <<operator \"<<\">>"          => :late_fence
  "``` ``` ```c extend <<a>>"                    => :late_fence
  "``` ```c extend <<a>>"                        => :spoiled_fence
  "```c extend <<a>>```"                         => :spoiled_fence
  "Add ``this``, and extend <<a>>"               => :after_marks
  "Add ```c <<b>> extend <<a>>"                  => :after_marks
  "Add ``this``, and extend <<operator \"<<\">>" => none
  "Add `this`, and extend <<a>>"                 => none
}

fn lost_block(line: Str) -> List<Text> {
  mistakes_among([line, "two();", "```", "", "```sh", "make", "```"])
}

test "a marker on a line that isn't quite a fence is reported" {
  front = each("a. ```", ":   ```", "\u{a0}```", "Add `x`: ```", "``", "```title=\"a ``` mark\" ")
  expect mistakes_among(["{front}c extend <<a>>", "x", "```", "```sh", "ls", "```"])
    == ["1.md:1: this marker's line isn't a fence, so begin it with ``` or ~~~"]
}

test "a stray marker is reported even if its marks have a partner, or are between quotes" {
  line =
    each("For a 5\" screen: ```c title=\"a.c\" extend <<a.c>>", "Add ``two'': ```c extend <<a.c>>")
  expect lost_block(line) == ["1.md:1: {stray_help}"]
}

test "a marker is reported if its fence's backticks come again on its line" {
  line =
    each("```py extend <<skip ``` fences>>", "``` ```c extend <<a.c>>", "```c extend <<a.c>>```")
  expect lost_block(line) == ["1.md:1: {backtick_help}"]
}

test "a slip that's only between quotes in a name doesn't excuse unpartnered marks" {
  line = each("Add ```c extend <<operator \"<<\">>", "Add ~~~c extend <<operator `>>`>>")
  expect lost_block(line) == ["1.md:1: {stray_help}"]
}

test "a stray marker is reported after the end of a quoted comment" {
  expect lost_block("> <!-- note\n> --> ```c extend <<a.c>>") == ["1.md:2: {stray_help}"]
}

test "unpartnered marks and a marker are reported even on a quoted comment's first line" {
  expect mistakes_among([
    "```c file <<a.c>>\none();\n```\n",
    "> <!-- ```c extend <<a.c>>\n> two();\n> -->",
  ]) == ["1.md:5: {stray_help}"]
}

test "marks in a comment don't make a marker stray, whether it's quoted or not" {
  line = each(
    "<!-- ``x`` --> extend <<a>>",
    "> <!-- ``x`` --> extend <<a>>",
    "> <!-- ``x`` extend <<a>>",
  )
  expect blocks_in([line]).is_empty()
}

test "prose can mention a marker" {
  line = each(
    "Now we extend <<a>>",
    "With `x` and ~y~ we extend <<a>>",
    "Type `~~~` and then extend <<a>>.",
    "Write ``extend <<a>>``",
    "With ``x`` we reextend <<a>>",
    "Now we extend <<a ``b``>>",
    "Type ```` ```c extend <<a>> ````",
    "Type ``` to begin a file",
  )
  expect blocks_in([line]).is_empty()
}

// What may come in front of a fence's marks.
table Front        | text: Str {
  space            | " "
  no_break_space   | "\u{a0}"
  byte_order_mark  | "\u{feff}"
  bullet           | "- "
  tight_number     | "1."
  letter           | "a. "
  footnote         | "[^1]: "
  quote            | "> "
  words            | "Add this: "
  inline_code      | "`x` "
  long_inline_code | "``x`` "
  struck_out       | "~~x~~ "
  tag              | "<figure>"
  note             | "<!-- note -->"
}

test "whatever is in front of a marker's marks, it's a fragment or it's reported" {
  front = each(Front.all).text + each(Front.all).text
  (marks, closer) = each(("```", "```"), ("``", "```"), ("~~~", "~~~"), ("~~", "~~~"))
  lines: List<Text> = [
    "{front}{marks}c extend <<a>>",
    "{" ".repeat(front.size)}x",
    closer,
    "{closer}sh",
    closer,
  ]
  blocks = manuscript.read(1, "1.md", lines.join("\n")) catch e {
    expect e.findings[0].line == 1
    return
  }

  expect blocks.map(block => block.line) == [1]
}

// What a line may have before its marker. Each ends with a space, so no two make a pair of marks.
table Scrap   | text: Str      | has_marks: Bool {
  word        | "c "           | false
  inches      | "5\" "         | false
  caption     | "title=\"a\" " | false
  shift       | "a << b "      | false
  fragment    | "<<b>> "       | false
  inline_code | "`x` "         | false
  tilde       | "~ "           | false
  two_ticks   | "`` "          | true
  ticks       | "``` "         | true
  two_tildes  | "~~ "          | true
  tildes      | "~~~ "         | true
}

table Ending | text: Str                | is_marker: Bool {
  plain      | "extend <<a>>"           | true
  tight      | "file<<a>>\t"            | true
  ticks      | "define << a ``` b >>"   | true
  quote      | "replace <<5\" screen>>" | true
  angled     | "delete <<<a> b>>"       | true
  sentence   | "extend <<a>>."          | false
  misspelled | "makefile <<a>>"         | false
  unnamed    | "extend <<>>"            | false
}

// What a line comes after. `is_hidden` says that it's then in a comment or a code block.
table Setting       | before: Str            | after: Str | is_hidden: Bool {
  margin            | ""                     | ""         | false
  listed            | "1. "                  | ""         | false
  quoted            | "> - "                 | ""         | false
  after_note        | "<!-- x --> "          | ""         | false
  after_comment     | "<!--\nx --> "         | ""         | false
  after_quoted_note | "> <!-- x --> "        | ""         | false
  after_quoted      | "- > <!--\n  > x --> " | ""         | false
  comment           | "<!--\n"               | "\n-->"    | true
  quoted_comment    | "> <!--\n> "           | ""         | true
  code              | "~~~~~\n"              | "\n~~~~~"  | true
  quoted_code       | "> ~~~~~\n> --> "      | ""         | true
}

fn reported_lines(line: Str, setting: Setting) -> List<Size> {
  findings_in([setting.before + line + setting.after]).map(finding => finding.line)
}

test "a line that ends with a marker is a mistake if it has two marks anywhere before that" (
  scraps: List<Scrap>,
  ending: Ending,
) {
  setting = each(Setting.all)
  line = "Add: {scraps.map(scrap => scrap.text).join("")}{ending.text}"
  is_mistake = ending.is_marker and scraps.any(scrap => scrap.has_marks) and not setting.is_hidden
  expect reported_lines(line, setting)
    == if is_mistake { [setting.before.count("\n") + 1] } else { [] }
}

test "a line that begins with three backticks is a mistake even if more follow its marker" (
  scraps: List<Scrap>,
) {
  ending = each(Ending.all.filter(ending => ending.is_marker))
  setting = each(Setting.all.filter(setting => not setting.is_hidden))
  closer = each("```", " ```` ", "``` `")
  line = "```{scraps.map(scrap => scrap.text).join("")}{ending.text}{closer}"
  expect reported_lines(line, setting) == [setting.before.count("\n") + 1]
}
