// Chapters of any lines in any order, and a slow model of which ones begin a fragment or a mistake.
// A line is drawn as data, so the model reads no text and shares no code with the program.

// `blanks` counts the spaces that begin the line, and `column` is where the rest of it begins.
pub table Prefix | text: Str | blanks: Int | column: Int {
  margin         | ""        | 0           | 0
  spaced         | "   "     | 3           | 3
  deep           | "    "    | 4           | 4
  bulleted       | "- "      | 0           | 2
  nested         | "  1. "   | 2           | 5
  quoted         | "> "      | 0           | 0
}

pub table Marks | text: Str {
  ticks         | "```"
  long_ticks    | "````"
  tildes        | "~~~"
}

pub table Label | text: Str          | is_marked: Bool | has_brackets: Bool {
  bare          | ""                 | false           | false
  language      | "sh"               | false           | false
  marker        | "c extend <<a>>"   | true            | true
  backtick      | "c extend <<`a`>>" | true            | true
  misspelled    | "c extnd <<a>>"    | true            | true
  unbracketed   | "c extend a"       | true            | false
}

// `openers` counts each <!-- that begins before the line's first -->.
pub table Other | text: Str           | opens_comment: Bool | ends_comment: Bool | openers: Int {
  words         | "x"                 | false               | false              | 0
  mention       | "x <!--"            | false               | false              | 1
  comment       | "<!--"              | true                | false              | 1
  doubled       | "<!-- x <!--"       | true                | false              | 2
  comment_end   | "x -->"             | false               | true               | 0
  end_and_note  | "--> <!-- note -->" | false               | true               | 0
  note          | "<!-- note -->"     | false               | true               | 1
  late_note     | "x <!-- note -->"   | false               | true               | 1
  empty_note    | "<!-->"             | false               | true               | 1
}

pub type Stem = fence(Marks, Label) | other(Other)
pub data Line { prefix: Prefix, stem: Stem }

pub fn Line.text(self) -> Text {
  match @stem {
    :fence(marks, label) => "{@prefix.text}{marks.text}{label.text}"
    :other(other) => "{@prefix.text}{other.text}"
  }
}

fn Line.is_item(self) -> Bool { @prefix is :bulleted | :nested }
fn Line.is_marked(self) -> Bool { @stem is :fence(_, label) and label.is_marked }
fn Line.is_fragment(self) -> Bool { @stem is :fence(_, :marker) | :fence(:tildes, :backtick) }
fn Line.is_spoiled(self) -> Bool { @stem is :fence(:ticks | :long_ticks, :backtick) }
fn Line.has_brackets(self) -> Bool { @stem is :fence(_, label) and label.has_brackets }

fn Line.begins_section(self) -> Bool {
  match @stem {
    :fence(_, _) => @prefix is not :quoted or not @is_spoiled()
    :other(other) => other.opens_comment
  }
}

// Says whether this line has marks that could end the block that `opener` began.
fn Line.answers(self, opener: Line) -> Bool {
  (:fence(marks, _), :fence(first, _)) = (@stem, opener.stem) else return false
  marks.text.starts_with(first.text)
    and (@prefix is :quoted) == (opener.prefix is :quoted)
    and @prefix.column <= opener.prefix.column + 3
}

fn Line.ends(self, opener: Line) -> Bool {
  if opener.stem is :other(_) { return @stem is :other(other) and other.ends_comment }

  @answers(opener) and not @is_item() and @stem is :fence(_, :bare)
}

fn Line.interrupts(self, opener: Line) -> Bool {
  if opener.prefix is :quoted { return @prefix is not :quoted }
  if opener.prefix is :spaced and opener.stem is :other(_) { return false }
  if opener.is_fragment() and @answers(opener) and not @is_spoiled() { return not @ends(opener) }

  (@answers(opener) and @has_brackets()) or (@is_marked() and @prefix.blanks < opener.prefix.column)
}

fn is_runaway(comment: [Line]) -> Bool {
  comment.any(line => line.is_marked())
    and comment.sum(line => if line.stem is :other(other) { other.openers } else { 0 }) >= 2
}

// Lines are counted from 1. A fragment has the line of its fence, and its number of lines of code.
pub data Reading { fragments: List<(Size, Int)> = [], mistakes: List<Size> = [] }

pub fn reading_of(lines: [Line]) -> Reading {
  var reading = Reading {}, open: Size? = none
  for at, line in lines {
    if open is some(first) and line.interrupts(lines[first]) {
      if lines[first].prefix is not :quoted { reading.mistakes.push(first + 1) }
      open = none
    }

    if open is some(first) {
      if lines[first].prefix is :quoted {
        if line.has_brackets() and not line.is_spoiled() { reading.mistakes.push(at + 1) }
      } else if line.ends(lines[first]) and lines[first].is_marked() {
        if lines[first].is_fragment()
            and lines[first + 1..at].all(code => code.prefix.blanks >= lines[first].prefix.column) {
          reading.fragments.push((first + 1, at - first - 1))
        } else {
          reading.mistakes.push(first + 1)
        }
      } else if line.ends(lines[first]) and lines[first].stem is :other(_) {
        if is_runaway(lines[first..at + 1]) { reading.mistakes.push(first + 1) }
      }

      if line.ends(lines[first]) { open = none }
    } else {
      if line.prefix is :quoted and line.is_marked() { reading.mistakes.push(at + 1) }
      if line.begins_section() { open = at }
    }
  }

  if open is some(first) and lines[first].prefix is not :quoted { reading.mistakes.push(first + 1) }
  reading
}
