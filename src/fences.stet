// Recognizes the lines that open and close a fenced code block in Markdown.

pub data Fence {
  column: Size,  // This is where the marks begin. Indentation up to here isn't part of the code.
  mark: u8,      // This is a backtick or a tilde.
  length: Size,
  info: Text,  // This is what follows the marks, such as a language's name.
}

pub const spaces = ascii_set(" \t")
const digits = ascii_set("0123456789")

// Returns the fence that this line opens, which may be indented or begin a list's item.
pub fn opening(line: Str) -> Fence? {
  fence = try intended(line)
  if fence.is_spoiled() { none } else { fence }
}

// To Markdown, a fence of backticks that has another one on its line is only prose.
pub fn Fence.is_spoiled(self) -> Bool { @mark == '`' and @info.has('`') }

pub const backtick_help =
  "a fence of backticks can't have another backtick on its line, so use tildes"

// Like `opening`, but the fence may be spoiled. Marks that come again on the line quote inline
// code.
pub fn intended(line: Str) -> Fence? {
  rest = after_list_markers(line)
  mark = try rest.get(0)
  if mark is not '`' | '~' { return none }

  length = run_length(rest, mark)
  info = rest[length..].trim()
  if length < 3 or (mark == '`' and info.contains(rest[..length])) { return none }

  Fence { column: text_column(line), mark, length, info }
}

// Returns what follows a line's indentation, and the markers of any items that it begins.
pub fn after_list_markers(line: Str) -> Str {
  var rest = line.trim_start_chars(spaces)
  while after_list_marker(rest) is some(item) { rest = item }
  rest
}

// Returns what follows a marker such as "- " or "12. ".
fn after_list_marker(text: Str) -> Str? {
  number = text.bytes.skip(0, digits)
  sign = try text.get(number)
  is_marker = if number == 0 { sign is '-' | '+' | '*' } else { sign is '.' | ')' }
  if not is_marker or not spaces.has(try text.get(number + 1)) { return none }

  text[number + 1..].trim_start_chars(spaces)
}

fn run_length(text: Str, mark: u8) -> Size {
  text.bytes.find_where(byte => byte != mark) else text.size
}

pub fn Fence.is_closed_by(self, line: Str) -> Bool {
  @after_marks(line, line.trim_start_chars(spaces)) is some("")
}

// Says whether this line would open a block in prose, whose closing fence would end this one's.
pub fn Fence.is_reopened_by(self, line: Str) -> Bool {
  inner = opening(line) else return false
  inner.mark == @mark and inner.length >= @length and inner.column <= @column + 3
}

// Returns the info of a fence whose own closing line would end this one's block.
pub fn Fence.after_like_marks(self, line: Str) -> Str? {
  from line

  @after_marks(line, after_list_markers(line))
}

// Returns what follows the marks that begin `rest`, the end of this line, if there are enough of
// them to end this fence's block. Marks that are indented four columns further are code.
fn Fence.after_marks(self, line: Str, rest: Str) -> Str? {
  from rest

  length = run_length(rest, @mark)
  if length < @length or width(line.bytes[..line.size - rest.size]) > @column + 3 { return none }

  rest[length..].trim()
}

// Such a line is outside the list's item that this fence is in.
pub fn Fence.is_outdented(self, line: Str) -> Bool {
  not line.is_blank() and indent_width(line) < @column
}

// Returns the column after a line's indentation and its items' markers.
pub fn text_column(line: Str) -> Size {
  width(line.bytes[..line.size - after_list_markers(line).size])
}

pub fn indent_width(line: Str) -> Size { width(indent_of(line)) }

fn indent_of(line: Str) -> Str { line[..line.bytes.skip(0, spaces)] }

fn width(prefix: [u8]) -> Size {
  var column: Size = 0
  for byte in prefix { column = column_after(column, byte) }
  column
}

// Markdown has a tab stop at every fourth column.
const tab_width = 4

fn column_after(column: Size, byte: u8) -> Size {
  column + if byte == '\t' { tab_width - column % tab_width } else { 1 }
}

// A tab that reaches past the fence's column is kept whole, since a makefile needs it.
pub fn Fence.code_in(self, line: Str) -> Str {
  from line

  indent = indent_of(line)
  var column: Size = 0
  for at, byte in indent.bytes {
    column = column_after(column, byte)
    if column > @column { return line[at..] }
  }

  line[indent.size..]
}

expect opening("```c x ") == Fence { column: 0, mark: '`', length: 3, info: "c x" }
expect opening(" 12. - ~~~~") == Fence { column: 7, mark: '~', length: 4, info: "" }
expect opening("``c") is none
expect opening("```inline``` code") is none
expect opening("-```") is none
expect opening("-\t```") is some(fence) and fence.column == 4 and not fence.is_outdented("\tx")
expect opening("1. ```") is some(fence) and fence.code_in("\tcc a.c") == "\tcc a.c"

expect opening("    ```") is some(fence)
  and fence.is_outdented("   x")
  and not fence.is_outdented("\tx")
