// Recognizes the lines that open and end an HTML comment in Markdown.
import ./fences

// The comment may be indented or begin a list's item.
pub fn opens(line: Str) -> Bool {
  fences.after_list_markers(line).trim_start().starts_with("<!--")
}

pub fn ends(line: Str) -> Bool { after_end(line) is not none }

pub fn after_end(line: Str) -> Str? { line.cut_text("-->").1 }

// Counts a line's openers as far as its first -->, which may share their dashes, as in <!-->.
pub fn opener_count(line: Str) -> Size { line.trim_suffix(after_end(line) else "").count("<!--") }

// Says whether a line is past the item or the indented code that a comment's opener is in. Up to
// three spaces in front of the opener don't put it in either.
pub fn is_outdented(opener: Str, line: Str) -> Bool {
  column = fences.text_column(opener)
  is_nested = column > 3 or column > fences.indent_width(opener)
  is_nested and fences.indent_width(line) < column
}
