// Reads Markdown's block quotes, far enough to tell a fence that opens a block from one that's only
// shown as code or is in a comment.
import ./comments
import ./fences

// Returns how many quotes deep a line is, and the text inside them. A quote may begin a list's
// item.
pub fn unquote(line: Str) -> (Size, Str) {
  var depth: Size = 0, text = line.trim_start()
  while after_mark(fences.after_list_markers(text)) is some(rest) {
    depth += 1
    text = rest
  }

  (depth, text)
}

// Returns the index of the line after the quoted code block or comment that begins at `first`, or
// else of the next line. One that's never closed ends with its quote.
pub fn section_end(lines: [Str], first: Size) -> Size {
  claim first < result <= lines.size
  claim every at in first + 1..result { is_quoted(lines[at]) }

  (depth, text) = unquote(lines[first])
  fence = fences.opening(text)
  is_open_comment = comments.opens(text) and not comments.ends(text)
  if depth == 0 or (fence is none and not is_open_comment) { return first + 1 }

  for at in first + 1..lines.size {
    inside = after_marks(lines[at], depth) else return at
    is_last = match fence {
      some(open) => open.is_closed_by(inside)
      none => comments.ends(inside)
    }

    if is_last { return at + 1 }
  }

  lines.size
}

pub spec fn is_quoted(line: Str) -> Bool { line.trim_start_chars(fences.spaces).starts_with(">") }

fn after_marks(line: Str, count: Size) -> Str? {
  claim if count > 0 and result is not none { is_quoted(line) }

  var rest = line
  for _ in 0..count { rest = try after_mark(rest) }
  rest
}

// One space after a > belongs to the mark.
fn after_mark(text: Str) -> Str? {
  (try text.trim_start_chars(fences.spaces).strip_prefix(">")).trim_prefix(" ")
}

expect unquote("a > b") == (0, "a > b")
expect unquote(" > 1. >>  - a") == (3, " - a")
