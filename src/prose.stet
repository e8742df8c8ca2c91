// Finds the markers that would be lost because their line opens no fragment.
import ./comments
import ./fences { backtick_help }
import ./markers { Marker, has_brackets, opens_marked_block, without_quoted }
import ./quotes

pub const quote_help = "a fragment can't be inside a block quote"
pub const stray_help = "this marker's line isn't a fence, so begin it with ``` or ~~~"

// Says what's wrong with one line of a section of prose.
pub fn mistake_in(section: [Str], index: Size) -> Text? {
  line = section[index]
  if is_quoted_fragment(line, is_shown: index > 0) { return quote_help }

  if comments.opens(quotes.unquote(section[0]).1) {
    if index == 0 and has_unpartnered_marks(line) { return stray_help }
    return stray_marker_after_comment(line)
  }

  if index == 0 { stray_marker(line) } else { none }
}

// A line that's only shown, in a quoted code block or comment, is judged by its brackets alone.
fn is_quoted_fragment(line: Str, is_shown: Bool) -> Bool {
  if is_shown {
    fences.opening(line.trim_start_chars(quote_marks)) is some(fence) and has_brackets(fence.info)
  } else {
    opens_marked_block(line)
  }
}

const quote_marks = ascii_set("> \t")

pub fn stray_marker_after_comment(line: Str) -> Text? { stray_marker(try comments.after_end(line)) }

// Says what's wrong with prose that ends like a fragment's fence.
fn stray_marker(prose: Str) -> Text? {
  if has_unpartnered_marks(prose) { return stray_help }

  text = fences.after_list_markers(quotes.unquote(prose).1)
  if text.starts_with("```") and text.trim_start_chars("`").has('`') {
    if has_marks_and_marker(text.trim_end_chars(ticks_and_spaces)) { return backtick_help }
  } else if has_marks_and_marker(text.trim_end()) {
    return stray_help
  }

  none
}

const ticks_and_spaces = ascii_set("` \t\u{c}")
const marks_and_spaces = ascii_set("`~ \t\u{c}")

// Says whether the text ends with a whole marker, and has two marks in a row anywhere before that.
fn has_marks_and_marker(text: Str) -> Bool {
  Marker { front, .. } = markers.at_end(text) else return false
  (front.contains("``") or front.contains("~~")) and marks_and_spaces.has(front[front.size - 1])
}

// Says whether prose ends with marks that have no partner and then a marker. That's so like a fence
// that it counts on a quoted comment's first line too, and with a slip between quotes in its name.
fn has_unpartnered_marks(prose: Str) -> Bool {
  text = without_quoted(prose, '"')
  ends_like_fence(text, "``") or ends_like_fence(without_quoted(text, '`'), "~~")
}

fn ends_like_fence(text: Str, marks: Str) -> Bool {
  runs = text.bytes.split_where(byte => byte != marks[0]).count(run => run.size >= marks.size)
  runs % 2 == 1
    and text.split_text(marks).last() is some(info)
    and markers.in_info(info.trim_start_chars(fence_marks).trim()) is not none
}

const fence_marks = ascii_set("`~")
