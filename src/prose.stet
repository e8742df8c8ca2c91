// Finds the markers that would be lost because their line opens no fragment.
import ./comments
import ./fences { backtick_help }
import ./markers { Marker, without_quoted }
import ./quotes

const quote_help = "a fragment can't be inside a block quote"
const stray_help = "this marker's line isn't a fence, so begin it with ``` or ~~~"

// Says what's wrong with one line of a section, which is a single line of prose, or else a code
// block or a comment in a block quote.
pub fn mistake_in(section: [Str], index: Size) -> Text? {
  line = section[index]
  match place_of(section, index) {
    :prose if markers.opens_marked_block(line) => quote_help
    :prose => stray_in(line).map(stray => stray.help)
    :comment_start if stray_in(line) is some(:late_fence) => stray_help
    :comment | :code if shows_bracketed_fence(line) => quote_help
    :comment_start | :comment => mistake_after_comment(line)
    :code => none
  }
}

// Whatever follows the end of a comment on its line is prose again.
pub fn mistake_after_comment(line: Str) -> Text? {
  (try stray_in(try comments.after_end(line))).help
}

// Where a line of a section is. A quoted code block's own opening fence counts as prose.
type Place = prose | comment_start | comment | code

fn place_of(section: [Str], index: Size) -> Place {
  if comments.opens(quotes.unquote(section[0]).1) {
    if index == 0 { :comment_start } else { :comment }
  } else {
    if index == 0 { :prose } else { :code }
  }
}

// A fence that's only shown, in a quoted code block or comment, is judged by its brackets alone.
fn shows_bracketed_fence(line: Str) -> Bool {
  fences.opening(line.trim_start_chars(quote_marks)) is some(fence)
    and markers.has_brackets(fence.info)
}

// The ways in which prose can end like a fragment's fence. A line is the first of them that fits.
table Stray     | help: Str {
  late_fence    | stray_help     // Add ```c extend <<a>>
  spoiled_fence | backtick_help  // ```c extend <<a>>```
  after_marks   | stray_help     // Add ``this``, and extend <<a>>
}

fn stray_in(prose: Str) -> Stray? {
  if not prose.contains(">>") { return none }  // This settles most prose quickly.
  if has_late_fence(prose) { return :late_fence }

  text = fences.after_list_markers(quotes.unquote(prose).1)
  is_spoiled = text.starts_with("```") and text.trim_start_chars("`").has('`')
  trimmed = if is_spoiled { text.trim_end_chars(ticks_and_spaces) } else { text.trim_end() }
  Marker { front, .. } = try markers.at_end(trimmed)
  has_marks = front.contains("``") or front.contains("~~")
  if not has_marks or not marks_and_spaces.has(front[front.size - 1]) { return none }

  if is_spoiled { :spoiled_fence } else { :after_marks }
}

// Says whether prose ends with marks that have no partner, and then a fragment's info. That's
// almost surely meant for a fence, so unlike the other strays it counts on a quoted comment's first
// line, and with a slip between quotes in its name, as in <<operator "<<">>.
fn has_late_fence(prose: Str) -> Bool {
  text = without_quoted(prose, '"')
  ends_with_fence(text, "``") or ends_with_fence(without_quoted(text, '`'), "~~")
}

fn ends_with_fence(text: Str, marks: Str) -> Bool {
  runs = text.bytes.split_where(byte => byte != marks[0]).count(run => run.size >= marks.size)
  runs % 2 == 1
    and text.split_text(marks).last() is some(info)
    and markers.in_info(info.trim_start_chars(fence_marks).trim()) is not none
}

const fence_marks = ascii_set("`~")
const quote_marks = ascii_set("> \t")
const ticks_and_spaces = ascii_set("` \t\u{c}")
const marks_and_spaces = ascii_set("`~ \t\u{c}")
