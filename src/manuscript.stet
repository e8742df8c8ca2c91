// Reads the marked code blocks of a chapter. Prose and unmarked blocks are passed over.
part manuscript_rules

import unicode
import ./blocks { Action, Block, Piece }
import ./comments
import ./fences { Fence }
import ./findings { Finding, Mistakes }
import ./quotes

pub fn read(chapter: Size, source: Str, text: Str) -> List<Block> {
  claim if fails Mistakes(mistakes) { not mistakes.findings.is_empty() }
  claim if succeeds {
    every block in result { block.chapter == chapter and block.source == source }
  }

  claim if succeeds { last read_lines returned blocks and result == blocks }

  unix_text = with_line_feeds(text)
  read_lines(chapter, source, unix_text.lines())
}

// In Markdown, a carriage return ends a line even if no line feed follows it.
pub fn with_line_feeds(text: Str) -> Text { text.replace("\r\n", "\n").replace("\r", "\n") }

fn read_lines(chapter: Size, source: Str, lines: [Str]) -> List<Block> {
  claim if succeeds {
    every block in result { block.chapter == chapter and block.source == source }
  }

  // Unless a mistake is reported, no marked fence is passed over, and no line of its block.
  claim if succeeds { has_all_before(lines, lines.size, result) }
  claim if succeeds {
    every block in result { is_read_from(lines, block) }
  }

  claim if succeeds { inside(lines, lines.size) is :prose }

  // Nor does a block end at the closing fence of one that was opened inside it.
  claim if succeeds {
    every block in result {
      holds_no_like_fence(lines, block.line - 1, block.line + block.pieces.size)
    }
  }

  // And no marked fence is lost in a comment that a later one closes.
  claim if succeeds {
    every first in 0..lines.size { not is_runaway_comment_at(lines, first) }
  }

  var blocks = List<Block>(), findings = List<Finding>(), at = 0
  while at < lines.size {
    invariant if findings.is_empty() { inside(lines, at) is :prose }
    invariant if findings.is_empty() { has_all_before(lines, at, blocks) }
    invariant if findings.is_empty() {
      every block in blocks { is_read_from(lines, block) }
    }

    invariant every block in blocks {
      holds_no_like_fence(lines, block.line - 1, block.line + block.pieces.size)
    }

    invariant if findings.is_empty() {
      every opener in 0..at { not is_runaway_comment_at(lines, opener) }
    }

    line = at + 1
    spec first = at
    match section_at(lines, at) {
      :skipped(next) => {
        if stray_marker_after_comment(lines[next - 1]) is some(message) {
          findings.push(Finding { source, line: next, message })
        }

        at = next
      }
      :prose(next) => {
        for index in at..next {
          if mistake_in_prose(lines[at..next], index - at) is some(message) {
            findings.push(Finding { source, line: index + 1, message })
          }
        }

        at = next
      }
      :fenced(fence, closer) => {
        if fence.is_spoiled() {
          findings.push(Finding { source, line, message: backtick_help })
        } else if is_marked(fence.info) {
          if parse_marker(fence.info) is some((action, name)) {
            pieces = lines[at + 1..closer].map(code => parse_piece(fence.code_in(code)))
            blocks.push(Block { chapter, source, line, action, name, pieces })
            if lines[at + 1..closer].find_where(code => fence.is_outdented(code)) is some(index) {
              findings.push(Finding { source, line, message: outdent_help(line + 1 + index) })
            }
          } else {
            findings.push(Finding { source, line, message: marker_help })
          }
        }

        proof if not fence.is_spoiled() { code_is_section(lines, at, closer) }
        at = closer + 1
      }
      :broken(message, next) => {
        findings.push(Finding { source, line, message })
        at = next
      }
    }

    proof if findings.is_empty() { section_adds_its_fence(lines, first, at) }
  }

  if not findings.is_empty() { fail Mistakes { findings } }
  blocks
}

const marker_help = "expected file, define, extend, replace or delete, and then one <<name>>"
const backtick_help = "a fence of backticks can't have another backtick on its line, so use tildes"
const quote_help = "a fragment can't be inside a block quote"
const stray_help = "this marker's line isn't a fence, so begin it with ``` or ~~~"

fn outdent_help(line: Int) -> Text {
  "line {line} is indented less than this fence, so indent it or close the block first"
}

fn inner_fence_help(line: Int) -> Text {
  "this fragment holds an opening fence on line {line}, so close the block or lengthen its fence"
}

fn hidden_fence_help(line: Int) -> Text {
  "this comment hides the fragment on line {line} and has a second <!--, so close it with --> first"
}

// What begins at a line. `next` and `closer` are indexes of lines.
type Section =
  | skipped(next: Size)
  | prose(next: Size)  // This is one line, or a code block or comment in a block quote.
  | fenced(Fence, closer: Size)
  | broken(message: Text, next: Size)

fn section_at(lines: [Str], at: Size) -> Section {
  claim if result is :skipped(next) | :prose(next) {
    is_section(lines, at, next)
      and not is_marked_at(lines, at)
      and not is_runaway_comment_at(lines, at)
  }

  claim if result is :fenced(fence, closer) {
    at < closer < lines.size
      and fences.intended(lines[at]) == some(fence)
      and (fence.is_spoiled() or is_code_block(lines, at, closer))
      and if begins_fragment(fence) { holds_no_like_fence(lines, at, closer) }
  }

  claim if result is :broken(_, next) { next <= lines.size }

  if fences.intended(lines[at]) is some(fence)
      and (not fence.is_spoiled() or is_marked(fence.info)) {
    return fenced_section(fence, lines, at)
  }

  if comments.opens(lines[at]) { return comment_section(lines, at) }

  next = quotes.section_end(lines, at)
  proof quote_is_section(lines, at, next)
  :prose(next)
}

fn comment_section(lines: [Str], opener: Size) -> Section {
  proved require opener < lines.size
  proved require fences.opening(lines[opener]) is none and comments.opens(lines[opener])
  claim match result {
    :skipped(next) => is_section(lines, opener, next) and not is_runaway_comment_at(lines, opener)
    :broken(_, next) => next <= lines.size
    :fenced(_, _) | :prose(_) => false
  }

  for at in opener..lines.size {
    if comments.is_outdented(lines[opener], lines[at]) and opens_marked_block(lines[at]) {
      return :broken("this comment isn't closed before the fragment on line {at + 1}", at)
    }

    if comments.ends(lines[at]) {
      comment = lines[opener..at + 1]
      if comment.sum(line => comments.opener_count(line)) > 1
          and comment.find_where(line => opens_marked_block(line)) is some(index) {
        return :broken(hidden_fence_help(opener + 1 + index), at + 1)
      }

      proof comment_is_section(lines, opener, at)
      return :skipped(at + 1)
    }
  }

  :broken("this comment is never closed", lines.size)
}

// Says what's wrong with one line of a section of prose.
fn mistake_in_prose(section: [Str], index: Size) -> Text? {
  line = section[index]
  if is_quoted_fragment(line, is_shown: index > 0) { return quote_help }

  if comments.opens(quotes.unquote(section[0]).1) {
    if index == 0 and has_unpartnered_marks(line) { return stray_help }
    return stray_marker_after_comment(line)
  }

  if index == 0 { stray_marker(line) } else { none }
}

// A line that's only shown, in a quoted code block or comment, is judged by its brackets alone.
fn is_quoted_fragment(line: Str, is_shown: Bool) -> Bool {
  if is_shown {
    fences.opening(line.trim_start_chars(quote_marks)) is some(fence) and has_brackets(fence.info)
  } else {
    opens_marked_block(line)
  }
}

const quote_marks = ascii_set("> \t")

fn stray_marker_after_comment(line: Str) -> Text? { stray_marker(try comments.after_end(line)) }

// Says what's wrong with prose that ends like a fragment's fence.
fn stray_marker(prose: Str) -> Text? {
  if has_unpartnered_marks(prose) { return stray_help }

  text = fences.after_list_markers(quotes.unquote(prose).1)
  if text.starts_with("```") and text.trim_start_chars("`").has('`') {
    if has_marks_and_marker(text.trim_end_chars(ticks_and_spaces)) { return backtick_help }
  } else if has_marks_and_marker(text.trim_end()) {
    return stray_help
  }

  none
}

const ticks_and_spaces = ascii_set("` \t\u{c}")
const marks_and_spaces = ascii_set("`~ \t\u{c}")

// Says whether the text ends with a whole marker, and has two marks in a row anywhere before that.
fn has_marks_and_marker(text: Str) -> Bool {
  (before_last, some(_)) = text.cut_last_text("<<") else return false
  front = before_last.trim_suffix("<")  // A name may begin with a < of its own.
  parse_name(text[front.size..]) is not none
    and front.trim_end().split_in(marks_and_spaces).last() is some(word)
    and Action.from_name(word) is not none
    and (front.contains("``") or front.contains("~~"))
}

// Says whether prose ends with marks that have no partner and then a marker. That's so like a fence
// that it counts on a quoted comment's first line too, and with a slip between quotes in its name.
fn has_unpartnered_marks(prose: Str) -> Bool {
  text = without_quoted(prose, '"')
  ends_like_fence(text, "``") or ends_like_fence(without_quoted(text, '`'), "~~")
}

fn ends_like_fence(text: Str, marks: Str) -> Bool {
  runs = text.bytes.split_where(byte => byte != marks[0]).count(run => run.size >= marks.size)
  runs % 2 == 1
    and text.split_text(marks).last() is some(info)
    and parse_marker(info.trim_start_chars(fence_marks).trim()) is not none
}

const fence_marks = ascii_set("`~")

fn fenced_section(fence: Fence, lines: [Str], opener: Size) -> Section {
  claim match result {
    :fenced(same, closer) => same == fence
      and opener < closer < lines.size
      and fence.is_closed_by(lines[closer])
      and every at in opener + 1..closer { not fence.is_closed_by(lines[at]) }
    :broken(_, next) => next <= lines.size
    :skipped(_) | :prose(_) => false
  }

  claim if result is :fenced(_, closer) and begins_fragment(fence) {
    every at in opener + 1..closer { not fence.is_reopened_by(lines[at]) }
  }

  is_fragment = begins_fragment(fence)
  for at in opener + 1..lines.size {
    if fence.is_closed_by(lines[at]) { return :fenced(fence, at) }
    if is_fragment and fence.is_reopened_by(lines[at]) {
      return :broken(inner_fence_help(at + 1), at)
    }

    if interrupts(fence, lines[at]) {
      return :broken("this code block isn't closed before the fragment on line {at + 1}", at)
    }
  }

  :broken("this code block is never closed", lines.size)
}

// Says whether a line in an open block begins a fragment, which would be lost if it were taken for
// code. Either its closing fence would end the open block, or it's outside that block's item.
fn interrupts(open: Fence, line: Str) -> Bool {
  (open.after_like_marks(line) is some(rest) and has_brackets(rest))
    or (open.is_outdented(line) and opens_marked_block(line))
}

fn begins_fragment(fence: Fence) -> Bool {
  not fence.is_spoiled() and parse_marker(fence.info) is not none
}

// The line may be in a block quote.
fn opens_marked_block(line: Str) -> Bool {
  fences.intended(quotes.unquote(line).1) is some(fence) and is_marked(fence.info)
}

// Says whether an opening fence is meant to begin a fragment. Part of a marker counts too, so that
// a typing slip is reported and doesn't hide the block.
fn is_marked(info: Str) -> Bool { has_brackets(info) or names_action(info) }

fn has_brackets(text: Str) -> Bool { text.contains("<<") or text.contains(">>") }

fn names_action(info: Str) -> Bool {
  without_quoted(info, '"').split_in(fences.spaces).any(word => Action.from_name(word) is not none)
}

// These go around a caption and around inline code.
type Quote = u8 where it is '"' | '`'

// Empties each pair of quotes. The quotes stay, so that the words beside them don't change.
fn without_quoted(text: Str, quote: Quote) -> Text {
  var kept = "", rest = text
  while rest.cut(quote) is (before, some(inside)) and inside.cut(quote) is (_, some(after)) {
    kept.add("{before}{Char(quote)}{Char(quote)}")
    rest = after
  }

  kept + rest
}

// Reads a fence's info, such as "c extend <<main loop>>". Words before the action are left for
// the typesetter, and only a caption among them may have a << of its own.
fn parse_marker(info: Str) -> (Action, Text)? {
  var rest = info
  while rest.cut_text("<<") is (before, some(after)) {
    if before.words().last() is some(word)
        and Action.from_name(word) is some(action)
        and parse_name(rest[before.size..]) is some(name) {
      return (action, name)
    }

    is_in_caption = before.count("\"") % 2 == 1
    if not is_in_caption { break }
    rest = try after.cut('"').1
  }

  none
}

fn parse_name(text: Str) -> Text? {
  name = (try (try text.strip_prefix("<<")).strip_suffix(">>")).trim()
  if name.is_empty() or has_brackets(name) or name.has_controls() { return none }

  name
}

fn parse_piece(line: Str) -> Piece {
  rest = line.trim_start_chars(fences.spaces)
  indent = line[..line.size - rest.size]
  if parse_name(rest.trim_start_chars("@").trim_end()) is not some(name) { return :code(line) }

  // An @ in front says that the line is code which only looks like an include.
  if rest.starts_with("@") { :code("{indent}{rest[1..]}") } else { :include(indent, name) }
}

// Returns the names that a line of code would include but for one missing bracket, or for white
// space that isn't ASCII at its ends, or both.
pub fn nearly_included(code: Str) -> List<Text> {
  (_, rest) = unicode.split_prefix_where(code, char => char is ' ' | '\t' or is_odd_space(char))

  // Code that reads as an include had an @ in front.
  if not rest.starts_with("<") or parse_piece(code) is :include(_, _) { return [] }

  (text, _) =
    unicode.split_suffix_where(rest, char => char is ' ' | '\t' | '\u{c}' or is_odd_space(char))
  ["{text}", "<{text}", "{text}>"].filter_map(mended => parse_name(mended))
}

fn is_odd_space(char: Char) -> Bool { char.is_space() and char.utf8_size() > 1 }
