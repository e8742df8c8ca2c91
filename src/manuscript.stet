// Reads the marked code blocks of a chapter. Prose and unmarked blocks are passed over.
part manuscript_rules

import ./blocks { Block }
import ./comments
import ./fences { Fence, backtick_help }
import ./findings { Finding, Mistakes }
import ./includes { parse_piece }
import ./markers { Marker, has_brackets, is_marked, marker_help, opens_marked_block }
import ./prose
import ./quotes

pub fn read(chapter: Size, source: Str, text: Str) -> List<Block> {
  claim if fails Mistakes(mistakes) { not mistakes.findings.is_empty() }
  claim if succeeds {
    every block in result { block.chapter == chapter and block.source == source }
  }

  claim if succeeds { last read_lines returned blocks and result == blocks }

  unix_text = with_line_feeds(text)
  read_lines(chapter, source, unix_text.lines())
}

// In Markdown, a carriage return ends a line even if no line feed follows it.
pub fn with_line_feeds(text: Str) -> Text { text.replace("\r\n", "\n").replace("\r", "\n") }

fn read_lines(chapter: Size, source: Str, lines: [Str]) -> List<Block> {
  claim if succeeds {
    every block in result { block.chapter == chapter and block.source == source }
  }

  // Unless a mistake is reported, no marked fence is passed over, and no line of its block.
  claim if succeeds { has_all_before(lines, lines.size, result) }
  claim if succeeds {
    every block in result { is_read_from(lines, block) }
  }

  claim if succeeds { inside(lines, lines.size) is :prose }

  // Nor does a block end at the closing fence of one that was opened inside it.
  claim if succeeds {
    every block in result {
      holds_no_like_fence(lines, block.line - 1, block.line + block.pieces.size)
    }
  }

  // And no marked fence is lost in a comment that a later one closes.
  claim if succeeds {
    every first in 0..lines.size { not is_runaway_comment_at(lines, first) }
  }

  var blocks = List<Block>(), findings = List<Finding>(), at = 0
  while at < lines.size {
    invariant if findings.is_empty() { inside(lines, at) is :prose }
    invariant if findings.is_empty() { has_all_before(lines, at, blocks) }
    invariant if findings.is_empty() {
      every block in blocks { is_read_from(lines, block) }
    }

    invariant every block in blocks {
      holds_no_like_fence(lines, block.line - 1, block.line + block.pieces.size)
    }

    invariant if findings.is_empty() {
      every opener in 0..at { not is_runaway_comment_at(lines, opener) }
    }

    line = at + 1
    spec first = at
    match section_at(lines, at) {
      :skipped(next) => {
        if prose.mistake_after_comment(lines[next - 1]) is some(message) {
          findings.push(Finding { source, line: next, message })
        }

        at = next
      }
      :prose(next) => {
        for index in at..next {
          if prose.mistake_in(lines[at..next], index - at) is some(message) {
            findings.push(Finding { source, line: index + 1, message })
          }
        }

        at = next
      }
      :fenced(fence, closer) => {
        if fence.is_spoiled() {
          findings.push(Finding { source, line, message: backtick_help })
        } else if is_marked(fence.info) {
          if markers.in_info(fence.info) is some(Marker { action, name, .. }) {
            pieces = lines[at + 1..closer].map(code => parse_piece(fence.code_in(code)))
            blocks.push(Block { chapter, source, line, action, name, pieces })
            if lines[at + 1..closer].find_where(code => fence.is_outdented(code)) is some(index) {
              findings.push(Finding { source, line, message: outdent_help(line + 1 + index) })
            }
          } else {
            findings.push(Finding { source, line, message: marker_help })
          }
        }

        proof if not fence.is_spoiled() { code_is_section(lines, at, closer) }
        at = closer + 1
      }
      :broken(message, next) => {
        findings.push(Finding { source, line, message })
        at = next
      }
    }

    proof if findings.is_empty() { section_adds_its_fence(lines, first, at) }
  }

  if not findings.is_empty() { fail Mistakes { findings } }
  blocks
}

fn outdent_help(line: Int) -> Text {
  "line {line} is indented less than this fence, so indent it or close the block first"
}

fn inner_fence_help(line: Int) -> Text {
  "this fragment holds an opening fence on line {line}, so close the block or lengthen its fence"
}

fn hidden_fence_help(line: Int) -> Text {
  "this comment hides the fragment on line {line} and has a second <!--, so close it with --> first"
}

// What begins at a line. `next` and `closer` are indexes of lines.
type Section =
  | skipped(next: Size)
  | prose(next: Size)  // This is one line, or a code block or comment in a block quote.
  | fenced(Fence, closer: Size)
  | broken(message: Text, next: Size)

fn section_at(lines: [Str], at: Size) -> Section {
  claim if result is :skipped(next) | :prose(next) {
    is_section(lines, at, next)
      and not is_marked_at(lines, at)
      and not is_runaway_comment_at(lines, at)
  }

  claim if result is :fenced(fence, closer) {
    at < closer < lines.size
      and fences.intended(lines[at]) == some(fence)
      and (fence.is_spoiled() or is_code_block(lines, at, closer))
      and if begins_fragment(fence) { holds_no_like_fence(lines, at, closer) }
  }

  claim if result is :broken(_, next) { next <= lines.size }

  if fences.intended(lines[at]) is some(fence)
      and (not fence.is_spoiled() or is_marked(fence.info)) {
    return fenced_section(fence, lines, at)
  }

  if comments.opens(lines[at]) { return comment_section(lines, at) }

  next = quotes.section_end(lines, at)
  proof quote_is_section(lines, at, next)
  :prose(next)
}

fn comment_section(lines: [Str], opener: Size) -> Section {
  proved require opener < lines.size
  proved require fences.opening(lines[opener]) is none and comments.opens(lines[opener])
  claim match result {
    :skipped(next) => is_section(lines, opener, next) and not is_runaway_comment_at(lines, opener)
    :broken(_, next) => next <= lines.size
    :fenced(_, _) | :prose(_) => false
  }

  for at in opener..lines.size {
    if comments.is_outdented(lines[opener], lines[at]) and opens_marked_block(lines[at]) {
      return :broken("this comment isn't closed before the fragment on line {at + 1}", at)
    }

    if comments.ends(lines[at]) {
      comment = lines[opener..at + 1]
      if comment.sum(line => comments.opener_count(line)) > 1
          and comment.find_where(line => opens_marked_block(line)) is some(index) {
        return :broken(hidden_fence_help(opener + 1 + index), at + 1)
      }

      proof comment_is_section(lines, opener, at)
      return :skipped(at + 1)
    }
  }

  :broken("this comment is never closed", lines.size)
}

fn fenced_section(fence: Fence, lines: [Str], opener: Size) -> Section {
  claim match result {
    :fenced(same, closer) => same == fence
      and opener < closer < lines.size
      and fence.is_closed_by(lines[closer])
      and every at in opener + 1..closer { not fence.is_closed_by(lines[at]) }
    :broken(_, next) => next <= lines.size
    :skipped(_) | :prose(_) => false
  }

  claim if result is :fenced(_, closer) and begins_fragment(fence) {
    every at in opener + 1..closer { not fence.is_reopened_by(lines[at]) }
  }

  is_fragment = begins_fragment(fence)
  for at in opener + 1..lines.size {
    if fence.is_closed_by(lines[at]) { return :fenced(fence, at) }
    if is_fragment and fence.is_reopened_by(lines[at]) {
      return :broken(inner_fence_help(at + 1), at)
    }

    if interrupts(fence, lines[at]) {
      return :broken("this code block isn't closed before the fragment on line {at + 1}", at)
    }
  }

  :broken("this code block is never closed", lines.size)
}

// Says whether a line in an open block begins a fragment, which would be lost if it were taken for
// code. Either its closing fence would end the open block, or it's outside that block's item.
fn interrupts(open: Fence, line: Str) -> Bool {
  (open.after_like_marks(line) is some(rest) and has_brackets(rest))
    or (open.is_outdented(line) and opens_marked_block(line))
}

fn begins_fragment(fence: Fence) -> Bool {
  not fence.is_spoiled() and markers.in_info(fence.info) is not none
}
