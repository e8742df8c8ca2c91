// What it means for a chapter to be read in full. The claims of `read` are stated in these terms,
// and none of this is part of the built program.
part of manuscript

// What a line is inside of. A code block has the index of its opening fence.
spec type Inside = prose | comment | code(opener: Int)

// Goes through the lines before `at` one by one, as Markdown does.
spec fn inside(lines: [Str], at: Int) -> Inside {
  decreases at

  if not (0 < at <= lines.size) { return :prose }

  line = lines[at - 1]
  match inside(lines, at - 1) {
    :prose if fences.opening(line) is not none => :code(at - 1)
    :prose if not comments.opens(line) => :prose
    :prose | :comment => if comments.ends(line) { :prose } else { :comment }
    :code(opener) => if closes(lines, opener, at - 1) { :prose } else { :code(opener) }
  }
}

spec fn closes(lines: [Str], opener: Int, at: Int) -> Bool {
  0 <= opener < at < lines.size
    and fences.opening(lines[opener]) is some(fence)
    and fence.is_closed_by(lines[at])
}

// The line is a fence with a marker or a slip in one, and isn't shown as code or commented out.
spec fn is_marked_at(lines: [Str], at: Int) -> Bool {
  0 <= at < lines.size
    and inside(lines, at) is :prose
    and fences.intended(lines[at]) is some(fence)
    and is_marked(fence.info)
}

// The block has its fence's marker, and a piece for each line from there to the closing fence.
spec fn is_read_from(lines: [Str], block: Block) -> Bool {
  opener = block.line - 1
  is_marked_at(lines, opener)
    and is_code_block(lines, opener, block.line + block.pieces.size)
    and fences.opening(lines[opener]) is some(fence)
    and markers.in_info(fence.info) is some(marker)
    and block.action == marker.action
    and block.name == marker.name
    and every index, piece in block.pieces {
      piece == parse_piece(fence.code_in(lines[block.line + index]))
    }
}

// No line between these two fences opens a block whose closing fence would end theirs.
spec fn holds_no_like_fence(lines: [Str], opener: Int, closer: Int) -> Bool {
  0 <= opener < closer < lines.size
    and fences.opening(lines[opener]) is some(own)
    and every at in opener + 1..closer {
      if fences.opening(lines[at]) is some(inner) {
        inner.mark != own.mark or inner.length < own.length or inner.column >= own.column + 4
      }
    }
}

// A comment begins here that hides a marked fence, and has a second opener before its end.
spec fn is_runaway_comment_at(lines: [Str], first: Int) -> Bool {
  inside(lines, first) is :prose and any last in first..lines.size {
    is_comment(lines, first, last)
      and lines[first..last + 1].any(line => opens_marked_block(line))
      and lines[first..last + 1].sum(line => comments.opener_count(line)) > 1
  }
}

// There's one block for each marked fence before `end`, in order, and no other.
spec fn has_all_before(lines: [Str], end: Int, blocks: [Block]) -> Bool {
  blocks.map(block => block.line - 1) == marked_before(lines, end)
}

spec fn marked_before(lines: [Str], end: Int) -> [Int] {
  range_list(0, end).filter(at => is_marked_at(lines, at))
}

// If `first` is outside any block, so is `end`, and no line between them is a marked fence or
// begins a runaway comment.
spec fn is_section(lines: [Str], first: Int, end: Int) -> Bool {
  first < end <= lines.size
    and if inside(lines, first) is :prose {
      inside(lines, end) is :prose and every at in first + 1..end {
        not is_marked_at(lines, at) and not is_runaway_comment_at(lines, at)
      }
    }
}

spec fn is_code_block(lines: [Str], opener: Int, closer: Int) -> Bool {
  closes(lines, opener, closer) and every at in opener + 1..closer { not closes(lines, opener, at) }
}

spec fn is_comment(lines: [Str], first: Int, last: Int) -> Bool {
  0 <= first <= last < lines.size
    and fences.opening(lines[first]) is none
    and comments.opens(lines[first])
    and comments.ends(lines[last])
    and every at in first..last { not comments.ends(lines[at]) }
}

proof fn section_adds_its_fence(lines: [Str], first: Int, end: Int) {
  require 0 <= first < end, every at in first + 1..end { not is_marked_at(lines, at) }
  claim marked_before(lines, end)
    == marked_before(lines, first) + if is_marked_at(lines, first) { [first] } else { [] }
}

proof fn code_is_section(lines: [Str], opener: Int, closer: Int) {
  require is_code_block(lines, opener, closer)
  claim is_section(lines, opener, closer + 1)

  if inside(lines, opener) is :prose {
    prove every at in opener + 1..=closer { inside(lines, at) == :code(opener) }
  }
}

proof fn comment_is_section(lines: [Str], first: Int, last: Int) {
  require is_comment(lines, first, last)
  claim is_section(lines, first, last + 1)

  if inside(lines, first) is :prose {
    prove every at in first + 1..=last { inside(lines, at) is :comment }
  }
}

proof fn quote_is_section(lines: [Str], first: Int, end: Int) {
  require 0 <= first < end <= lines.size
  require fences.opening(lines[first]) is none and not comments.opens(lines[first])
  require every at in first + 1..end { quotes.is_quoted(lines[at]) }
  claim is_section(lines, first, end)

  prove every at in first + 1..end {
    fences.intended(lines[at]) is none and not comments.opens(lines[at])
  } by {
    quoted_line_opens_nothing(lines[at])
  }
}

proof fn quoted_line_opens_nothing(line: Str) {
  require quotes.is_quoted(line)
  claim fences.intended(line) is none
  claim not comments.opens(line)
}
