// Prints a chapter as its author wrote it, but with a step in the place of each marked block.
import ./blocks { Block }
import ./book { Book }
import ./changes { Context }
import ./fences
import ./manuscript
import ./markers
import ./steps

pub fn of(book: Book, chapter: Size, context: Context) -> Text {
  // The text is this chapter's manuscript, with each block's own step where that block stood.
  claim if succeeds {
    last steps.in_chapter returned to_type
      and steps.are_steps_of(book, chapter, to_type)
      and last weave(lines, inserts) returned _
      and lines == manuscript.with_line_feeds(book.texts[chapter - 1]).lines()
      and result == woven(lines, inserts).flat_map(line => line + "\n")
      and inserts.size == to_type.size
      and every at, step in to_type { stands_for(inserts[at], book.blocks[step.block], step.lines) }
  }

  written = manuscript.with_line_feeds(book.texts[chapter - 1])
  lines = written.lines()
  to_type = steps.in_chapter(book, chapter, context)
  inserts = to_type.map(step => insert_for(lines, book.blocks[step.block], step.lines))
  var text = ""
  for line in weave(lines, inserts) { text.add("{line}\n") }
  text
}

// What takes the place of the manuscript's lines from index `first` up to `end`.
data Insert { first: Size, end: Size, column: Size, lines: List<Text> } where first <= end

// The insert covers the block from fence to fence. If there's anything to type, it's just the step,
// with one margin for all of its lines after the first.
spec fn stands_for(insert: Insert, block: Block, step: [Text]) -> Bool {
  insert.first == block.line - 1
    and insert.end == insert.first + block.pieces.size + 2
    and (step.is_empty() or is_indented(insert.lines, insert.column, step))
}

spec fn is_indented(lines: [Text], column: Size, step: [Text]) -> Bool {
  lines.size == step.size and every at, line in step {
    if at == 0 {
      lines[at].ends_with(line)
    } else {
      lines[at] == repeated_byte(' ', if line.is_empty() { 0 } else { column }) + line
    }
  }
}

fn insert_for(written: [Str], block: Block, step: [Text]) -> Insert {
  claim stands_for(result, block, step)

  first = block.line - 1
  end = block.line_of(block.pieces.size)
  opener = written[first]
  fence = fences.after_list_markers(opener)
  front = opener[..opener.size - fence.size]
  column = fences.text_column(opener)
  lines = if not step.is_empty() {
    indented(front, column, step)
  } else if block.pieces.is_empty() {
    indented(front, column, [nothing_to_type])
  } else {
    indented(front, column, [nothing_to_type, "", markers.without_marker(fence)])
      + written[first + 1..end].map(line => "{line}")
  }

  Insert { first, end, column, lines }
}

const nothing_to_type = "There's nothing to type here."

fn indented(front: Str, column: Size, step: [Text]) -> List<Text> {
  claim is_indented(result, column, step)

  margin = " ".repeat(column)
  List.filled_by(step.size, at => {
    if at == 0 { front + step[at] } else if step[at].is_empty() { "" } else { margin + step[at] }
  })
}

fn weave(written: [Str], inserts: [Insert]) -> List<Str> {
  claim result == woven(written, inserts)

  var lines = copy written[..start_of(written, inserts, 0)]
  for at, insert in inserts {
    invariant lines == woven(written[..start_of(written, inserts, at)], inserts[..at])

    below = written[insert.end..start_of(written, inserts, at + 1)]
    if lines.last() is some(line) and not is_blank(line) { lines.push("") }
    lines.append(insert.lines.map(line => line[..]))
    if below.first() is some(line) and not is_blank(line) { lines.push("") }
    lines.extend(below)
  }

  lines
}

// After the last insert, this is the end of the manuscript.
fn start_of(written: [Str], inserts: [Insert], at: Size) -> Size {
  inserts.get(at)?.first else written.size
}

// To Markdown, a line that has a no-break space isn't blank.
fn is_blank(line: Str) -> Bool { line.bytes.all(byte => byte is ' ' | '\t') }

// Every line that no insert covers stays as it is, in order. Nothing else is added but a gap on
// each side of an insert.
spec fn woven(written: [[u8]], inserts: [Insert]) -> [[u8]] {
  last = inserts.last() else return written
  if not (last.first <= last.end <= written.size) { return [] }

  above = woven(written[..last.first], inserts[..inserts.size - 1])
  below = written[last.end..]
  above + gap_beside(above.last()) + last.lines + gap_beside(below.first()) + below
}

spec fn gap_beside(line: [u8]?) -> [[u8]] {
  if line is some(bytes) and bytes.any(byte => byte is not ' ' | '\t') { [""] } else { [] }
}
