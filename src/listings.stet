// Prints a chapter's updates as Markdown. Each row of a listing has a mark and a space, and then a
// line of code exactly as it is in the file.
import ./changes { Change }
import ./updates { Update }

pub fn text(chapter: Size, updates: Map<Text, Update>) -> Text {
  var paragraphs: List<Text> = ["# Changes in chapter {chapter}"]
  if updates.is_empty() { paragraphs.push("The program doesn't change.") }

  for path, update in updates {
    paragraphs.push("## {code_span(path)}")
    match update {
      :delete => paragraphs.push("Delete this file.")
      :create([]) => paragraphs.push("Create this file, and leave it empty.")
      :create(lines) => paragraphs.append(["Create this file:", fenced(marked("+", lines))])
      :change(changes) => for change in changes {
        paragraphs.append([instruction(change), fenced(rows_of(change))])
      }
    }
  }

  paragraphs.join("\n\n") + "\n"
}

fn instruction(change: Change) -> Text {
  removed = change.removed.size.with_noun("line", "lines")
  added = change.added.size.with_noun("line", "lines")
  action = if change.removed.is_empty() {
    "add {added}"
  } else if change.added.is_empty() {
    "delete {removed}"
  } else {
    "replace {removed} with {added}"
  }

  "At line {change.start + change.above.size + 1}, {action}:"
}

fn rows_of(change: Change) -> List<Text> {
  var rows = List<Text>()
  if change.at_top { rows.push("@ top of file") }
  rows.append(marked(" ", change.above))
  rows.append(marked("-", change.removed))
  rows.append(marked("+", change.added))
  rows.append(marked(" ", change.below))
  if change.at_end { rows.push("@ end of file") }
  rows
}

// An empty line's row has no trailing space, which an editor might strip.
fn marked(mark: Str, lines: [Text]) -> List<Text> {
  lines.map(line => if line.is_empty() { "{mark.trim()}" } else { "{mark} {line}" })
}

// The fence is longer than any in the code, which could otherwise end the listing early.
fn fenced(rows: [Text]) -> Text {
  body = rows.join("\n")
  fence = "`".repeat(max(3, most_backticks_in_a_row(body) + 1))
  "{fence}diff\n{body}\n{fence}"
}

fn code_span(code: Str) -> Text {
  quote = "`".repeat(most_backticks_in_a_row(code) + 1)
  if code.has('`') { "{quote} {code} {quote}" } else { "{quote}{code}{quote}" }
}

fn most_backticks_in_a_row(text: Str) -> Size {
  var most = 0, run = 0
  for byte in text.bytes {
    run = if byte == '`' { run + 1 } else { 0 }
    most = max(most, run)
  }

  most
}
