// Prints a chapter's or a block's updates as Markdown. Each row of a listing has a mark and a
// space, and then a line of code exactly as it is in the file, or a note if the mark is @.
part listings_proofs

import ./changes { Change }
import ./following
import ./programs { Program }
import ./reading { Direction, Held, Listing, deleted_by, page_of, typed_by }
import ./updates { Update }

type Mark = u8 where it is ' ' | '+' | '-'

pub fn text(chapter: Size, updates: Map<Text, Update>) -> Text {
  // If the updates lead from one program to another, so does the printed text.
  claim every before: Program {
    every after: Program {
      if every path: Text { following.turns_into(before, updates, after, path) } {
        reading.leads_to(before, result, after)
      }
    }
  } by {
    directions_lead_there(before, updates, after)
  }

  joined(lines_of(chapter, updates))
}

fn joined(lines: [Text]) -> Text {
  // The manuscript was read line by line, so no code or path can hold a line feed.
  require every line in lines { not line.has('\n') }
  claim if not lines.is_empty() { result.parts('\n') == lines + [""] }

  lines.join("\n") + "\n"
}

fn lines_of(chapter: Size, updates: Map<Text, Update>) -> List<Text> {
  claim not result.is_empty() and says(result, directions_of(updates.entry_list()))

  var lines: List<Text> = ["# Changes in chapter {chapter}"]
  if updates.is_empty() { add_paragraph(edit lines, "The program doesn't change.") }

  add_updates(edit lines, updates, :in_heading)
  lines
}

// Returns the lines of a step in a chapter's text, which are none if there are no updates.
pub fn step(updates: Map<Text, Update>) -> List<Text> {
  claim page_of(result).is_clear()

  // If the updates lead from one program to another, so do the printed lines.
  claim every before: Program {
    every after: Program {
      if every path: Text { following.turns_into(before, updates, after, path) } {
        every path: Text {
          reading.followed(reading.held(before, path), page_of(result).directions, path)
            == reading.held(after, path)
        }
      }
    }
  } by {
    directions_lead_there(before, updates, after)
  }

  // They leave any other file alone.
  claim every path: Text {
    every had: Held {
      updates.has(path) or reading.followed(had, page_of(result).directions, path) == had
    }
  } by {
    only_own_directions_count(had, updates.entry_list(), path)
  }

  var lines = List<Text>()
  add_updates(edit lines, updates, :in_sentence)
  lines
}

// Where the reader is told which file to work on.
type Naming = in_heading | in_sentence

fn add_updates(edit lines: List<Text>, updates: Map<Text, Update>, naming: Naming) {
  proved require says(lines, [])
  claim lines.size >= (old lines).size
  claim says(lines, directions_of(updates.entry_list()))

  for path, update in updates { add_update(edit lines, path, update, naming) }
}

fn add_update(edit lines: List<Text>, path: Str, update: Update, naming: Naming) {
  proved require page_of(lines).is_clear()
  claim lines.size >= (old lines).size
  claim says(lines, page_of(old lines).directions + directions_for(path, update))

  if naming is :in_heading {
    add_paragraph(edit lines, "## {code_span(path)}")
    prove page_of(lines) == reading.Page { ..page_of(old lines), path }
  }

  match update {
    :delete => add_sentence(edit lines, path, :delete, naming)
    :create([]) => add_sentence(edit lines, path, :create_empty, naming)
    :create(code) => {
      add_sentence(edit lines, path, :create, naming)
      var rows = List<Text>()
      add_rows(edit rows, '+', code)
      add_listing(edit lines, rows)
    }
    :change(changes) => for at, change in changes {
      invariant naming is :in_sentence or page_of(lines).path == path
      invariant says(lines, page_of(old lines).directions + edits_for(path, changes[..at]))

      add_instruction(edit lines, path, change, naming)
      add_listing(edit lines, rows_of(change))
    }
  }
}

// A sentence about a whole file, whose name goes between these.
table Sentence | verb: Str | ending: Str {
  delete       | "Delete"  | "."
  create       | "Create"  | ":"
  create_empty | "Create"  | ", and leave it empty."
}

fn add_sentence(edit lines: List<Text>, path: Str, sentence: Sentence, naming: Naming) {
  proved require page_of(lines).is_clear()
    and (naming is :in_sentence or page_of(lines).path == path)
  claim page_of(lines)
    == reading.Page { ..page_of(old lines), path, sentence: page_of(lines).sentence }.adding(
      if sentence is :delete { :delete } else { :create }
    )
  claim sentence is :delete or page_of(lines).sentence.starts_with("Create ")

  file = if naming is :in_heading { "this file" } else { code_span(path) }
  proof if naming is :in_sentence {
    span_is_found(sentence.verb.bytes + " ", file, sentence.ending)
  }

  add_paragraph(edit lines, "{sentence.verb} {file}{sentence.ending}")
}

fn add_instruction(edit lines: List<Text>, path: Str, change: Change, naming: Naming) {
  proved require page_of(lines).is_clear()
    and (naming is :in_sentence or page_of(lines).path == path)
  claim page_of(lines)
    == reading.Page { ..page_of(old lines), path, sentence: page_of(lines).sentence }
  claim reading.announces(page_of(lines).sentence, change.removed.size, change.added.size)

  rest = instruction(change)
  if naming is :in_heading {
    add_paragraph(edit lines, "At {rest}")
  } else {
    file = code_span(path)
    proof span_is_found("In ", file, ", at ".bytes + rest)
    add_paragraph(edit lines, "In {file}, at {rest}")
  }
}

fn add_paragraph(edit lines: List<Text>, take paragraph: Text) {
  proved require page_of(lines).is_clear()
  claim page_of(lines) == reading.after_prose(page_of(old lines), old paragraph)

  if not lines.is_empty() { lines.push("") }
  lines.push(paragraph)
}

fn instruction(change: Change) -> Text {
  claim result.starts_with("line ") and not result.has('`')
  claim result.ends_with(reading.ending_for(change.removed.size, change.added.size))

  removed = change.removed.size.with_noun("line", "lines")
  added = change.added.size.with_noun("line", "lines")
  action = if change.removed.is_empty() {
    "add {added}"
  } else if change.added.is_empty() {
    "delete {removed}"
  } else {
    "replace {removed} with {added}"
  }

  "line {change.start + change.above.size + 1}, {action}:"
}

fn rows_of(change: Change) -> List<Text> {
  claim reading.listing_of(result) == listing_for(change)
  claim deleted_by(result) == change.removed.size and typed_by(result) == change.added.size

  var rows = List<Text>()
  if change.at_top { rows.push("@ top of file") }
  add_rows(edit rows, ' ', change.above)
  add_deleted_rows(edit rows, change.removed)
  add_rows(edit rows, '+', change.added)
  add_rows(edit rows, ' ', change.below)
  if change.at_end { rows.push("@ end of file") }
  rows
}

fn add_deleted_rows(edit rows: List<Text>, lines: [Text]) {
  claim reading.listing_of(rows) == Listing {
    ..reading.listing_of(old rows),
    sought: reading.listing_of(old rows).sought + shortened(lines),
  }

  claim deleted_by(rows) == deleted_by(old rows) + lines.size
  claim typed_by(rows) == typed_by(old rows)

  hidden = changes.hidden_among(0, lines.size) else return add_rows(edit rows, '-', lines)
  add_rows(edit rows, '-', lines[..hidden.start])
  rows.push(counting_row(hidden.end - hidden.start))
  add_rows(edit rows, '-', lines[hidden.end..])
}

fn counting_row(count: Size) -> Text {
  claim result.starts_with("@ ") and result.ends_with("delete")
  claim reading.counted_by(result) == count by { decimal_without_commas(count) }

  "@ {count.with_commas()} more lines to delete"
}

fn add_rows(edit rows: List<Text>, mark: Mark, lines: [Text]) {
  claim reading.listing_of(rows) == with_lines(reading.listing_of(old rows), mark, lines)
  claim deleted_by(rows) == deleted_by(old rows) + if mark == '-' { lines.size } else { 0 }
  claim typed_by(rows) == typed_by(old rows) + if mark == '+' { lines.size } else { 0 }

  for line in lines { rows.push(row_of(mark, line)) }
}

// An empty line's row has no trailing space, which an editor might strip.
fn row_of(mark: Mark, line: Str) -> Text {
  claim result[min(result.size, 2)..] == line
  claim if result.size == 0 { mark == ' ' } else { result[0] == mark }

  if not line.is_empty() {
    "{Char(mark)} {line}"
  } else if mark == ' ' {
    ""
  } else {
    "{Char(mark)}"
  }
}

// The fence is longer than any in the code, which could otherwise end the listing early.
fn add_listing(edit lines: List<Text>, take rows: List<Text>) {
  proved require page_of(lines).is_clear()
  proved require reading.announces(page_of(lines).sentence, deleted_by(rows), typed_by(rows))
  claim page_of(lines) == page_of(old lines).adding(:edit_by(reading.listing_of(old rows)))

  var length = 3
  for at, row in rows {
    invariant length >= 3
      and every earlier in rows[..at] { not reading.has_backticks(earlier, length) }

    length = max(length, most_backticks_in_a_row(row) + 1)
  }

  fence = backticks(length)
  add_paragraph(edit lines, "{fence}diff")
  prove page_of(lines) == reading.Page { ..page_of(old lines), fence: length }
  proof rows_are_collected(lines, rows)
  lines.append(rows)
  prove reading.has_backticks(fence, length)
  lines.push(fence)
}

fn code_span(code: Str) -> Text {
  claim reading.code_in(result) == code and result.starts_with("`") and result.ends_with("`")

  if not code.has('`') { return "`{code}`" }

  quote = backticks(most_backticks_in_a_row(code) + 1)
  "{quote} {code} {quote}"
}

fn backticks(count: Size) -> Text {
  claim result.size == count and every byte in result.bytes { byte == '`' }

  "`".repeat(count)
}

fn most_backticks_in_a_row(text: Str) -> Size {
  claim not reading.has_backticks(text, result + 1)

  var most = 0, run = 0
  for at, byte in text.bytes {
    invariant 0 <= run <= most and run <= at and (run == at or text[at - run - 1] != '`')

    run = if byte == '`' { run + 1 } else { 0 }
    most = max(most, run)
  }

  most
}
