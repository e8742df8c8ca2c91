// What a reader does who has only the printed text. The promises about listings are stated in these
// terms, which share nothing with the code that prints them. following.stet is a stage on the way
// there, about changes that aren't printed yet. reader.tests is a separate reader who can be run,
// and so also checks what isn't proved. None of this is part of the built program.
import unicode
import ./programs { Program }

// Following the text turns each of the files in `before` into the one in `after`, and makes and
// deletes just the right ones. No listing on the way fits any place but one.
pub spec fn leads_to(before: Program, text: [u8], after: Program) -> Bool {
  page = page_of(text.parts('\n'))
  page.is_clear() and every path: Text {
    followed(held(before, path), page.directions, path) == held(after, path)
  }
}

// What the reader has at one path.
pub spec type Held = nothing | file([[u8]]) | lost

pub spec fn held(program: Program, path: Text) -> Held {
  if program.get(path) is some(file) { :file(file.lines) } else { :nothing }
}

// One thing that the text says to do to one file. A block's step may have several, or none.
pub spec data Direction { path: [u8], operation: Operation }
pub spec type Operation = delete | create | edit_by(Listing)

// A sought line is none if the listing only counts it, so that it could be anything.
pub spec data Listing { at_top: Bool, at_end: Bool, sought: [[u8]?], replacement: [[u8]] }

pub spec fn followed(start: Held, directions: [Direction], path: [u8]) -> Held {
  direction = directions.last() else return start
  had = followed(start, directions[..directions.size - 1], path)
  if direction.path == path { done(had, direction.operation) } else { had }
}

pub spec fn done(had: Held, operation: Operation) -> Held {
  match operation {
    :delete => if had is :file(_) { :nothing } else { :lost }
    :create => if had is :nothing { :file([]) } else { :lost }
    :edit_by(listing) => if had is :file(lines) { edited(lines, listing) } else { :lost }
  }
}

// The reader is lost unless just one place looks right, and it has exactly the printed lines.
pub spec fn edited(file: [[u8]], listing: Listing) -> Held {
  at = range_list(0, file.size + 1).find_where(place => fits(file, listing, place))
    else return :lost
  end = at + listing.sought.size
  is_only_place = every other in at + 1..=file.size { not fits(file, listing, other) }
  is_exact = (if listing.at_end { end == file.size } else { end <= file.size })
    and every index, line in listing.sought { line is none or line == some(file[at + index]) }
  if not is_only_place or not is_exact { return :lost }

  :file(file[..at] + listing.replacement + file[end..])
}

// On a page, a reader can't judge any white space at either end of a line. They choose a place
// before they count any lines, so the rows below a count don't help them.
pub spec fn fits(file: [[u8]], listing: Listing, at: Int) -> Bool {
  size = listing.sought.find_where(line => line is none) else listing.sought.size
  0 <= at <= file.size - size
    and (at == 0 or not listing.at_top)
    and (at + size == file.size or not listing.at_end or size < listing.sought.size)
    and every index, line in listing.sought[..size] {
      if line is some(shown) { trimmed(file[at + index]) == trimmed(shown) }
    }
}

// Every line of a program is text, so it loses all that Unicode counts as white space at its ends.
pub spec fn trimmed(line: [u8]) -> [u8] {
  if line.size <= Size.max_items() and line.utf8() is some(text) {
    unicode.trim(text).bytes
  } else {
    line
  }
}

// What the reader has understood of some lines.
pub spec data Page {
  directions: [Direction],
  path: [u8],        // This is from the latest heading or sentence that names one.
  sentence: [u8],    // This is the latest one, which introduces the next listing.
  fence: Int,        // This is the number of backticks that opened a listing, or 0 outside one.
  rows: [[u8]],      // These are the listing's rows so far.
  is_garbled: Bool,  // A row's backticks might end a listing early, or a sentence miscounts one.
}

pub spec fn Page.is_clear(self) -> Bool { @fence == 0 and @rows.is_empty() and not @is_garbled }

pub spec fn Page.adding(self, operation: Operation) -> Page {
  Page { ..self, directions: @directions + [Direction { path: @path, operation }] }
}

pub spec fn page_of(lines: [[u8]]) -> Page {
  line = lines.last() else return Page {
    directions: [],
    path: "",
    sentence: "",
    fence: 0,
    rows: [],
    is_garbled: false,
  }

  page = page_of(lines[..lines.size - 1])
  if page.fence == 0 { after_prose(page, line) } else { after_row(page, line) }
}

pub spec fn after_prose(page: Page, line: [u8]) -> Page {
  if line.is_empty() { return page }
  if line.starts_with("## ") { return Page { ..page, path: code_in(line[3..]) } }
  if line.starts_with("```") { return Page { ..page, fence: leading_backticks(line) } }

  after_sentence(Page { ..page, sentence: line }, line)
}

pub spec fn after_sentence(page: Page, line: [u8]) -> Page {
  named = Page { ..page, path: code_in(span_in(line)) }
  if line.starts_with("In `") { return named }
  if line.starts_with("Delete `") { return named.adding(:delete) }
  if line.starts_with("Create `") { return named.adding(:create) }
  if line == "Delete this file." { return page.adding(:delete) }
  if line.starts_with("Create this file") { page.adding(:create) } else { page }
}

pub spec fn after_row(page: Page, row: [u8]) -> Page {
  if not has_backticks(row, page.fence) { return Page { ..page, rows: page.rows + [row] } }
  if row.size != page.fence
      or not announces(page.sentence, deleted_by(page.rows), typed_by(page.rows)) {
    return Page { ..page, is_garbled: true }
  }

  Page { ..page.adding(:edit_by(listing_of(page.rows))), fence: 0, rows: [] }
}

// Says whether the sentence gives these numbers of lines. One that creates a file gives none.
pub spec fn announces(sentence: [u8], deleted: Int, typed: Int) -> Bool {
  (deleted == 0 and sentence.starts_with("Create "))
    or sentence.ends_with(ending_for(deleted, typed))
}

pub spec fn ending_for(deleted: Int, typed: Int) -> [u8] {
  if deleted == 0 { return ", add " + amount(typed) + ":" }
  if typed == 0 { return ", delete " + amount(deleted) + ":" }

  ", replace " + amount(deleted) + " with " + amount(typed) + ":"
}

pub spec fn amount(count: Int) -> [u8] {
  decimal_with_commas(count) + if count == 1 { " line".bytes } else { " lines".bytes }
}

// Adds up the deleted lines that the rows show and those that they count.
pub spec fn deleted_by(rows: [[u8]]) -> Int {
  rows.count(row => row.starts_with("-")) + rows.sum(row => counted_by(row))
}

pub spec fn typed_by(rows: [[u8]]) -> Int { rows.count(row => row.starts_with("+")) }

pub spec fn listing_of(rows: [[u8]]) -> Listing {
  Listing {
    at_top: rows.has("@ top of file"),
    at_end: rows.has("@ end of file"),
    sought: rows.flat_map(row => seen(code_of(row, '+')) + unseen(counted_by(row))),
    replacement: rows.flat_map(row => code_of(row, '-')),
  }
}

// Returns the row's line of code without its margin, unless it's a note or has this mark.
pub spec fn code_of(row: [u8], mark: u8) -> [[u8]] {
  if row.size > 0 and (row[0] == '@' or row[0] == mark) { [] } else { [row[min(row.size, 2)..]] }
}

// Returns the number of lines that a row says to delete without showing them.
pub spec fn counted_by(row: [u8]) -> Int {
  ending = " more lines to delete".bytes
  if not (row.starts_with("@ ") and row[2..].ends_with(ending)) { return 0 }

  value_of_digits(row[2..row.size - ending.size].filter(byte => byte != ','), 10)
}

pub spec fn seen(lines: [[u8]]) -> [[u8]?] { lines.map(line => some(line)) }
pub spec fn unseen(count: Int) -> [[u8]?] { range_list(0, count).map(_ => none) }

// Returns the part of a sentence from its first backtick to its last.
pub spec fn span_in(line: [u8]) -> [u8] {
  decreases line.size

  if line.is_empty() { return line }
  if line[0] != '`' { return span_in(line[1..]) }
  if line[line.size - 1] != '`' { span_in(line[..line.size - 1]) } else { line }
}

// Returns what's between the backticks of a span. Code that has one of its own is also padded.
pub spec fn code_in(span: [u8]) -> [u8] {
  if span.size < 2 { return "" }

  margin = if span[1..span.size - 1].has('`') { leading_backticks(span) + 1 } else { 1 }
  if 2 * margin <= span.size { span[margin..span.size - margin] } else { "" }
}

pub spec fn leading_backticks(line: [u8]) -> Int {
  line.find_where(byte => byte != '`') else line.size
}

// Says whether the line has this many backticks in a row.
pub spec fn has_backticks(line: [u8], count: Int) -> Bool {
  any start in 0..=line.size - count {
    every at in start..start + count { line[at] == '`' }
  }
}
