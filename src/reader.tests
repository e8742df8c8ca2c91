// A reader who has only the printed listings, types what they say, and fails the test if one is
// unclear. It shares no code with the program, or with the reader that the proofs are about, in
// reading.stet. Unlike that one, it also checks line numbers and how a deletion is shortened.
import unicode

pub type Files = Map<Text, List<Text>>

pub fn follow(edit files: Files, printed: Str) {
  var path = "", instruction: Text? = "", rows = List<Text>(), fence = ""
  for line in printed.lines() {
    if fence != "" {
      // This is Markdown's rule for the end of a block.
      if line.trim().starts_with(fence) and not line.starts_with("    ") {
        type_in(edit files[path], instruction, rows)
        rows.clear()
        fence = ""
      } else {
        rows.push(line)
      }
    } else if line.strip_suffix("diff") is some(ticks) {
      fence = ticks
    } else if line.strip_prefix("## ") is some(span) {
      path = span.trim_chars("`")
    } else if line == "Delete this file." {
      expect files.swap_remove(path) is not none
    } else if line.starts_with("Create this file") {
      expect not files.has(path)
      files[path] = []
      instruction = none
    } else if line.split('`').list() is [verb, name, ending] {
      path = name
      instruction = ending.replace(", at line", "At line")
      if verb == "Delete " { expect files.swap_remove(path) is not none }
      if verb == "Create " {
        expect files.put(path, []) is none
        instruction = none
      }
    } else if line != "" {
      instruction = line
    }
  }

  expect fence == ""
}

// There's no instruction for the lines of a new file.
fn type_in(edit file: List<Text>, instruction: Text?, rows: [Text]) {
  sought = sought_in(rows)

  // The reader chooses a place before they count any lines.
  first_rows = rows[..rows.find_where(row => counted_by(row) is not none) else rows.size]
  first_lines = code_in(first_rows, without: "+")
  at_top = first_rows.has("@ top of file")
  at_end = first_rows.has("@ end of file")
  places = List.filled_by(max(file.size - first_lines.size + 1, 0), at => at).filter(at => {
    (at == 0 or not at_top)
      and (at + first_lines.size == file.size or not at_end)
      and seems_to_start_with(file[at..], first_lines)
  })

  expect places.size == 1
  at = places[0]
  expect at + sought.size == file.size or not rows.has("@ end of file")
  for index, line in sought { expect line is none or line == some(file[at + index]) }
  expect not rows[0].is_blank() and not rows[rows.size - 1].is_blank()

  code_rows = rows.filter(row => not row.starts_with("@"))
  first_edit = code_rows.find_where(row => row.starts_with("+") or row.starts_with("-"))
    else panic("a listing changes something")
  if instruction is some(sentence) {
    expect sentence == "At line {at + first_edit + 1}, {action_in(rows)}:"
  } else {
    expect file.is_empty()
  }

  expect_shortened(rows)
  file = file[..at] + code_in(rows, without: "-") + file[at + sought.size..]
}

fn counted_by(row: Str) -> Size? {
  number = try (try row.strip_prefix("@ ")).strip_suffix(" more lines to delete")
  Size.of(try number.replace(",", "").to_int())
}

// A line that's only counted could be anything.
fn sought_in(rows: [Text]) -> List<Text?> {
  var sought = List<Text?>()
  for row in rows {
    if counted_by(row) is some(count) { sought.grow_by(count, none) }
    for line in code_in([row], without: "+") { sought.push(line) }
  }

  sought
}

fn deleted_by(rows: [Text]) -> Int {
  rows.count(row => row.starts_with("-")) + rows.filter_map(row => counted_by(row)).sum()
}

// Returns what a sentence has to say of these rows.
fn action_in(rows: [Text]) -> Text {
  (deleted, typed) = (deleted_by(rows), rows.count(row => row.starts_with("+")))
  if deleted == 0 { return "add {typed.with_noun("line")}" }
  if typed == 0 { return "delete {deleted.with_noun("line")}" }

  "replace {deleted.with_noun("line")} with {typed.with_noun("line")}"
}

fn expect_shortened(rows: [Text]) {
  deleted = deleted_by(rows)
  marks = rows.map(row => if counted_by(row) is none { "{row.first_bytes(1)}" } else { "#" })
  expect marks.join("").trim_chars(ascii_set("@ +"))
    == if deleted >= 7 { "--#--" } else { "-".repeat(deleted) }
}

fn seems_to_start_with(lines: [Text], shown: [Text]) -> Bool {
  for index, line in shown {
    if unicode.trim(lines[index]) != unicode.trim(line) { return false }
  }

  true
}

fn code_in(rows: [Text], without: Str) -> List<Text> {
  rows
    .filter(row => not row.starts_with("@") and not row.starts_with(without))
    .map(row => "{row[min(row.size, 2)..]}")
}
