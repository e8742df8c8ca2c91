// A reader who has only the printed listings, and types what they say. It shares no code with the
// program, and fails the test if a listing is unclear.

pub type Files = Map<Text, List<Text>>

pub fn follow(edit files: Files, printed: Str) {
  var path = "", instruction = "", rows = List<Text>(), fence = ""
  for line in printed.lines() {
    if fence != "" {
      // This is Markdown's rule for the end of a block.
      if line.trim().starts_with(fence) and not line.starts_with("    ") {
        type_in(edit files[path], instruction, rows)
        rows.clear()
        fence = ""
      } else {
        rows.push(line)
      }
    } else if line.strip_suffix("diff") is some(ticks) {
      fence = ticks
    } else if line.strip_prefix("## ") is some(span) {
      path = span.trim_chars("`")
    } else if line == "Delete this file." {
      expect files.swap_remove(path) is not none
    } else if line.starts_with("Create this file") {
      expect not files.has(path)
      files[path] = []
      instruction = "At line 1,"
    } else if line.split('`').list() is [verb, name, ending] {
      path = name
      instruction = ending.replace(", at line", "At line")
      if verb == "Delete " { expect files.swap_remove(path) is not none }
      if verb == "Create " {
        expect files.put(path, []) is none
        instruction = "At line 1,"
      }
    } else if line != "" {
      instruction = line
    }
  }

  expect fence == ""
}

fn type_in(edit file: List<Text>, instruction: Str, rows: [Text]) {
  sought = code_in(rows, without: "+")
  at_top = rows.has("@ top of file")
  at_end = rows.has("@ end of file")
  places = List.filled_by(max(file.size - sought.size + 1, 0), at => at).filter(at => {
    (at == 0 or not at_top)
      and (at + sought.size == file.size or not at_end)
      and seems_to_start_with(file[at..], sought)
  })

  expect places.size == 1
  at = places[0]
  expect file[at..at + sought.size] == sought
  expect not rows[0].is_blank() and not rows[rows.size - 1].is_blank()

  code_rows = rows.filter(row => not row.starts_with("@"))
  first_edit = code_rows.find_where(row => row.starts_with("+") or row.starts_with("-"))
    else panic("a listing changes something")
  expect instruction.starts_with("At line {at + first_edit + 1},")
  file = file[..at] + code_in(rows, without: "-") + file[at + sought.size..]
}

fn seems_to_start_with(lines: [Text], sought: [Text]) -> Bool {
  for index, line in sought {
    if lines[index].trim() != line.trim() { return false }
  }

  true
}

fn code_in(rows: [Text], without: Str) -> List<Text> {
  rows
    .filter(row => not row.starts_with("@") and not row.starts_with(without))
    .map(row => "{row[min(row.size, 2)..]}")
}
