// What it means for a reader to follow a listing. The claims are stated in these terms, and none of
// this is part of the built program.
import ./changes { Change, Hidden }
import ./programs { Program }
import ./updates { Update }

// The lines that the reader looks for.
pub spec fn sought(change: Change) -> [Text] { change.above + change.removed + change.below }

// Which of those the listing only counts.
pub spec fn hidden_in(change: Change) -> Hidden {
  changes.hidden_among(change.above.size, change.above.size + change.removed.size)
}

// On a page, a reader can't judge the spaces at either end of a line, or see a hidden line at all.
pub spec fn look_alike(first: [Text], second: [Text], hidden: Hidden) -> Bool {
  first.size == second.size and every index in 0..first.size {
    hidden.start <= index < hidden.end or first[index].trim() == second[index].trim()
  }
}

pub spec fn looks_right_at(file: [Text], change: Change, at: Int) -> Bool {
  lines = sought(change)
  0 <= at <= file.size - lines.size
    and (at == 0 or not change.at_top)
    and (at + lines.size == file.size or not change.at_end)
    and look_alike(file[at..at + lines.size], lines, hidden_in(change))
}

// The change has the file's lines exactly, and nowhere else looks like those that are shown.
pub spec fn has_one_place(file: [Text], change: Change) -> Bool {
  looks_right_at(file, change, change.start)
    and file[change.start..change.start + sought(change).size] == sought(change)
    and every at in 0..=file.size { at == change.start or not looks_right_at(file, change, at) }
}

// Returns the file after a change, or none if the reader would be lost.
pub spec fn made(file: [Text], change: Change) -> [Text]? {
  if not has_one_place(file, change) { return none }

  start = change.start + change.above.size
  file[..start] + change.added + file[start + change.removed.size..]
}

// Returns the file after all of the changes, or none if the reader would be lost at any of them.
pub spec fn followed(file: [Text], changes: [Change]) -> [Text]? {
  last = changes.last() else return file
  made(try followed(file, changes[..changes.size - 1]), last)
}

// A reader who has `before` and follows the updates ends with just what `after` has at this path.
pub spec fn leads_to(
  before: Program,
  updates: Map<Text, Update>,
  after: Program,
  path: Text,
) -> Bool {
  had = lines_at(before, path)
  wanted = lines_at(after, path)
  update = updates.get(path) else return had == wanted
  match update {
    :delete => had is not none and wanted is none
    :create(lines) => had is none and wanted == some(lines[..])
    :change(changes) =>
      had is some(lines) and wanted is not none and followed(lines, changes) == wanted
  }
}

spec fn lines_at(program: Program, path: Text) -> [Text]? { (try program.get(path)).lines[..] }
