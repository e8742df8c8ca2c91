// What it means to make a change, before it's printed. changes.stet and updates.stet are proved in
// these terms, which know each change's place and its hidden lines. That's half of the proof that a
// reader can follow the listings. The other half, in listings_proofs.stet, shows that changes which
// can be made as here are printed so that the reader in reading.stet can follow them. None of this
// is part of the built program.
import ./changes { Change }
import ./programs { Program }
import ./reading { trimmed }
import ./updates { Update }

// The lines that the reader looks for.
pub spec fn sought(change: Change) -> [Text] { change.above + change.removed + change.below }

// Those that they choose a place by, which end where the listing begins to count.
pub spec fn leading(change: Change) -> [Text] {
  hidden = changes.hidden_among(change.above.size, change.above.size + change.removed.size)
    else return sought(change)
  sought(change)[..hidden.start]
}

// On a page, a reader can't judge any white space at either end of a line.
pub spec fn look_alike(first: [Text], second: [Text]) -> Bool {
  first.size == second.size
    and every index in 0..first.size { trimmed(first[index]) == trimmed(second[index]) }
}

pub spec fn looks_right_at(file: [Text], change: Change, at: Int) -> Bool {
  lines = leading(change)
  0 <= at <= file.size - lines.size
    and (at == 0 or not change.at_top)
    and (at + lines.size == file.size or not change.at_end or lines.size < sought(change).size)
    and look_alike(file[at..at + lines.size], lines)
}

// The change has the file's lines exactly, and nowhere else looks like its leading ones.
pub spec fn has_one_place(file: [Text], change: Change) -> Bool {
  end = change.start + sought(change).size
  looks_right_at(file, change, change.start)
    and (if change.at_end { end == file.size } else { end <= file.size })
    and file[change.start..end] == sought(change)
    and every at in 0..=file.size { at == change.start or not looks_right_at(file, change, at) }
}

// Returns the file after a change, or none if the reader would be lost.
pub spec fn made(file: [Text], change: Change) -> [Text]? {
  if not has_one_place(file, change) { return none }

  start = change.start + change.above.size
  file[..start] + change.added + file[start + change.removed.size..]
}

// Returns the file after all of the changes, or none if the reader would be lost at any of them.
pub spec fn made_in_turn(file: [Text], changes: [Change]) -> [Text]? {
  last = changes.last() else return file
  made(try made_in_turn(file, changes[..changes.size - 1]), last)
}

// The updates turn what `before` has at this path into just what `after` has there.
pub spec fn turns_into(
  before: Program,
  updates: Map<Text, Update>,
  after: Program,
  path: Text,
) -> Bool {
  had = lines_at(before, path)
  wanted = lines_at(after, path)
  update = updates.get(path) else return had == wanted
  match update {
    :delete => had is not none and wanted is none
    :create(lines) => had is none and wanted == some(lines[..])
    :change(changes) =>
      had is some(lines) and wanted is not none and made_in_turn(lines, changes) == wanted
  }
}

spec fn lines_at(program: Program, path: Text) -> [Text]? { (try program.get(path)).lines[..] }
