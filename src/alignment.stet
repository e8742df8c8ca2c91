// Chooses which of a file's lines the reader keeps. This decides how pleasant the changes are to
// read, and can't make them wrong.
import diff
import ./changes { Kept }
import ./programs { File }

// Lines that come from the same place in the manuscript are paired first, so that a new fragment is
// printed as its author wrote it, even if it ends like the code before it. The text between those
// is compared next, so that a replaced fragment needn't all be typed again.
pub fn kept_lines(before: File, after: File) -> List<Kept> {
  var kept = List<Kept>(), start = Kept { before: 0, after: 0 }
  for anchor in common(sourced_lines(before), sourced_lines(after)) {
    kept.append(kept_by_text(before.lines[..anchor.before], after.lines[..anchor.after], start))
    kept.push(anchor)
    start = next(anchor)
  }

  kept + kept_by_text(before.lines, after.lines, start)
}

fn sourced_lines(file: File) -> List<(programs.Origin, Str)> {
  List.filled_by(file.lines.size, index => (file.origins[index], file.lines[index][..]))
}

fn common<T: Key>(before: [T], after: [T]) -> List<Kept> {
  diff.items(before, after).filter_map(item => {
    :same(old_index, new_index) = item else return none
    Kept { before: old_index, after: new_index }
  })
}

fn next(pair: Kept) -> Kept { Kept { before: pair.before + 1, after: pair.after + 1 } }

// Typing this many blank lines or braces again is easier than finding the place of another change.
const most_retyped = 2

// Compares the lines from `start` on.
fn kept_by_text(before: [Text], after: [Text], start: Kept) -> List<Kept> {
  if start.before == before.size or start.after == after.size { return [] }

  pairs = common(before[start.before..], after[start.after..])
    .map(pair => Kept { before: start.before + pair.before, after: start.after + pair.after })
  end = Kept { before: before.size, after: after.size }
  var kept = List<Kept>()
  for run in unbroken_runs(pairs) {
    is_between_changes = run[0] != start and next(run[run.size - 1]) != end
    is_filler = run.size <= most_retyped and not run.any(pair => has_word(after[pair.after]))
    if not (is_between_changes and is_filler) { kept.extend(run) }
  }

  kept
}

fn unbroken_runs(pairs: [Kept]) -> List<[Kept]> {
  var runs = List<[Kept]>(), first = 0
  for end in 1..=pairs.size {
    if end < pairs.size and pairs[end] == next(pairs[end - 1]) { continue }
    runs.push(pairs[first..end])
    first = end
  }

  runs
}

fn has_word(line: Str) -> Bool {
  line.bytes.any(byte => byte.is_letter() or byte.is_digit() or byte > 127)
}
