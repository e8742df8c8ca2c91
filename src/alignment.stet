// Chooses which of a file's lines the reader keeps. This decides how pleasant the changes are to
// read, and can't make them wrong.
import ./origins
import ./pairing { Pair, end_of, unpaired, with_gaps_filled }
import ./programs { File }
import ./subsequence { by_diff }
import ./uses

// Lines that come from the same place in the manuscript are paired first, so that a new fragment is
// printed as its author wrote it, even if it ends like the code before it. That can take one use of
// a fragment for another, so if it has any line retyped, the uses that stay are tried in its place.
pub fn kept_lines(before: File, after: File) -> List<Pair> {
  by_origin = kept_around(origins.anchors(before, after), before, after)
  if not retypes_any(by_origin, before, after) { return by_origin }

  staying = uses.staying(before, after) else return by_origin
  by_use = kept_around(anchors_among(staying.lines, before, after), before, after)
  if is_better_by_use(by_use, by_origin, staying.has_move, after) { by_use } else { by_origin }
}

// The pairing by use wins if it leaves less to type. If no use has moved, it also wins by sparing a
// word at the cost of some braces, since the reader is then promised that the unchanged code isn't
// retyped. Otherwise the pairing by origin stands, since it shows code as it was written.
fn is_better_by_use(by_use: [Pair], by_origin: [Pair], has_move: Bool, after: File) -> Bool {
  by_use.size > by_origin.size or (not has_move and spares_a_word(by_use, by_origin, after))
}

// A brace that's written again is left to the comparison of text, which may join two changes.
fn anchors_among(pairs: [Pair], before: File, after: File) -> List<Pair> {
  pairs.filter(
    pair => has_word(after.lines[pair.after]) or origins.is_same_line(before, after, pair)
  )
}

// Compares the text between the anchors, so that a replaced fragment needn't all be typed again.
fn kept_around(anchors: [Pair], before: File, after: File) -> List<Pair> {
  with_gaps_filled(anchors, end_of(before.lines, after.lines), gap => {
    kept_by_text(before.lines[..gap.end.before], after.lines[..gap.end.after], gap.start)
  })
}

// Says whether the reader would type a line that's just like one that they delete.
fn retypes_any(kept: [Pair], before: File, after: File) -> Bool {
  if kept.size == min(before.lines.size, after.lines.size) { return false }

  (deleted, typed) = unpaired(kept, end_of(before.lines, after.lines))
  deleted_lines = Set.of(deleted.map(at => before.lines[at][..]))
  typed.any(at => deleted_lines.has(after.lines[at]))
}

// Says whether some line with a letter or digit is typed fewer times with `kept` than with `other`.
fn spares_a_word(kept: [Pair], other: [Pair], after: File) -> Bool {
  var spared = Map<Str, Int>()
  for pair in kept { spared.get_or_insert(after.lines[pair.after], 0) += 1 }
  for pair in other { spared.get_or_insert(after.lines[pair.after], 0) -= 1 }
  spared.any((line, count) => count > 0 and has_word(line))
}

// Typing this many blank lines or braces again is easier than finding the place of another change.
const most_retyped = 2

// Compares the lines from `start` on.
fn kept_by_text(before: [Text], after: [Text], start: Pair) -> List<Pair> {
  pairs = by_diff(before, after, start)
  end = end_of(before, after)
  var kept = List<Pair>()
  for run in unbroken_runs(pairs) {
    is_between_changes = run[0] != start and run[run.size - 1].next() != end
    is_filler = run.size <= most_retyped and not run.any(pair => has_word(after[pair.after]))
    if not (is_between_changes and is_filler) { kept.extend(run) }
  }

  kept
}

fn unbroken_runs(pairs: [Pair]) -> List<[Pair]> {
  var runs = List<[Pair]>(), first = 0
  for end in 1..=pairs.size {
    if end < pairs.size and pairs[end] == pairs[end - 1].next() { continue }
    runs.push(pairs[first..end])
    first = end
  }

  runs
}

// A byte above 127 is part of a character that isn't ASCII. All of those count as letters, so that
// a word in any script is kept. If one is only a space or a sign, that just costs one more listing.
fn has_word(line: Str) -> Bool {
  line.bytes.any(byte => byte.is_letter() or byte.is_digit() or byte > 127)
}
