// Chooses which of a file's lines the reader keeps. This decides how pleasant the changes are to
// read, and can't make them wrong.
import ./pairing { Pair, end_of, first_pair, unpaired, with_gaps_filled }
import ./programs { File }
import ./subsequence { by_diff, most_changed_in_exact_diff }
import ./uses

// Lines that come from the same place in the manuscript are paired first, so that a new fragment is
// printed as its author wrote it, even if it ends like the code before it. That can take one use of
// a fragment for another, so if it has any line retyped, the uses that stay are tried in its place.
pub fn kept_lines(before: File, after: File) -> List<Pair> {
  anchors = evident_anchors(before, after) else searched_anchors(before, after)
  by_origin = kept_around(anchors, before, after)
  if not retypes_any(by_origin, before, after) { return by_origin }

  staying = uses.staying(before, after) else return by_origin

  // A brace that's written again is left to the comparison of text, which may join two changes.
  sure = staying.lines.filter(pair => {
    has_word(after.lines[pair.after]) or is_same_line(before, after, pair)
  })

  by_use = kept_around(sure, before, after)
  is_better = by_use.size > by_origin.size
    or (not staying.has_move and spares_a_word(by_use, by_origin, after))
  if is_better { by_use } else { by_origin }
}

// Compares the text between the anchors, so that a replaced fragment needn't all be typed again.
fn kept_around(anchors: [Pair], before: File, after: File) -> List<Pair> {
  with_gaps_filled(anchors, end_of(before.lines, after.lines), gap => {
    kept_by_text(before.lines[..gap.end.before], after.lines[..gap.end.after], gap.start)
  })
}

// Says whether the reader would type a line that's just like one that they delete.
fn retypes_any(kept: [Pair], before: File, after: File) -> Bool {
  if kept.size == min(before.lines.size, after.lines.size) { return false }

  (deleted, typed) = unpaired(kept, end_of(before.lines, after.lines))
  deleted_lines = Set.of(deleted.map(at => before.lines[at][..]))
  typed.any(at => deleted_lines.has(after.lines[at]))
}

// Says whether some line with a letter or digit is typed fewer times with `kept` than with `other`.
fn spares_a_word(kept: [Pair], other: [Pair], after: File) -> Bool {
  var spared = Map<Str, Int>()
  for pair in kept { spared.get_or_insert(after.lines[pair.after], 0) += 1 }
  for pair in other { spared.get_or_insert(after.lines[pair.after], 0) -= 1 }
  spared.any((line, count) => count > 0 and has_word(line))
}

// Comparing a long file whole after every block is too slow, so this function and the next find the
// same pairs with less work. There's only one way to pair the lines if the two files are alike but
// for the blocks that just one of them has.
fn evident_anchors(before: File, after: File) -> List<Pair>? {
  (old_blocks, new_blocks) = (blocks_in(before), blocks_in(after))
  var anchors = List<Pair>(), pair = first_pair
  while pair.before < before.lines.size or pair.after < after.lines.size {
    if is_same_line(before, after, pair) {
      anchors.push(pair)
      pair = pair.next()
    } else if before.origins.get(pair.before) is some(origin) and not new_blocks.has(origin.block) {
      pair.before += 1
    } else if after.origins.get(pair.after) is some(origin) and not old_blocks.has(origin.block) {
      pair.after += 1
    } else {
      return none
    }
  }

  anchors
}

// Leaves the lines that both files begin and end with out of the search.
fn searched_anchors(before: File, after: File) -> List<Pair> {
  (old_lines, new_lines) = (sourced_lines(before), sourced_lines(after))
  (head, tail) = settled_ends(old_lines, new_lines)
  end = Pair { before: old_lines.size - tail, after: new_lines.size - tail }
  List.filled_by(head, at => Pair { before: at, after: at })
    + by_diff(old_lines[..end.before], new_lines[..end.after], Pair { before: head, after: head })
    + List.filled_by(tail, at => Pair { before: end.before + at, after: end.after + at })
}

// Counts the items at each end that `diff` would pair, and that don't affect its other pairs.
fn settled_ends<T: Key + Copy>(before: [T], after: [T]) -> (Size, Size) {
  most = min(before.size, after.size)
  var head = 0, tail = 0
  while head < most and before[head] == after[head] { head += 1 }
  while head + tail < most and before[before.size - 1 - tail] == after[after.size - 1 - tail] {
    tail += 1
  }

  if before.size + after.size - 2 * (head + tail) > most_changed_in_exact_diff { return (0, 0) }

  // It may slide a change past items that are like the change's own.
  middle = before[head..before.size - tail] + after[head..after.size - tail]
  while head > 0 and middle.has(before[head - 1]) { head -= 1 }
  while tail > 0 and middle.has(before[before.size - tail]) { tail -= 1 }
  (head, tail)
}

fn blocks_in(file: File) -> Set<Size> {
  var blocks = Set<Size>()
  for run in file.origins.chunks_by(origin => origin.block) { blocks.add(run[0].block) }
  blocks
}

fn is_same_line(before: File, after: File, pair: Pair) -> Bool {
  pair.before < before.lines.size
    and pair.after < after.lines.size
    and before.origins[pair.before] == after.origins[pair.after]
    and before.lines[pair.before] == after.lines[pair.after]
}

fn sourced_lines(file: File) -> List<(programs.Origin, Str)> {
  List.filled_by(file.lines.size, index => (file.origins[index], file.lines[index][..]))
}

// Typing this many blank lines or braces again is easier than finding the place of another change.
const most_retyped = 2

// Compares the lines from `start` on.
fn kept_by_text(before: [Text], after: [Text], start: Pair) -> List<Pair> {
  pairs = by_diff(before, after, start)
  end = end_of(before, after)
  var kept = List<Pair>()
  for run in unbroken_runs(pairs) {
    is_between_changes = run[0] != start and run[run.size - 1].next() != end
    is_filler = run.size <= most_retyped and not run.any(pair => has_word(after[pair.after]))
    if not (is_between_changes and is_filler) { kept.extend(run) }
  }

  kept
}

fn unbroken_runs(pairs: [Pair]) -> List<[Pair]> {
  var runs = List<[Pair]>(), first = 0
  for end in 1..=pairs.size {
    if end < pairs.size and pairs[end] == pairs[end - 1].next() { continue }
    runs.push(pairs[first..end])
    first = end
  }

  runs
}

fn has_word(line: Str) -> Bool {
  line.bytes.any(byte => byte.is_letter() or byte.is_digit() or byte > 127)
}
