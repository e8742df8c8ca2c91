// Pairs the lines of two versions of a file that come from the same line of the manuscript.
import ./pairing { Pair, first_pair }
import ./programs { File, Origin }
import ./subsequence { by_diff, most_changed_in_exact_diff }

// Comparing a long file whole after every block is too slow, so these two shortcuts find the same
// pairs with less work.
pub fn anchors(before: File, after: File) -> List<Pair> {
  evident_anchors(before, after) else searched_anchors(before, after)
}

// There's only one way to pair the lines if the two files are alike but for the blocks that just
// one of them has.
fn evident_anchors(before: File, after: File) -> List<Pair>? {
  (old_blocks, new_blocks) = (blocks_in(before), blocks_in(after))
  var pairs = List<Pair>(), pair = first_pair
  while pair.before < before.lines.size or pair.after < after.lines.size {
    if is_same_line(before, after, pair) {
      pairs.push(pair)
      pair = pair.next()
    } else if before.origins.get(pair.before) is some(origin) and not new_blocks.has(origin.block) {
      pair.before += 1
    } else if after.origins.get(pair.after) is some(origin) and not old_blocks.has(origin.block) {
      pair.after += 1
    } else {
      return none
    }
  }

  pairs
}

// Leaves the lines that both files begin and end with out of the search.
fn searched_anchors(before: File, after: File) -> List<Pair> {
  (old_lines, new_lines) = (sourced_lines(before), sourced_lines(after))
  (head, tail) = settled_ends(old_lines, new_lines)
  end = Pair { before: old_lines.size - tail, after: new_lines.size - tail }
  List.filled_by(head, at => Pair { before: at, after: at })
    + by_diff(old_lines[..end.before], new_lines[..end.after], Pair { before: head, after: head })
    + List.filled_by(tail, at => Pair { before: end.before + at, after: end.after + at })
}

// Counts the items at each end that `diff` would pair, and that don't affect its other pairs.
fn settled_ends<T: Key + Copy>(before: [T], after: [T]) -> (Size, Size) {
  most = min(before.size, after.size)
  var head = 0, tail = 0
  while head < most and before[head] == after[head] { head += 1 }
  while head + tail < most and before[before.size - 1 - tail] == after[after.size - 1 - tail] {
    tail += 1
  }

  if before.size + after.size - 2 * (head + tail) > most_changed_in_exact_diff { return (0, 0) }

  // It may slide a change past items that are like the change's own.
  middle = before[head..before.size - tail] + after[head..after.size - tail]
  while head > 0 and middle.has(before[head - 1]) { head -= 1 }
  while tail > 0 and middle.has(before[before.size - tail]) { tail -= 1 }
  (head, tail)
}

fn blocks_in(file: File) -> Set<Size> {
  var blocks = Set<Size>()
  for run in file.origins.chunks_by(origin => origin.block) { blocks.add(run[0].block) }
  blocks
}

pub fn is_same_line(before: File, after: File, pair: Pair) -> Bool {
  pair.before < before.lines.size
    and pair.after < after.lines.size
    and before.origins[pair.before] == after.origins[pair.after]
    and before.lines[pair.before] == after.lines[pair.after]
}

fn sourced_lines(file: File) -> List<(Origin, Str)> {
  List.filled_by(file.lines.size, index => (file.origins[index], file.lines[index][..]))
}
