// Pairs the equal items of two lists in order. However much the lists differ, it makes as many
// pairs as can be, unless items that each has only once have changed places.
import diff
import ./pairing { Pair, end_of, first_pair }

// With more changed items than this, `diff` goes by which ones are unique, and may pair too few.
pub const most_changed_in_exact_diff = 500

pub fn longest<T: Key + Copy>(before: [T], after: [T]) -> List<Pair> {
  if before == after {
    return List.filled_by(before.size, at => Pair { before: at, after: at })
  }

  // Of equally good answers, the library's has its changes in fewer pieces.
  quick = by_diff(before, after, first_pair)
  if before.size + after.size - 2 * quick.size <= most_changed_in_exact_diff { return quick }

  exact = by_search(before, after)
  if exact.size > quick.size { exact } else { quick }
}

// Compares the items from `start` on.
pub fn by_diff<T: Key>(before: [T], after: [T], start: Pair) -> List<Pair> {
  diff.items(before[start.before..], after[start.after..]).filter_map(item => {
    :same(old_index, new_index) = item else return none
    Pair { before: start.before + old_index, after: start.after + new_index }
  })
}

// The search takes time by the square of the number of changes, so it leaves out the items that
// only one list has, and the unique ones that have changed places with others.
fn by_search<T: Key + Copy>(before: [T], after: [T]) -> List<Pair> {
  (in_before, in_after) = (tally(before), tally(after))
  old_unique = before.filter(item => in_before[item] == 1 and in_after.get(item) == 1)
  new_unique = after.filter(item => in_after[item] == 1 and in_before.get(item) == 1)
  in_order = by_diff(old_unique, new_unique, first_pair).map(pair => old_unique[pair.before])
  repeated =
    in_before.filter((item, count) => in_after.get(item) is some(more) and count + more > 2)

  // Numbers are quicker to compare.
  var numbers = Map<T, Size>(), pairs = List<Pair>()
  for number, item in in_order + repeated.keys() { numbers[item] = number }
  old_places = List.filled_by(before.size, at => at).filter(at => numbers.has(before[at]))
  new_places = List.filled_by(after.size, at => at).filter(at => numbers.has(after[at]))
  add_pairs(
    edit pairs,
    old_places.map(at => numbers[before[at]]),
    new_places.map(at => numbers[after[at]]),
    first_pair,
  )
  pairs.map(pair => Pair { before: old_places[pair.before], after: new_places[pair.after] })
}

fn tally<T: Key + Copy>(items: [T]) -> Map<T, Int> {
  var counts = Map<T, Int>()
  for item in items { counts.increment(item) }
  counts
}

// Adds the pairs from `first` on.
fn add_pairs(edit pairs: List<Pair>, before: [Size], after: [Size], first: Pair) {
  var start = first, end = end_of(before, after)
  while start.is_short_of(end) and before[start.before] == after[start.after] {
    pairs.push(start)
    start = start.next()
  }

  while start.is_short_of(end) and before[end.before - 1] == after[end.after - 1] {
    end = Pair { before: end.before - 1, after: end.after - 1 }
  }

  if start.is_short_of(end) {
    half = halfway(before[start.before..end.before], after[start.after..end.after])
    middle = Pair { before: start.before + half.before, after: start.after + half.after }
    add_pairs(edit pairs, before[..middle.before], after[..middle.after], start)
    add_pairs(edit pairs, before[..end.before], after[..end.after], middle)
  }

  for at in 0..before.size - end.before {
    pairs.push(Pair { before: end.before + at, after: end.after + at })
  }
}

// A path through the two lists. `half` is where it had passed half of their items, or else its end.
data Trail { end: Pair, half: Pair }

// Returns a point halfway along a path with the fewest changes. This is Myers's search, which keeps
// the longest path for each lead that `before` can have over `after`.
fn halfway(before: [Size], after: [Size]) -> Pair {
  goal = end_of(before, after)
  total = before.size + after.size
  var trails = List.filled(total + 1, Trail { end: first_pair, half: first_pair })
  for changes in 0..=total {
    for lead in max(-changes, changes - 2 * after.size)..=min(
      changes,
      2 * before.size - changes,
    ) by 2 {
      at = after.size + lead
      var trail = trails[at]
      if lead > -changes
          and (lead == changes or trails[at - 1].end.before >= trails[at + 1].end.before) {
        trail = trails[at - 1]
        trail.step(1, 0, total)
      } else if changes > 0 {
        trail = trails[at + 1]
        trail.step(0, 1, total)
      }

      while trail.end.is_short_of(goal) and before[trail.end.before] == after[trail.end.after] {
        trail.step(1, 1, total)
      }

      if trail.end == goal { return trail.half }
      trails[at] = trail
    }
  }

  panic("changing every item reaches the end")
}

fn Trail.step(edit self, old_items: Size, new_items: Size, total: Size) {
  @end = Pair { before: @end.before + old_items, after: @end.after + new_items }
  if 2 * (@end.before + @end.after) <= total { @half = @end }
}
