// Pairs the items of an old list with those of a new one. Pairs are listed from the top down.

// The indexes that one item has before and after a change.
pub data Pair { before: Size, after: Size }

pub const first_pair = Pair { before: 0, after: 0 }

// Returns the pair that's just past the last item of each list.
pub fn end_of<T>(before: [T], after: [T]) -> Pair {
  Pair { before: before.size, after: after.size }
}

pub fn Pair.next(self) -> Pair { Pair { before: @before + 1, after: @after + 1 } }
pub fn Pair.is_short_of(self, end: Pair) -> Bool { @before < end.before and @after < end.after }

// The items from `start` up to `end`, of which none is paired. One list may have no items there.
pub data Gap { start: Pair, end: Pair, pairs_above: Size }

pub fn Gap.old_places(self) -> List<Size> { places(@start.before, @end.before) }
pub fn Gap.new_places(self) -> List<Size> { places(@start.after, @end.after) }

fn places(start: Size, end: Size) -> List<Size> { List.filled_by(end - start, at => start + at) }

fn gaps(pairs: [Pair], lists_end: Pair) -> List<Gap> {
  var found = List<Gap>(), start = first_pair
  for at in 0..=pairs.size {
    end = pairs.get(at) else lists_end
    if end != start { found.push(Gap { start, end, pairs_above: at }) }
    start = end.next()
  }

  found
}

// Adds the pairs that `fill` makes in each gap where both lists have items.
pub fn with_gaps_filled(pairs: [Pair], lists_end: Pair, fill: fn(Gap) -> List<Pair>) -> List<Pair> {
  var all = List<Pair>(), copied = 0
  for gap in gaps(pairs, lists_end) {
    if not gap.start.is_short_of(gap.end) { continue }
    all.extend(pairs[copied..gap.pairs_above])
    all.append(fill(gap))
    copied = gap.pairs_above
  }

  all.extend(pairs[copied..])
  all
}

// Returns the indexes that are in no pair, for the old list and for the new one.
pub fn unpaired(pairs: [Pair], lists_end: Pair) -> (List<Size>, List<Size>) {
  all = gaps(pairs, lists_end)
  (all.flat_map(gap => gap.old_places()), all.flat_map(gap => gap.new_places()))
}
