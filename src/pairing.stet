// Pairs the items of an old list with those of a new one. Pairs are listed from the top down.

// The indexes that one item has before and after a change.
pub data Pair { before: Size, after: Size }

pub const first_pair = Pair { before: 0, after: 0 }

// Returns the pair that's just past the last item of each list.
pub fn end_of<T>(before: [T], after: [T]) -> Pair {
  Pair { before: before.size, after: after.size }
}

pub fn Pair.next(self) -> Pair { Pair { before: @before + 1, after: @after + 1 } }
pub fn Pair.is_short_of(self, end: Pair) -> Bool { @before < end.before and @after < end.after }
