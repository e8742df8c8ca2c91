fn pairs_of(indexes: [(Size, Size)]) -> List<Pair> {
  indexes.map(((before, after)) => Pair { before, after })
}

// Two lists of 7 and 6 items have a gap in the old one, one in both, one in the new one and a last
// in both.
fn sparse_pairs() -> List<Pair> { pairs_of([(1, 0), (4, 2), (5, 4)]) }

const sparse_end = Pair { before: 7, after: 6 }

test "what's unpaired is found above, between and below the pairs" {
  expect unpaired(sparse_pairs(), sparse_end) == ([0, 2, 3, 6], [1, 3, 5])
  expect unpaired([], Pair { before: 2, after: 0 }) == ([0, 1], [])
}

test "just the gaps where both lists have items are filled, and the pairs stay in order" {
  expect with_gaps_filled(sparse_pairs(), sparse_end, gap => [gap.start])
    == pairs_of([(1, 0), (2, 1), (4, 2), (5, 4), (6, 5)])
}
