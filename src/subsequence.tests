type Item = Int where 0 <= it <= 3

// This fills in the whole table of the two lists' beginnings.
fn most_pairs(before: [Item], after: [Item]) -> Int {
  var most = List.filled(before.size + 1, List.filled(after.size + 1, 0))
  for row, old_item in before {
    for column, new_item in after {
      most[row + 1][column + 1] = if old_item == new_item {
        most[row][column] + 1
      } else {
        max(most[row][column + 1], most[row + 1][column])
      }
    }
  }

  most[before.size][after.size]
}

test "the search pairs as many equal items as can be, in order" (
  before: List<Item>,
  after: List<Item>,
) {
  pairs = by_search(before, after)
  is_unique = List.filled_by(4, item => {
    before.count(other => other == item) == 1 and after.count(other => other == item) == 1
  })

  if before.filter(item => is_unique[item]) == after.filter(item => is_unique[item]) {
    expect pairs.size == most_pairs(before, after)
  }

  for at, pair in pairs {
    expect before[pair.before] == after[pair.after]
    expect at == 0 or (pairs[at - 1].before < pair.before and pairs[at - 1].after < pair.after)
  }
}
