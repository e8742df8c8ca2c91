import random

// A line's number gives its block and whether it's indented. A fragment that's included more than
// once repeats its lines.
fn file_of(numbers: [Size]) -> File {
  File {
    lines: numbers.map(number => " ".repeat(number % 2)),
    origins: numbers.map(number => Origin { block: number / 2, index: 0 }),
  }
}

test "the shortcuts pair just the lines that a diff of the whole files would" (seed: u64) {
  set_time_limit(120s)
  var rng = random.new(seed), old_lines = List<Size>(), new_lines = List<Size>()
  longest = [3, 3, 8, 8, 30, 200, 900][rng.below(7)]
  variety = [2, 6, 40, 2000][rng.below(4)]
  apart = variety * rng.below(2)  // This keeps the blocks that change out of the other file.
  for part in 0..3 + 2 * rng.below(3) {
    if part % 2 == 0 {
      same = List.filled_by(rng.below(longest), _ => Size(rng.below(variety)))
      old_lines.extend(same)
      new_lines.extend(same)
    } else {
      for _ in 0..rng.below(longest) { old_lines.push(apart + rng.below(variety)) }
      for _ in 0..rng.below(longest) { new_lines.push(2 * apart + rng.below(variety)) }
    }
  }

  (before, after) = (file_of(old_lines), file_of(new_lines))
  whole = by_diff(sourced_lines(before), sourced_lines(after), first_pair)
  expect searched_anchors(before, after) == whole
  expect if evident_anchors(before, after) is some(pairs) { pairs == whole } else { apart == 0 }
}
