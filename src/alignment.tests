import random
import ./samples { block, book_of }

// Returns each change that the second chapter makes to the file a, as "removed -> added".
fn edits(first: Str, second: Str) -> List<Text> {
  whole = book_of([first, second])
  one = programs.assemble(whole, 1)
  two = programs.assemble(whole, 2)
  kept = kept_lines(one["a"], two["a"])
  changes.between(one["a"].lines, two["a"].lines, kept, 1)
    .map(change => "{change.removed.join("|")} -> {change.added.join("|")}")
}

test "a new fragment is printed as it was written, though it resembles its neighbor" {
  first = block("file <<a>>", "<<early>>|@test|def b():|  pass")
  expect edits(first, block("define <<early>>", "@test|def a():|  pass"))
    == [" -> @test|def a():|  pass"]
}

test "of a replaced fragment, only the lines that differ are typed" {
  expect edits(block("file <<a>>", "one|two|three|four"), block("replace <<a>>", "1|two|three|4|5"))
    == ["one -> 1", "four -> 4|5"]
  expect edits(block("file <<a>>", "one|two"), block("replace <<a>>", "one|two")) == []
}

test "a stray bracket or blank line doesn't split a change in two" {
  expect edits(block("file <<a>>", "(|one|)||two|)"), block("replace <<a>>", "(|1|)||2|)"))
    == ["one|)||two -> 1|)||2"]
  expect edits(block("file <<a>>", "one|)|)|)|two"), block("replace <<a>>", "1|)|)|)|2"))
    == ["one -> 1", "two -> 2"]
}

test "a line whose indentation changes is typed again" {
  first = block("file <<a>>", "<<body>>") + block("define <<body>>", "run()")
  expect edits(first, block("replace <<a>>", "loop:|  <<body>>")) == ["run() -> loop:|  run()"]
}

// A line's number gives its block and whether it's indented. A fragment that's included more than
// once repeats its lines.
fn file_of(numbers: [Size]) -> File {
  File {
    lines: numbers.map(number => " ".repeat(number % 2)),
    origins: numbers.map(number => programs.Origin { block: number / 2, index: 0 }),
  }
}

test "the shortcuts pair just the lines that a diff of the whole files would" (seed: u64) {
  set_time_limit(120s)
  var rng = random.new(seed), old_lines = List<Size>(), new_lines = List<Size>()
  longest = [3, 3, 8, 8, 30, 200, 900][rng.below(7)]
  variety = [2, 6, 40, 2000][rng.below(4)]
  apart = variety * rng.below(2)  // This keeps the blocks that change out of the other file.
  for part in 0..3 + 2 * rng.below(3) {
    if part % 2 == 0 {
      same = List.filled_by(rng.below(longest), _ => Size(rng.below(variety)))
      old_lines.extend(same)
      new_lines.extend(same)
    } else {
      for _ in 0..rng.below(longest) { old_lines.push(apart + rng.below(variety)) }
      for _ in 0..rng.below(longest) { new_lines.push(2 * apart + rng.below(variety)) }
    }
  }

  (before, after) = (file_of(old_lines), file_of(new_lines))
  whole = common_from(sourced_lines(before), sourced_lines(after), Kept { before: 0, after: 0 })
  expect searched_anchors(before, after) == whole
  expect if evident_anchors(before, after) is some(anchors) { anchors == whole } else { apart == 0 }
}
