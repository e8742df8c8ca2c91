import ./samples { block, book_of }

// Returns each change that the second chapter makes to the file a, as "removed -> added".
fn edits(first: Str, second: Str) -> List<Text> {
  whole = book_of([first, second])
  one = programs.assemble(whole, 1)
  two = programs.assemble(whole, 2)
  kept = kept_lines(one["a"], two["a"])
  changes.between(one["a"].lines, two["a"].lines, kept, 1)
    .map(change => "{change.removed.join("|")} -> {change.added.join("|")}")
}

test "a new fragment is printed as it was written, though it resembles its neighbor" {
  first = block("file <<a>>", "<<early>>|@test|def b():|  pass")
  expect edits(first, block("define <<early>>", "@test|def a():|  pass"))
    == [" -> @test|def a():|  pass"]
}

test "of a replaced fragment, only the lines that differ are typed" {
  expect edits(block("file <<a>>", "one|two|three|four"), block("replace <<a>>", "1|two|three|4|5"))
    == ["one -> 1", "four -> 4|5"]
  expect edits(block("file <<a>>", "one|two"), block("replace <<a>>", "one|two")) == []
}

test "a stray bracket or blank line doesn't split a change in two" {
  expect edits(block("file <<a>>", "(|one|)||two|)"), block("replace <<a>>", "(|1|)||2|)"))
    == ["one|)||two -> 1|)||2"]
  expect edits(block("file <<a>>", "one|)|)|)|two"), block("replace <<a>>", "1|)|)|)|2"))
    == ["one -> 1", "two -> 2"]
}

test "a line whose indentation changes is typed again" {
  first = block("file <<a>>", "<<body>>") + block("define <<body>>", "run()")
  expect edits(first, block("replace <<a>>", "loop:|  <<body>>")) == ["run() -> loop:|  run()"]
}
