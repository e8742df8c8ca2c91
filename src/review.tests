import ./samples { block, book_of }

fn warned_places(chapters: [Text]) -> List<Text> {
  warnings(book_of(chapters), chapters.size).map(finding => "{finding.source}:{finding.line}")
}

test "code that no file includes is warned of" {
  expect warned_places([block("define <<a>>", "x") + block("define <<b>>", "y")])
    == ["1.md:1", "1.md:4"]
}

test "so is code for a fragment that's no longer included" {
  expect warned_places([
    block("file <<a>>", "<<b>>") + block("define <<b>>", "x"),
    block("replace <<a>>", "y"),
    block("extend <<b>>", "z"),
  ]) == ["3.md:1"]
}

test "code that a later chapter includes isn't, unless it has been replaced by then" {
  early = block("define <<b>>", "x")
  late = block("file <<a>>", "<<b>>")
  expect warned_places([early, late]) == []
  expect warned_places([early, late + block("replace <<b>>", "y")]) == ["1.md:1"]
}

test "nor is a first attempt that its own chapter replaces or deletes" {
  expect warned_places([block("file <<a>>", "x") + block("replace <<a>>", "y")]) == []
  expect warned_places([block("file <<a>>", "x") + block("delete <<a>>", "|")]) == []
}
