import ./samples { Verb, block, book_of, chapter_per_block, mistakes_in }

fn warned_places(chapters: [Text]) -> List<Text> {
  warnings(book_of(chapters), chapters.size).map(finding => "{finding.source}:{finding.line}")
}

test "code that no file includes is warned of" {
  expect warned_places([block("define <<a>>", "x") + block("define <<b>>", "y")])
    == ["1.md:1", "1.md:4"]
}

test "code for a fragment that's no longer included is warned of" {
  expect warned_places([
    block("file <<a>>", "<<b>>") + block("define <<b>>", "x"),
    block("replace <<a>>", "y"),
    block("extend <<b>>", "z"),
  ]) == ["3.md:1"]
}

test "code that a later chapter includes isn't warned of, unless it's replaced by then" {
  early = block("define <<b>>", "x")
  late = block("file <<a>>", "<<b>>")
  expect warned_places([early, late]) == []
  expect warned_places([early, late + block("replace <<b>>", "y")]) == ["1.md:1"]
}

test "a first attempt that its own chapter replaces or deletes isn't warned of" {
  expect warned_places([block("file <<a>>", "x") + block("replace <<a>>", "y")]) == []
  expect warned_places([block("file <<a>>", "x") + block("delete <<a>>", "|")]) == []
}

test "a name can't be a file and a folder, even until a later block" {
  (file, inner) = (block("file <<util>>", "x();"), block("file <<util/a.c>>", "x();"))
  message = "<<util>> is a file in chapter 1, so it can't also be a folder"
  expect mistakes_in([file + inner + block("delete <<util>>"), ""]) == ["1.md:4: {message}"]
  expect mistakes_in([inner + file + block("delete <<util/a.c>>")]) == ["1.md:1: {message}"]
  expect mistakes_in([file + block("delete <<util>>") + inner + block("file <<uti>>")]) == []
}

test "a fragment that a file reaches can't include itself, even until a later block" {
  (file, circle) = (block("file <<a>>", "<<b>>"), block("define <<b>>", "<<b>>"))
  mended = block("replace <<b>>", "x")
  message = "a fragment can't include itself: <<b>> includes <<b>>"
  expect mistakes_in([file + circle + mended]) == ["1.md:5: {message}"]
  expect mistakes_in([circle, file + mended]) == ["1.md:2: {message}"]
  expect mistakes_in([circle + mended + file]) == []
}

test "of two mistakes that one block makes, the earlier path's is reported" {
  text = block("file <<a/b>>") + block("file <<a>>", "<<a>>") + block("delete <<a>>")
  expect mistakes_in([text]) == ["1.md:4: a fragment can't include itself: <<a>> includes <<a>>"]
}

table Tangled | path: Str | is_file: Bool {
  folder      | "a"       | true
  inside      | "a/b"     | true
  beside      | "ab"      | true
  first       | "x"       | false
  second      | "y"       | false
  third       | "z"       | false
}

data Tangle { name: Tangled, verb: Verb, included: Tangled? }

// Any name may include any other, and the last blocks mend whatever is wrong.
fn tangled_chapter(tangles: [Tangle]) -> Text {
  var text = "", defined = Set<Tangled>()
  for tangle in tangles {
    action = if not defined.has(tangle.name) {
      if tangle.name.is_file { "file" } else { "define" }
    } else if tangle.verb is :delete and not tangle.name.is_file {
      "replace"
    } else {
      tangle.verb.name
    }

    var code = ""
    if action == "delete" {
      defined.swap_remove(tangle.name)
    } else {
      defined.add(tangle.name)
      if tangle.included is some(inner) { code = "<<{inner.path}>>" }
    }

    text.add(block("{action} <<{tangle.name.path}>>", code))
  }

  for name in Tangled.all {
    (start, end) = if name.is_file { ("file", "delete") } else { ("define", "replace") }
    if not defined.has(name) { text.add(block("{start} <<{name.path}>>")) }
    text.add(block("{end} <<{name.path}>>"))
  }

  text
}

test "the first block that leaves no program is reported, as if it ended a chapter" (
  tangles: List<Tangle>,
) {
  text = tangled_chapter(tangles)
  split = chapter_per_block(book_of([text]))
  for count in 1..=split.blocks.size {
    _ = programs.assemble(split, count) catch e {
      expect mistakes_in([text]) == [e.findings[0].text().replace("chapter {count}", "chapter 1")]
      return
    }
  }

  expect mistakes_in([text]) == []
}
