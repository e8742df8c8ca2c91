import ./samples {
  ShortBook, SmallContext, block, book_of, chapter_per_block, long_book, sample_of,
}

// Rewords changes.md as a step.
fn without_headings(changes_md: Str) -> List<Text> {
  var lines = List<Text>()
  for section in changes_md.split_text("\n## ").list()[1..] {
    (file, some(body)) = section.cut_text("\n\n") else panic("a heading has a sentence")
    if not lines.is_empty() { lines.push("") }
    for line in body.lines() {
      lines.push(line.replace("this file", file).replace("At line", "In {file}, at line"))
    }
  }

  lines
}

// This assembles the whole program again after each block.
fn expect_modeled(chapters: [Text], context: Context) {
  whole = book_of(chapters)
  split = chapter_per_block(whole)
  var count = 0, before = Program()
  for chapter in 1..=chapters.size {
    for step in in_chapter(whole, chapter, context) {
      expect step.block == count and whole.blocks[count].chapter == chapter
      count += 1
      after = programs.assemble(split, count)
      expect step.lines
        == without_headings(listings.text(count, updates.between(before, after, context)))
      before = after
    }
  }

  expect count == whole.blocks.size
}

test "a step has the changes that its block would have as a chapter" (
  drafts: ShortBook,
  context: SmallContext,
) {
  expect_modeled(sample_of(drafts).chapters, context)
}

test "in a long book, each step has the changes that its block would have as a chapter" {
  expect_modeled(sample_of(long_book(each(1, 2, 3))).chapters, 2)
}

fn sentences_in(text: Str) -> List<Text> {
  in_chapter(book_of([text]), 1, 2).map(step => step.lines.first() else "")
}

test "a fragment is typed at the block that brings it into a file" {
  expect sentences_in(
    block("define <<c>>", "x")
      + block("file <<a>>", "<<outline>>")
      + block("define <<outline>>", "<<b>>")
      + block("define <<b>>", "<<c>>")
      + block("replace <<c>>", "x")
      + block("replace <<b>>")
  )
    == [
      "",
      "Create `a`, and leave it empty.",
      "",
      "In `a`, at line 1, add 1 line:",
      "",
      "In `a`, at line 1, delete 1 line:",
    ]
}
