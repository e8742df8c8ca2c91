// Helpers that write small books for tests.
import ./book { Book }
import ./manuscript { Block }

// Returns a fenced block. `code` has a | between its lines.
pub fn block(marker: Str, code: Str = "") -> Text {
  lines = if code.is_empty() { "" } else { code.replace("|", "\n") + "\n" }
  "```{marker}\n{lines}```\n"
}

// The chapters are named 1.md, 2.md and so on.
pub fn book_of(chapters: [Text]) -> Book {
  var blocks = List<Block>()
  for index, text in chapters {
    blocks.append(manuscript.read(index + 1, "{index + 1}.md", text))
  }

  Book(blocks)
}
