// Helpers that write small books for tests, and check them.
import random
import ./blocks { Block }
import ./book { Book }
import ./findings { Finding }
import ./manuscript
import ./review

// Returns a fenced block. `code` has a | between its lines.
pub fn block(marker: Str, code: Str = "") -> Text {
  lines = if code.is_empty() { "" } else { code.replace("|", "\n") + "\n" }
  "```{marker}\n{lines}```\n"
}

// The chapters are named 1.md, 2.md and so on.
pub fn book_of(chapters: [Text]) -> Book {
  var blocks = List<Block>()
  for index, text in chapters {
    blocks.append(manuscript.read(index + 1, "{index + 1}.md", text))
  }

  Book(chapters, blocks)
}

// Returns the mistakes that `check` would report, with no warnings.
pub fn findings_in(chapters: [Text]) -> List<Finding> {
  _ = review.warnings(book_of(chapters), chapters.size) catch e { return e.findings }
  []
}

pub fn mistakes_in(chapters: [Text]) -> List<Text> {
  findings_in(chapters).map(finding => finding.text())
}

// Returns the book as it would be if every block were a chapter of its own.
pub fn chapter_per_block(whole: Book) -> Book {
  Book(whole.texts, List.filled_by(whole.blocks.size, at => Block {
    ..whole.blocks[at],
    chapter: at + 1,
  }))
}

// A generated book has few names and few different lines, so that they often repeat.
pub table Name | path: Str {
  main         | "main.c"
  util         | "lib/util.c"
  first        | "first"
  second       | "second"
  third        | "third"
}

pub table Code | text: Str {
  call         | "f();"
  indented     | "  f();"
  padded       | "f(); "
  pasted       | "\u{a0}f();\u{3000}"
  other        | "g();"
  brace        | "\}"
  empty        | ""
  tab          | "\t"
  ticks        | "```"
  plus         | "+ x"
  edge         | "@ end of file"
  count        | "@ 3 more lines to delete"
}

pub type Entry = code(Code) | include(is_indented: Bool, Name)
pub type Verb = extend | replace | delete
pub data Draft { name: Name, verb: Verb, entries: List<Entry>, ends_chapter: Bool }
pub type ShortDraft = Draft where it.entries.size <= 6  // Nested includes multiply.

// Nested includes multiply, so a longer book can have a file of over 100,000 lines.
pub type ShortBook = List<ShortDraft> where it.size <= 20

pub type SmallContext = Int where 1 <= it <= 3

// A line of a fragment in the model, and where it's printed.
pub data Printed { entry: Entry, place: Text }

// What a reader has collected, by copying out each block as they come to it.
pub type Notebook = Map<Name, List<Printed>>

pub data Sample { chapters: List<Text>, notebooks: List<Notebook> }

pub fn Name.is_file(self) -> Bool { self is :main | :util }

// Writes a valid book, and beside it the reader's notebook as it stands after each chapter.
pub fn sample_of(drafts: [Draft]) -> Sample {
  var sample = Sample { chapters: [], notebooks: [] }
  var notebook = Notebook(), lines = List<Text>()

  // These make sure that every name is defined in the end.
  endings =
    Name.all.map(name => Draft { name, verb: :extend, entries: [], ends_chapter: name is :third })
  for draft in drafts + endings {
    action = action_for(draft, notebook.has(draft.name))
    lines.push("~~~c {action} <<{draft.name.path}>>")
    if action != "extend" { notebook[draft.name] = [] }
    if action == "delete" {
      notebook.swap_remove(draft.name)
    } else {
      for entry in draft.entries {
        lines.push(match entry {
          :code(code) => code.text
          // Including only later names rules out cycles, which have their own test.
          :include(_, name) if Int(name) <= Int(draft.name) => continue
          :include(is_indented, name) => "{if is_indented { "  " } else { "" }}<<{name.path}>>"
        })

        notebook[draft.name].push(Printed {
          entry,
          place: "{sample.chapters.size + 1}.md:{lines.size}",
        })
      }
    }

    lines.push("~~~")
    if draft.ends_chapter {
      sample.chapters.push(lines.join("\n"))
      sample.notebooks.push(notebook)
      lines.clear()
    }
  }

  sample
}

fn action_for(draft: Draft, is_defined: Bool) -> Text {
  if not is_defined {
    return if draft.name.is_file() { "file" } else { "define" }
  }

  if draft.verb is :delete and not draft.name.is_file() { "replace" } else { draft.verb.name }
}

// Returns each line of a fragment, with its place in the manuscript and the fragment it's from.
pub fn copy_out(notebook: Notebook, name: Name) -> List<(Text, Text, Name)> {
  var lines = List<(Text, Text, Name)>()
  for printed in notebook.get(name) else return [] {
    match printed.entry {
      :code(code) => lines.push((code.text, printed.place, name))
      :include(is_indented, inner) => for (text, place, owner) in copy_out(notebook, inner) {
        lines.push((if is_indented and text != "" { "  {text}" } else { text }, place, owner))
      }
    }
  }

  lines
}

const long_book_blocks = 150
const most_block_lines = 30

// Nested includes multiply, so these bound a fragment, which keeps a file under 2,000 lines.
const most_fragment_lines = 60
const most_fragment_includes = 2

// Returns a far longer book than a test's parameter would hold.
pub fn long_book(seed: u64) -> List<Draft> {
  var rng = random.new(seed), drafts = List<Draft>(), fragments = Map<Name, List<Entry>>()
  for _ in 0..long_book_blocks {
    name = Name.all[rng.below(Name.all.size)]
    edit held = fragments.get_or_insert(name, [])
    size = rng.below(most_block_lines + 1)
    has_room = held.size + size <= most_fragment_lines
    verb: Verb = match rng.below(10) {
      0 => :delete
      1..=6 if has_room => :extend
      else => :replace
    }

    // Most of a replacement is the old lines, so that its changes are small and have lookalikes.
    revised = if verb is :extend { [] } else { replace(edit held, []) }
    var entries = List<Entry>()
    for index in 0..size {
      var entry = random_entry(edit rng)
      if revised.get(index) is some(earlier) and rng.below(8) > 0 { entry = earlier }
      includes = held.count(other => other is :include(_, _))
      if entry is :include(_, _) and includes == most_fragment_includes { continue }
      entries.push(entry)
      held.push(entry)
    }

    drafts.push(Draft { name, verb, entries, ends_chapter: rng.below(12) == 0 })
  }

  drafts
}

fn random_entry(edit rng: random.Rng) -> Entry {
  if rng.below(8) > 0 { return :code(Code.all[rng.below(Code.all.size)]) }

  :include(rng.below(2) == 0, Name.all[rng.below(Name.all.size)])
}
