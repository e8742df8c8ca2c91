// Writes each chapter's folder: its program, its map, its changes and its text.
import ./book { Book }
import ./changes { Context }
import ./chapter_text
import ./copying { is_program_of }
import ./listings
import ./output { Draft }
import ./programs { Program }
import ./reading
import ./source_map
import ./updates

pub fn write_all(draft: Draft, whole: Book, count: Size, context: Context) {
  // Each of the book's chapters is written once, in order.
  claim before write(_, book, chapter, _, _, _) {
    identical(book, whole) and chapter == write.calls.size + 1
  }

  claim if succeeds { write.calls.size == count and write never failed }
  claim never uses Draft.add except [write]

  var previous = Program()
  for chapter in 1..=count {
    program = programs.assemble(whole, chapter)
    write(draft, whole, chapter, previous, program, context)
    previous = program
  }
}

fn write(
  draft: Draft,
  whole: Book,
  chapter: Size,
  previous: Program,
  program: Program,
  context: Context,
) {
  proved require is_program_of(whole, chapter, program)
  proved require if chapter == 1 {
    previous.is_empty()
  } else {
    is_program_of(whole, chapter - 1, previous)
  }

  // It writes only this chapter's results, and only in this chapter's folder.
  claim before Draft.add(_, path, contents) {
    (any name, file in program {
      path == in_folder(chapter, "program/" + name) and file.is_text(contents)
    })
      or (path == in_folder(chapter, "map.tsv") and contents == source_map.text(whole, program))
      or (path == in_folder(chapter, "changes.md")
        and reading.leads_to(previous, contents, program))
      or (path == in_folder(chapter, "text.md")
        and any chapter_text.of(book, number, _) returned text {
          identical(book, whole) and number == chapter and contents == text
        })
  }

  // It leaves none of them out.
  claim if succeeds {
    (every name, _ in program { is_written(in_folder(chapter, "program/" + name)) })
      and is_written(in_folder(chapter, "map.tsv"))
      and is_written(in_folder(chapter, "changes.md"))
      and is_written(in_folder(chapter, "text.md"))
  }

  folder = chapter.zero_pad(2)
  draft.make_folder("{folder}/program")
  for name, file in program {
    invariant every other, _ in program {
      _rest.has(other) or is_written(in_folder(chapter, "program/" + other))
    }

    draft.add("{folder}/program/{name}", file.text())
  }

  draft.add("{folder}/map.tsv", source_map.text(whole, program))
  to_type = updates.between(previous, program, context)
  draft.add("{folder}/changes.md", listings.text(chapter, to_type))
  draft.add("{folder}/text.md", chapter_text.of(whole, chapter, context))
}

spec fn in_folder(chapter: Int, name: [u8]) -> [u8] { zero_padded(chapter, 2) + "/" + name }

spec fn is_written(path: [u8]) -> Bool {
  any Draft.add(_, added, _) returned _ { added == path }
}
