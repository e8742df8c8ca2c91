import ./markup { pieces_in }
import ./samples { block, book_of, mistakes_in }

test "only a name that's alone on its line is an include" {
  expect pieces_in(["```file <<a>>", "x = <<a>>", "<<a>> <<b>>", "<<>>", "@x", "```"])
    == [:code("x = <<a>>"), :code("<<a>> <<b>>"), :code("<<>>"), :code("@x")]
  expect pieces_in(["```file <<a>>", "  @<<A, B>>", "@@<<a>>", "```"])
    == [:code("  <<A, B>>"), :code("@<<a>>")]
}

fn nearly_includes(line: Int, name: Str) -> Text {
  "1.md:{line}: this line nearly includes <<{name}>>, "
    + "so give it two brackets on each side and only ordinary spaces"
}

test "a line that nearly includes a fragment is reported" {
  line = each("  <<check>", "<check>>", "\u{a0}<<check>>", "<<check>>\u{a0}")
  expect mistakes_in([block("file <<a>>", "<<check>>|x|{line}"), block("define <<check>>")])
    == [nearly_includes(4, "check")]
}

test "a line that's further from an include, or names no fragment, is code" {
  code = "<check>|<<check>>;|@<<check>|<<other>|<other>>"
  whole = book_of([block("file <<a>>", code), block("define <<check>>")])
  expect whole.blocks[0].pieces == code.split('|').map(line => Piece.code(line))
}

// What may be at a line's end. An include can have it if `is_allowed`, and could but for white
// space that isn't ASCII if `is_near`.
table Edge     | text: Str            | is_allowed: Bool | is_near: Bool {
  bare         | ""                   | true             | true
  spaces       | " \t"                | true             | true
  no_break     | "\u{a0}"             | false            | true
  mixed        | " \u{3000}\t\u{85} " | false            | true
  vertical_tab | "\u{b}"              | false            | false
  zero_width   | "\u{200b}"           | false            | false
  at_sign      | "@"                  | false            | false
  semicolon    | ";"                  | false            | false
}

table Target | text: Str | is_defined: Bool {
  earlier    | "early"   | true
  later      | "late"    | true
  padded     | " late "  | true
  deleted    | "gone.c"  | true
  unknown    | "other"   | false
}

test "a line is a mistake just if one bracket or odd white space keeps it from including a name" {
  (front, back, target) = (each(Edge.all), each(Edge.all), each(Target.all))
  (opening, closing) = (each(0..=2), each(0..=2))
  line = "{front.text}{"<".repeat(opening)}{target.text}{">".repeat(closing)}{back.text}"
  is_include = opening + closing == 4 and front.is_allowed and back.is_allowed
  is_near = opening + closing >= 3 and front.is_near and back.is_near
  mistakes = mistakes_in([
    block("define <<early>>")
      + block("file <<gone.c>>")
      + block("delete <<gone.c>>")
      + block("file <<a>>", line),
    block("define <<late>>"),
  ])

  expect mistakes
    == if is_include and not target.is_defined {
      ["1.md:8: no chapter defines <<other>>"]
    } else if is_near and not is_include and target.is_defined {
      [nearly_includes(8, target.text.trim())]
    } else {
      []
    }
}

test "a name's own brackets don't hide a slip, or make one of escaped code" {
  definition = block("define <<list<T>>>")
  expect mistakes_in([block("file <<a>>", "<list<T>>>|\u{a0}<<list<T>>|@<<list<T>>") + definition])
    == [nearly_includes(2, "list<T>"), nearly_includes(3, "list<T>")]
}
