import ./samples { block, book_of }

fn mistakes_in(chapters: [Text]) -> List<Text> {
  _ = book_of(chapters) catch e { return e.findings.map(finding => finding.text()) }
  []
}

test "a fragment may be included before it's defined, but has to be defined somewhere" {
  expect mistakes_in([block("file <<a>>", "<<later>>|<<never>>"), block("define <<later>>")])
    == ["1.md:3: no chapter defines <<never>>"]
}

fn nearly_includes(line: Int, name: Str) -> Text {
  "1.md:{line}: this line nearly includes <<{name}>>, "
    + "so give it two brackets on each side and only ordinary spaces"
}

test "a line that nearly includes a fragment is reported" {
  line = each("  <<check>", "<check>>", "\u{a0}<<check>>", "<<check>>\u{a0}")
  expect mistakes_in([block("file <<a>>", "<<check>>|x|{line}"), block("define <<check>>")])
    == [nearly_includes(4, "check")]
}

test "other near misses are code" {
  code = "<check>|<<check>>;|@<<check>|<<other>|<other>>"
  whole = book_of([block("file <<a>>", code), block("define <<check>>")])
  expect whole.blocks[0].pieces == code.split('|').map(line => manuscript.Piece.code(line))
}

test "a name is defined once" {
  expect mistakes_in([block("define <<a>>"), block("{each("define", "file")} <<a>>")])
    == ["2.md:1: <<a>> is already defined at 1.md:1, so extend or replace it"]
}

test "only what has been defined can be changed" {
  action = each("extend", "replace", "delete")
  expect mistakes_in([block("{action} <<a>>"), block("file <<a>>")])
    == ["1.md:1: can't {action} <<a>>, which isn't defined at this point"]
  expect mistakes_in([block("file <<a>>") + block("delete <<a>>"), block("{action} <<a>>")])
    == ["2.md:1: can't {action} <<a>>, which isn't defined at this point"]
}

test "a deleted file can be made again" {
  expect mistakes_in([block("file <<a>>"), block("delete <<a>>"), block("file <<a>>")]) == []
}

test "delete is for files, and takes no code" {
  expect mistakes_in([block("define <<a>>"), block("delete <<a>>")])
    == ["2.md:1: <<a>> isn't a file. To empty a fragment, replace it with an empty block"]
  expect mistakes_in([block("file <<a>>"), block("delete <<a>>", "x")])
    == ["2.md:1: a delete block has to be empty"]
}

test "a file can't be outside the program" {
  path = each("/etc/passwd", "../a", "a/../../b", "./a", "a//b", "a/", "..\\a")
  expect mistakes_in([block("file <<{path}>>")])
    == ["1.md:1: <<{path}>> has to be a path inside the program, such as <<src/main.c>>"]
}
