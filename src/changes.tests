fn lines_of(text: Str) -> List<Text> {
  if text.is_empty() { [] } else { text.split('|').map(line => "{line}") }
}

// Joins the lines, with ^ and $ for the top and the end of the file.
fn marked(change: Change, lines: [Text]) -> Text {
  "{if change.at_top { "^" } else { "" }}{lines.join("|")}{if change.at_end { "$" } else { "" }}"
}

// Returns the change that inserts a line.
fn insertion(file: Str, at: Size, context: Context = 1) -> Text {
  change = ReadersFile(lines_of(file)).locate(at, at, ["NEW"], context)
  marked(change, change.above + change.added + change.below)
}

test "a change has as much context as was asked for" {
  expect insertion("a|b|c|d|e|f", 3) == "c|NEW|d"
  expect insertion("a|b|c|d|e|f", 3, context: 2) == "b|c|NEW|d|e"
  expect insertion("a|b|c|d|e|f", 3, context: Int.max_value()) == "^a|b|c|NEW|d|e|f$"
}

test "context grows until it fits one place" {
  expect insertion("a|b|x|y|c|x|y|d|e", 3) == "b|x|NEW|y|c"
}

test "indentation and trailing spaces don't tell two places apart" {
  expect insertion("a|b|x|y|c|  x|y |d|e", 3) == "b|x|NEW|y|c"
}

test "a no-break space at a line's end doesn't tell two places apart" {
  expect insertion("a|b|x|y|c|x|y\u{a0}|d|e", 3) == "b|x|NEW|y|c"
}

// This is all of Unicode's White_Space that a line can hold.
const white_space =
  "\t\u{b}\u{c} \u{85}\u{a0}\u{1680}\u{2000}\u{2001}\u{2002}\u{2003}\u{2004}\u{2005}"
    + "\u{2006}\u{2007}\u{2008}\u{2009}\u{200a}\u{2028}\u{2029}\u{202f}\u{205f}\u{3000}"

table Word | text: Str {
  empty    | ""
  plain    | "x"
  accented | "à"
}

data Spaced { has_indent: Bool, word: Word, has_padding: Bool }

test "white space at a line's ends makes no difference to the context" (lines: List<Spaced>) {
  space = "{each(white_space.char_list())}"
  bare = lines.map(line => "{line.word.text}")
  spaced = lines.map(line => {
    space.repeat(Int(line.has_indent)) + line.word.text + space.repeat(Int(line.has_padding))
  })

  for at in 0..=lines.size {
    (wanted, change) =
      (ReadersFile(bare).locate(at, at, ["NEW"], 1), ReadersFile(spaced).locate(at, at, ["NEW"], 1))
    expect change.above == spaced[wanted.start..at]
    expect change.below == spaced[at..at + wanted.below.size]
  }
}

test "the top or the end of the file settles a place among equal lines" {
  expect insertion("x|x|x|x|x|x|x", 2) == "^x|x|NEW|x|x"
  expect insertion("x|x|x|x|x|x|x", 7) == "x|NEW$"
  expect insertion("", 0) == "^NEW$"
}

test "context doesn't end on a line that can't be seen" {
  expect insertion("a|b|| ||c|d", 4) == "b|| |NEW||c"
}

// Returns the context of the change that deletes these lines, with a * in their place.
fn deletion(file: Str, start: Size, end: Size) -> Text {
  change = ReadersFile(lines_of(file)).locate(start, end, [], 1)
  marked(change, change.above + ["*"] + change.below)
}

test "any of six deleted lines tells two places apart" {
  expect deletion("a|b|x|1|2|3|4|5|6|y|c|x|1|2|other|4|5|6|y|d", 3, 9) == "x|*|y"
}

test "of seven deleted lines, only the first two tell two places apart" {
  at = each(0..7)
  var other = lines_of("1|2|3|4|5|6|7")
  other[at] = "other"
  expect deletion("a|b|x|1|2|3|4|5|6|7|y|c|x|{other.join("|")}|y|d", 3, 10)
    == if at >= 2 { "b|x|*|y|c" } else { "x|*|y" }
}

test "the number of hidden lines doesn't tell two places apart, and nor does the file's end" {
  expect deletion("a|b|x|1|2|3|4|5|6|7|y|c|x|1|2|3|4|5|5|6|7|y|d", 3, 10) == "b|x|*|y|c"
  expect deletion("a|b|x|1|2|c|x|1|2|3|4|5|6|7", 7, 14) == "c|x|*$"
  expect deletion("a|b|x|1|2|3|4|5|6|7|y|c|x|1|2", 3, 10) == "b|x|*|y|c"
}

test "a long deletion among equal lines may need the top of the file" {
  expect deletion("x|x|x|x|x|3|4|5|x|x|x|x|x|x|x|x|x|x|x|x|x|x|x|x", 3, 10) == "^x|x|x|*|x|x|x"
}

test "a later change is located in the file as the earlier ones left it" {
  // The first change types a second "x|y", so those lines no longer locate the second.
  before = lines_of("a|b|c|x|y|d|e")
  after = lines_of("a|x|y|b|c|x|NEW|y|d|e")
  kept = [(0, 0), (1, 3), (2, 4), (3, 5), (4, 7), (5, 8), (6, 9)].map(pair => Pair {
    before: pair.0,
    after: pair.1,
  })

  [_, second] = between(before, after, kept, 1) else panic("there are two changes")
  expect second.above == ["c", "x"] and second.below == ["y", "d"] and second.start == 4
}
