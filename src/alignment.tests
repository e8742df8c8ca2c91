import random
import ./changes { Change }
import ./programs
import ./samples { block, book_of }

// Returns the changes that the second chapter makes to the file a.
fn changes_in(first: Str, second: Str) -> List<Change> {
  whole = book_of([first, second])
  one = programs.assemble(whole, 1)
  two = programs.assemble(whole, 2)
  changes.between(one["a"].lines, two["a"].lines, kept_lines(one["a"], two["a"]), 1)
}

// Writes each of them as "removed -> added".
fn edits(first: Str, second: Str) -> List<Text> {
  changes_in(first, second).map(change => "{change.removed.join("|")} -> {change.added.join("|")}")
}

test "a new fragment is printed as it was written, though it resembles its neighbor" {
  first = block("file <<a>>", "<<early>>|@test|def b():|  pass")
  expect edits(first, block("define <<early>>", "@test|def a():|  pass"))
    == [" -> @test|def a():|  pass"]
}

test "of a replaced fragment, only the lines that differ are typed" {
  expect edits(block("file <<a>>", "one|two|three|four"), block("replace <<a>>", "1|two|three|4|5"))
    == ["one -> 1", "four -> 4|5"]
  expect edits(block("file <<a>>", "one|two"), block("replace <<a>>", "one|two")) == []
}

test "a stray bracket or blank line doesn't split a change in two" {
  expect edits(block("file <<a>>", "(|one|)||two|)"), block("replace <<a>>", "(|1|)||2|)"))
    == ["one|)||two -> 1|)||2"]
  expect edits(block("file <<a>>", "one|)|)|)|two"), block("replace <<a>>", "1|)|)|)|2"))
    == ["one -> 1", "two -> 2"]
}

test "a line whose indentation changes is typed again" {
  first = block("file <<a>>", "<<body>>") + block("define <<body>>", "run()")
  expect edits(first, block("replace <<a>>", "loop:|  <<body>>")) == ["run() -> loop:|  run()"]
}

// Returns the lines with a letter or digit that the second chapter has the reader delete, and those
// that it has them type, in sorted order.
fn deleted_and_typed(first: Str, second: Str) -> (List<Text>, List<Text>) {
  all = changes_in(first, second)
  (worded(all.flat_map(change => change.removed)), worded(all.flat_map(change => change.added)))
}

fn worded(lines: [Text]) -> List<Text> {
  lines.filter(line => line.bytes.any(byte => byte.is_letter() or byte.is_digit())).sorted()
}

// These share lines with each other, and with the code around them. `code` is what one stands for.
table Include | line: Str     | code: Str {
  short       | "<<short>>"   | "x0"
  indented    | "  <<short>>" | "  x0"
  long        | "<<long>>"    | "x1|l1|l2|l3|)"
  similar     | "<<similar>>" | "x1|l1|l2|s3|)"
  outer       | "<<outer>>"   | "o|x0|x1|l1|l2|l3|)"
  wrapper     | "<<wrapper>>" | "x0"
  bracket     | "<<bracket>>" | ")"
}

fn Include.lines(self) -> List<Text> { @code.split('|').map(line => "{line}") }

// The file has <<body>> twice if `is_doubled`.
fn first_chapter(body: [Text], is_doubled: Bool) -> Text {
  block("file <<a>>", if is_doubled { "<<body>>|<<short>>|<<body>>" } else { "<<body>>" })
    + block("define <<body>>", body.join("|"))
    + block("define <<short>>", "x0")
    + block("define <<long>>", "x1|l1|l2|l3|)")
    + block("define <<similar>>", "x1|l1|l2|s3|)")
    + block("define <<outer>>", "o|<<short>>|<<long>>")
    + block("define <<wrapper>>", "<<short>>")
    + block("define <<bracket>>", ")")
}

// A library's diff is only the shortest up to 500 changed lines, so some have far more.
fn body_size(edit rng: random.Rng) -> Int { rng.below([6, 6, 12, 12, 40, 40, 2500][rng.below(7)]) }

test "if a block only adds includes, or only removes them, no word is retyped" (seed: u64) {
  set_time_limit(120s)
  var rng = random.new(seed), fewer = List<Text>(), more = List<Text>(), extra = List<Text>()
  (variety, kinds) = ([2, 5, 5000][rng.below(3)], 1 + rng.below(Include.all.size))
  is_doubled = rng.below(4) == 0
  for _ in 0..body_size(edit rng) {
    include = Include.all[rng.below(kinds)]
    line: Text = match rng.below(8) {
      0 | 1 => {
        more.push(include.line)
        extra.append(include.lines())
        if is_doubled { extra.append(include.lines()) }
        continue
      }
      2 | 3 => include.line
      4 => ")"
      else => "x{rng.below(variety)}"
    }

    fewer.push(line)
    more.push(line)
  }

  expect deleted_and_typed(
    first_chapter(fewer, is_doubled),
    block("replace <<body>>", more.join("|")),
  ) == ([], worded(extra))
  expect deleted_and_typed(
    first_chapter(more, is_doubled),
    block("replace <<body>>", fewer.join("|")),
  ) == (worded(extra), [])
}

test "if uses come and go and none moves, only they and the changed lines are typed" (seed: u64) {
  set_time_limit(120s)
  var rng = random.new(seed), old_body = List<Text>(), new_body = List<Text>(), fresh = List<Text>()
  variety = [2, 5, 5000][rng.below(3)]

  // A fragment only gains uses or only loses them, since one of each would be a move.
  is_gaining = Include.all.map(_ => rng.below(2) == 0)
  for at in 0..body_size(edit rng) {
    include = Include.all[rng.below(Include.all.size)]
    match rng.below(10) {
      0 | 1 if is_gaining[Int(include)] => {
        new_body.push(include.line)
        fresh.append(include.lines())
      }
      0 | 1 => old_body.push(include.line)
      2 => old_body.push("old{at}")
      3 => {
        new_body.push("new{at}")
        fresh.push("new{at}")
      }
      else => {
        line: Text = if rng.below(2) == 0 { include.line } else { "x{rng.below(variety)}" }
        old_body.push(line)
        new_body.push(line)
      }
    }
  }

  (_, typed) =
    deleted_and_typed(first_chapter(old_body, false), block("replace <<body>>", new_body.join("|")))
  var allowed = Map<Text, Int>()
  for line in worded(fresh) { allowed.increment(line) }
  for same in typed.chunks_by(line => line[..]) {
    expect same.size <= (allowed.get(same[0]) else 0)
  }
}

test "an include that moves is kept, and the lines that it passes are typed again" {
  first = first_chapter(["one", "<<short>>", "two", "three", "four", "<<short>>"], false)
  expect edits(first, block("replace <<body>>", "one|two|three|<<short>>|four|<<short>>"))
    == [" -> two|three", "two|three -> "]
}

test "of two fragments that change places, the longer is kept" {
  first = first_chapter(["<<long>>", "1", "2", "3", "<<short>>", "4", "5"], false)
  expect edits(first, block("replace <<body>>", "1|2|3|<<short>>|4|5|<<long>>"))
    == [" -> 1|2|3|x0|4|5", "1|2|3|x0|4|5 -> "]
}

test "a use that moves past the fragment's other uses doesn't shuffle the code between them" {
  first = first_chapter(["1", "<<short>>", "2", "<<short>>", "3", "<<short>>", "4"], false)
  expect edits(first, block("replace <<body>>", "1|2|<<short>>|3|<<short>>|4|<<short>>"))
    == ["x0 -> ", " -> x0"]
}

test "one more use is all that's typed, in code that goes into a fragment of its own" {
  first = first_chapter(["1", "2", "<<short>>", "3", "<<short>>", "4"], false)
  second = block("define <<part>>", "1|<<short>>|2|<<short>>|3|<<short>>|4")
    + block("replace <<body>>", "<<part>>")
  expect edits(first, second) == [" -> x0"]
}
