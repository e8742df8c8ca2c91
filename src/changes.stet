// Works out the changes that turn one version of a file into the next, each with enough lines
// around it to fit only one place.
import unicode
import ./following { made_in_turn }
import ./pairing { Pair, first_pair }
import ./reading

// What a reader sees in one listing. They look for `above`, `removed` and `below` in a row, and
// type `added` in place of `removed`. The middle of a long `removed` is hidden from them, and then
// they look only for the lines above that.
pub data Change {
  start: Size,   // This is the index in the file of the first line that they look for.
  at_top: Bool,  // The listing says that nothing comes before those lines.
  above: List<Text>,
  removed: List<Text>,
  added: List<Text>,
  below: List<Text>,
  at_end: Bool,  // The listing says that nothing comes after them.
}

// The indexes of the lines that a listing only counts.
pub data Hidden { start: Size, end: Size } where start < end

const most_deleted_in_full = 6
const shown_at_each_end = 2

// Says which lines are hidden, if any, when those from `start` to `end` are deleted.
pub fn hidden_among(start: Size, end: Size) -> Hidden? {
  if end - start <= most_deleted_in_full { return none }

  Hidden { start: start + shown_at_each_end, end: end - shown_at_each_end }
}

// The least number of lines to show on each side of a change.
pub type Context = Int where it >= 1

// `kept` proposes the lines that the reader needn't touch, in order. The changes are right whatever
// it holds, since a pair is only used if it's in order and its lines are equal.
pub fn between(before: [Text], after: [Text], kept: [Pair], context: Context) -> List<Change> {
  claim made_in_turn(before, result) == some(after)

  // The lines before `done` have been dealt with.
  var file = ReadersFile(before), changes = List<Change>(), done = first_pair
  for pair in kept {
    invariant done.before <= before.size and done.after <= after.size
    invariant file.lines == after[..done.after] + before[done.before..]
    invariant made_in_turn(before, changes) == some(file.lines[..])

    if not (done.before <= pair.before < before.size and done.after <= pair.after < after.size) {
      continue
    }

    if before[pair.before] != after[pair.after] { continue }
    if pair != done {
      end = done.after + pair.before - done.before
      changes.push(file.make(done.after, end, after[done.after..pair.after], context))
    }

    done = pair.next()
  }

  if done.before < before.size or done.after < after.size {
    changes.push(file.make(done.after, file.lines.size, after[done.after..], context))
  }

  changes
}

// The file as the changes so far have left it. `looks` has what a reader can make out of each line.
// Every change searches those, so they're only trimmed once.
type ReadersFile { lines: List<Text>, looks: List<Str> }
  claim are_looks_of(@lines, @looks)

fn ReadersFile.new(lines: [Text]) -> ReadersFile { ReadersFile { lines, looks: looks_of(lines) } }

fn looks_of(lines: [Text]) -> List<Str> {
  claim are_looks_of(lines, result)

  lines.map(line => unicode.trim(line))
}

spec fn are_looks_of(lines: [Text], looks: [Str]) -> Bool {
  looks.size == lines.size and every at, line in lines { looks[at] == reading.trimmed(line) }
}

// Puts `added` in place of the lines from `start` to `end`, and returns the change that says so.
fn ReadersFile.make(edit self, start: Size, end: Size, added: [Text], context: Context) -> Change {
  from added
  require start <= end <= @lines.size
  claim @lines == (old @lines)[..start] + added + (old @lines)[end..]
  claim following.made(old @lines, result) == some(@lines[..])

  change = @locate(start, end, added, context)
  @lines.replace_range(start, end, copy added)
  @looks.replace_range(start, end, looks_of(added))
  change
}

// Widens the context until it fits one place. The whole file always does, since it's shown with its
// top and its end.
fn ReadersFile.locate(self, start: Size, end: Size, added: [Text], context: Context) -> Change {
  require start <= end <= @lines.size
  claim terminates
  claim following.made(@lines, result) == some(@lines[..start] + added + @lines[end..])

  (lines, looks) = (@lines[..], @looks[..])
  var margin = context, resume_at = 0
  loop {
    decreases max(lines.size - margin, 0)

    // A blank line at the edge of a listing can't be seen, so the context goes on past it.
    var top = max(start - margin, 0), bottom = end + min(margin, lines.size - end)
    while top > 0 and lines[top].is_blank() { top -= 1 }
    while bottom < lines.size and lines[bottom - 1].is_blank() { bottom += 1 }

    // A reader has to know where to begin before they count any lines.
    sought_end = hidden_among(start, end)?.start else bottom

    // Wider context has no new lookalikes, so the search resumes at the last one that was found.
    lookalike = find_lookalike(looks, top, sought_end, max(resume_at - (start - top), 0))
      else return Change {
        start: top,
        at_top: top == 0,
        above: lines[top..start],
        removed: lines[start..end],
        added,
        below: lines[end..bottom],
        at_end: bottom == lines.size,
      }

    resume_at = lookalike + (start - top)

    // The steps lengthen so that a long run of equal lines doesn't take a search for each line.
    margin += 1 + margin / 8
  }
}

// Returns the start of other lines that a reader could take for those from `top` to `bottom`. It
// tries every place, beginning at `first` and wrapping around.
fn find_lookalike(looks: [Str], top: Size, bottom: Size, first: Size) -> Size? {
  require top <= bottom <= looks.size
  claim result is not none
    or top == 0
    or bottom == looks.size
    or every at in 0..=looks.size - (bottom - top) {
      at == top or looks[at..at + bottom - top] != looks[top..bottom]
    }

  if top == 0 or bottom == looks.size { return none }

  places = looks.size - (bottom - top) + 1
  middle = min(first, places)
  lookalike_among(looks, top, bottom, middle, places)
    else lookalike_among(looks, top, bottom, 0, middle)
}

fn lookalike_among(looks: [Str], top: Size, bottom: Size, low: Size, high: Size) -> Size? {
  require top <= bottom <= looks.size and high <= looks.size - (bottom - top) + 1
  claim result is not none or every at in low..high {
    at == top or looks[at..at + bottom - top] != looks[top..bottom]
  }

  // In repetitive code, the line that ruled out one place usually rules out the next, so it's
  // compared first.
  var telling = 0
  for at in low..high {
    if at == top { continue }
    telling = difference(looks[at..at + bottom - top], looks[top..bottom], telling) else return at
  }

  none
}

// Returns the index of a line that differs in the two, trying `guess` first.
fn difference(first: [Str], second: [Str], guess: Size) -> Size? {
  require first.size == second.size
  claim (result is none) == (first == second)

  if guess < first.size and first[guess] != second[guess] { return guess }
  for index in 0..first.size {
    if first[index] != second[index] { return index }
  }

  none
}
