// Tells which uses of fragments stay from one version of a file to the next. A line's origin can't,
// since every use of a fragment has the same ones.
import ./pairing { Pair, end_of, unpaired, with_gaps_filled }
import ./programs { File }
import ./subsequence

// A fragment's name and the indentation of its use, or else no name and a line of code.
type Wording = (Str, Str)

// One of a fragment's own lines, or all that one of its includes stands for. It begins at the
// file's line `start`, and `use` is an index into the file's uses.
data Segment { wording: Wording, start: Size, use: Size? }

pub data Staying {
  lines: List<Pair>,  // These are in order.
  has_move: Bool,     // A fragment loses a use in one place, and gains one in another.
}

// Pairs the segments of the two files, and then those of each use that stays. Returns none if no
// use is added or removed, apart from those of fragments that have only moved, with no use left
// behind.
pub fn staying(before: File, after: File) -> Staying? {
  require not before.uses.is_empty() and not after.uses.is_empty()

  if before.uses.size == 1 and after.uses.size == 1 { return none }

  var lines = List<Pair>()
  var stayed = Set<Wording>()
  var removed = Set<Wording>()
  var added = Set<Wording>()

  // This keeps its own stack, so that includes can nest to any depth.
  var waiting: List<(Size, Size)> = [(before.uses.size - 1, after.uses.size - 1)]
  while waiting.pop() is some((old_use, new_use)) {
    (old_segments, new_segments) = (segments_of(before, old_use), segments_of(after, new_use))
    pairs = paired(old_segments, new_segments)
    for pair in pairs {
      (earlier, later) = (old_segments[pair.before], new_segments[pair.after])
      if (earlier.use, later.use) is (some(first), some(second)) {
        stayed.add(earlier.wording)
        waiting.push((first, second))
      } else {
        lines.push(Pair { before: earlier.start, after: later.start })
      }
    }

    (gone, fresh) = unpaired(pairs, end_of(old_segments, new_segments))
    removed.extend(uses_at(gone, old_segments))
    added.extend(uses_at(fresh, new_segments))
  }

  if removed == added and not removed.has_any(stayed) { return none }

  lines.sort_by_int(pair => pair.before)
  Staying { lines, has_move: removed.has_any(added) }
}

fn segments_of(file: File, index: Size) -> List<Segment> {
  whole = file.uses[index]
  var segments = List<Segment>(), end = whole.end, next = index
  while end > whole.start {
    if next > whole.first_inner and file.uses[next - 1].end == end {
      inner = file.uses[next - 1]
      segments.push(Segment {
        wording: (inner.name[..], inner.indent[..]),
        start: inner.start,
        use: next - 1,
      })

      end = inner.start
      next = inner.first_inner
    } else {
      end -= 1
      segments.push(Segment { wording: ("", file.lines[end][..]), start: end, use: none })
    }
  }

  segments.reverse()
  segments
}

// Uses that are still in their place among the code are paired first, since that's what tells one
// from another. Next come those that have only moved past code, and last the code between them.
fn paired(before: [Segment], after: [Segment]) -> List<Pair> {
  (old_wording, new_wording) =
    (before.map(segment => segment.wording), after.map(segment => segment.wording))
  pairs = subsequence.longest(old_wording, new_wording)
  if pairs.size == min(before.size, after.size) { return pairs }

  in_place = pairs.filter(pair => before[pair.before].use is not none)
  with_moved = with_chosen_paired(in_place, before, after, segment => segment.use is not none)
  with_chosen_paired(with_moved, before, after, segment => segment.use is none)
}

// Adds to `pairs` the most that can be made of the chosen segments between them.
fn with_chosen_paired(
  pairs: [Pair],
  before: [Segment],
  after: [Segment],
  is_chosen: fn(Segment) -> Bool,
) -> List<Pair> {
  with_gaps_filled(pairs, end_of(before, after), gap => {
    old_places = gap.old_places().filter(at => is_chosen(before[at]))
    new_places = gap.new_places().filter(at => is_chosen(after[at]))
    among_chosen = subsequence.longest(
      old_places.map(at => before[at].wording),
      new_places.map(at => after[at].wording),
    )
    among_chosen.map(pair => Pair {
      before: old_places[pair.before],
      after: new_places[pair.after],
    })
  })
}

fn uses_at(places: [Size], segments: [Segment]) -> List<Wording> {
  places.filter(at => segments[at].use is not none).map(at => segments[at].wording)
}
