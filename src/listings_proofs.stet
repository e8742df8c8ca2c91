// The directions that the updates stand for, and the lemmas that say where those directions lead.
part of listings

spec fn directions_of(entries: [MapEntry<Text, Update>]) -> [Direction] {
  last = entries.last() else return []
  directions_of(entries[..entries.size - 1]) + directions_for(last.key, last.value)
}

spec fn directions_for(path: [u8], update: Update) -> [Direction] {
  match update {
    :delete => [Direction { path, operation: :delete }]
    :create(lines) => [Direction { path, operation: :create }]
      + if lines.is_empty() {
        []
      } else {
        [
          Direction {
            path,
            operation: :edit_by(Listing {
              at_top: false,
              at_end: false,
              sought: [],
              replacement: lines,
            }),
          },
        ]
      }
    :change(changes) => edits_for(path, changes)
  }
}

spec fn edits_for(path: [u8], changes: [Change]) -> [Direction] {
  last = changes.last() else return []
  edits_for(path, changes[..changes.size - 1])
    + [Direction { path, operation: :edit_by(listing_for(last)) }]
}

spec fn listing_for(change: Change) -> Listing {
  Listing {
    at_top: change.at_top,
    at_end: change.at_end,
    sought: reading.seen(change.above) + shortened(change.removed) + reading.seen(change.below),
    replacement: change.above + change.added + change.below,
  }
}

spec fn shortened(removed: [Text]) -> [[u8]?] {
  hidden = changes.hidden_among(0, removed.size) else return reading.seen(removed)
  reading.seen(removed[..hidden.start])
    + reading.unseen(hidden.end - hidden.start)
    + reading.seen(removed[hidden.end..])
}

spec fn with_lines(listing: Listing, mark: u8, lines: [Text]) -> Listing {
  Listing {
    ..listing,
    sought: if mark == '+' { listing.sought } else { listing.sought + reading.seen(lines) },
    replacement: if mark == '-' { listing.replacement } else { listing.replacement + lines },
  }
}

// The text has been read as far as a place between two paragraphs.
spec fn says(lines: [Text], directions: [Direction]) -> Bool {
  reading.page_of(lines).is_clear() and reading.page_of(lines).directions == directions
}

proof fn directions_lead_there(before: Program, updates: Map<Text, Update>, after: Program) {
  require every path: Text { following.turns_into(before, updates, after, path) }
  claim every path: Text {
    reading.followed(reading.held(before, path), directions_of(updates.entry_list()), path)
      == reading.held(after, path)
  } by {
    directions_lead_there_at(before, updates, after, path)
  }
}

proof fn directions_lead_there_at(
  before: Program,
  updates: Map<Text, Update>,
  after: Program,
  path: Text,
) {
  require following.turns_into(before, updates, after, path)
  claim reading.followed(reading.held(before, path), directions_of(updates.entry_list()), path)
    == reading.held(after, path)

  start = reading.held(before, path)
  only_own_directions_count(start, updates.entry_list(), path)
  if updates.get(path) is some(:change(changes)) and before.get(path) is some(file) {
    edits_make_changes(file.lines, changes, path)
  }
}

proof fn only_own_directions_count(start: Held, entries: [MapEntry<Text, Update>], path: Text) {
  require entries.all_distinct(entry => entry.key)
  claim every entry in entries {
    if entry.key == path {
      reading.followed(start, directions_of(entries), path)
        == reading.followed(start, directions_for(path, entry.value), path)
    }
  }

  claim if every entry in entries { entry.key != path } {
    reading.followed(start, directions_of(entries), path) == start
  }

  if entries.last() is some(last) {
    earlier = entries[..entries.size - 1]
    only_own_directions_count(start, earlier, path)
    followed_in_turn(start, directions_of(earlier), directions_for(last.key, last.value), path)
    prove every direction in directions_for(last.key, last.value) { direction.path == last.key }
  }
}

proof fn followed_in_turn(start: Held, first: [Direction], second: [Direction], path: [u8]) {
  claim reading.followed(start, first + second, path)
    == reading.followed(reading.followed(start, first, path), second, path)
  claim if every direction in second { direction.path != path } {
    reading.followed(start, first + second, path) == reading.followed(start, first, path)
  }
}

proof fn edits_make_changes(file: [Text], changes: [Change], path: [u8]) {
  claim if following.made_in_turn(file, changes) is some(lines) {
    reading.followed(:file(file), edits_for(path, changes), path) == :file(lines)
  }

  if changes.last() is some(last) {
    earlier = changes[..changes.size - 1]
    edits_make_changes(file, earlier, path)
    if following.made_in_turn(file, earlier) is some(lines) { edit_makes_change(lines, last) }
  }
}

proof fn edit_makes_change(file: [Text], change: Change) {
  claim if following.made(file, change) is some(lines) {
    reading.edited(file, listing_for(change)) == :file(lines)
  }

  if following.has_one_place(file, change) {
    listing = listing_for(change)
    prove every at in 0..=file.size { reading.fits(file, listing, at) == (at == change.start) }

    prove range_list(0, file.size + 1)[change.start] == change.start
  }
}

proof fn rows_are_collected(lines: [Text], rows: [Text]) {
  require page_of(lines).fence > 0
  require every row in rows { not reading.has_backticks(row, page_of(lines).fence) }
  claim page_of(lines + rows) == reading.Page { ..page_of(lines), rows: page_of(lines).rows + rows }

  if not rows.is_empty() { rows_are_collected(lines, rows[..rows.size - 1]) }
}

proof fn span_is_found(front: [u8], span: [u8], back: [u8]) {
  require not front.has('`') and not back.has('`') and span.starts_with("`") and span.ends_with("`")
  claim reading.span_in(front + span + back) == span
  decreases front.size + back.size

  if not front.is_empty() {
    span_is_found(front[1..], span, back)
  } else if not back.is_empty() {
    span_is_found(front, span, back[..back.size - 1])
  }
}
