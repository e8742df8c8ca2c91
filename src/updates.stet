// Works out what a reader has to do to each file to get from one chapter's program to the next.
import ./alignment
import ./changes { Change, Context }
import ./following
import ./programs { Program }

pub type Update = delete | create(List<Text>) | change(List<Change>)

// Returns an update for each path that needs one. Deletions come first, since a new folder may need
// a deleted file's name.
pub fn between(before: Program, after: Program, context: Context) -> Map<Text, Update> {
  claim every path: Text { following.turns_into(before, result, after, path) }

  var updates = Map<Text, Update>()
  for path, _ in before {
    invariant every other: Text {
      if before.has(other) and not _rest.has(other) and not after.has(other) {
        updates.get(other) is some(:delete)
      } else {
        not updates.has(other)
      }
    }

    if not after.has(path) { updates[path] = :delete }
  }

  for path, file in after {
    invariant every other: Text {
      if _rest.has(other) {
        not updates.has(other)
      } else {
        following.turns_into(before, updates, after, other)
      }
    }

    if before.get(path) is some(earlier) {
      if earlier.lines == file.lines { continue }
      kept = alignment.kept_lines(earlier, file)
      updates[path] = :change(changes.between(earlier.lines, file.lines, kept, context))
    } else {
      updates[path] = :create(file.lines)
    }
  }

  updates
}
