// Replaces the folder of generated chapters as a whole, so that no file of an earlier build is left
// to pass for part of a chapter's program.
import io
import system

const chapters_folder = "chapters"

// A folder is only replaced if it has this file, since an author may well have a folder of their
// own with the same name.
const stamp_name = ".listings"
const stamp_text = "This folder is generated by listings. Each build replaces all of it.\n"

const work_folder = ".listings-work"
const draft_folder = "{work_folder}/new"
const aside_folder = "{work_folder}/old"

pub type Refusal = not_generated(folder: Text) | holds_manuscript(folder: Text, source: Text)

pub fn Refusal.message(self) -> Text {
  match self {
    :not_generated(folder) => "{folder} wasn't made by listings, so it won't be replaced"
    :holds_manuscript(folder, source) => "{source} is inside {folder}, which a build replaces"
  }
}

// The new output, which nobody sees until it's complete.
pub type Draft { folder: io.Folder }

pub fn Draft.make_folder(self, path: Str) { @folder.make_folders(path, durable: false) }

// This fails if the file exists, as it may on a disk that takes Main.c and main.c for one name.
pub fn Draft.add(self, path: Str, contents: Str) {
  if path.cut_last('/') is (parent, some(_)) { @make_folder(parent) }
  @folder.save_new(path, contents, durable: false)
}

// `sources` are the manuscript's files, which mustn't be among what's replaced.
pub fn replace_chapters<E>(out: Path, sources: [Path], fill: fn(Draft) fails E | io.Error) {
  // Only a complete draft is put in place, and nothing but the work folder is ever removed.
  claim before publish_draft(_, _) { write_draft returned _ }
  claim before io.Folder.remove_tree(_, path) { path == work_folder }
  claim if succeeds { publish_draft returned _ }

  folder = io.Folder.open_or_create(out)
  _lock = folder.lock()
  var is_rebuild = folder.exists(chapters_folder)
  if is_rebuild and not folder.exists("{chapters_folder}/{stamp_name}") {
    fail Refusal.not_generated(folder.name_of(chapters_folder))
  }

  for source in sources {
    if not is_in_a_folder(source) { continue }

    for name in [chapters_folder, work_folder] {
      if io.is_within(source, "{out}/{name}") {
        fail Refusal.holds_manuscript(folder.name_of(name), source.display())
      }
    }
  }

  // A build that was interrupted leaves its work behind, which may hold the only output.
  if put_back_old(folder) { is_rebuild = true }
  folder.remove_tree(work_folder)

  // In both of these, the first failure is the one to report, and the next build tidies up again.
  write_draft(folder, fill) catch e {
    folder.remove_tree(work_folder) catch _ {}
    fail e
  }

  publish_draft(folder, is_rebuild) catch e {
    _ = put_back_old(folder) catch _ { false }
    fail e
  }

  folder.remove_tree(work_folder)
}

// A path such as /dev/fd/63 may lead to a pipe or a deleted file, which no folder holds.
fn is_in_a_folder(source: Path) -> Bool {
  _ = io.real_path(source) catch io.Error { reason: :missing, .. } { return false }
  true
}

fn publish_draft(folder: io.Folder, is_rebuild: Bool) {
  if not is_rebuild {
    folder.rename_new(draft_folder, chapters_folder)
  } else if not folder.swap(draft_folder, chapters_folder) {
    // This disk can't swap two names in one step.
    folder.rename_new(chapters_folder, aside_folder)
    folder.rename_new(draft_folder, chapters_folder)
  }
}

// Undoes a rebuild that stopped between its two renames, and says whether there was one. Once the
// draft has gone, the old output may be partly removed.
fn put_back_old(folder: io.Folder) -> Bool {
  was_stopped = not folder.exists(chapters_folder)
    and folder.exists(aside_folder)
    and folder.exists(draft_folder)
  if was_stopped { folder.rename_new(aside_folder, chapters_folder) }
  was_stopped
}

fn write_draft<E>(folder: io.Folder, fill: fn(Draft) fails E | io.Error) {
  // A draft only counts as written once it has been stamped and synced.
  claim before io.Folder.sync_tree(_, path) { path == draft_folder and add_stamp returned _ }
  claim if succeeds { io.Folder.sync_tree returned _ }

  folder.make_folders(draft_folder)
  draft = Draft { folder: folder.subfolder(draft_folder) }
  add_stamp(draft)
  fill(draft)
  folder.sync_tree(draft_folder)
}

fn add_stamp(draft: Draft) { draft.add(stamp_name, stamp_text) }
