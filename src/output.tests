// These tests stop a rebuild at each of its disk operations, on each kind of disk.
import system { FakeDisk }

with Fs, Disk, FileInfo, FileControl = FakeDisk.new()

// A version has a file that the other lacks, and one that they share.
fn build_version(version: Str) {
  replace_chapters("out", [], draft => {
    draft.add("01/{version}", version)
    draft.add("02/shared", version)
  })
}

fn tries_version(version: Str) -> Bool {
  build_version(version) catch _ { return false }
  true
}

type Unfinished {}

fn fail_to_build() {
  expect replace_chapters("out", [], _ => fail Unfinished {}) fails Unfinished {}
}

// Returns the version that the chapters folder holds, which has to be all of it and nothing else.
fn version_shown() -> Text? {
  expect io.read_text("out/notes") == "mine"
  if not io.exists("out/chapters") { return none }

  version = io.read_text("out/chapters/02/shared")
  expect io.list_names("out/chapters") == [stamp_name, "01", "02"]
  expect io.list_names("out/chapters/01") == [version]
  expect io.read_text("out/chapters/01/{version}") == version
  version
}

table DiskKind | can_swap: Bool | can_refuse_to_replace: Bool {
  local        | true           | true
  without_swap | false          | true
  network      | false          | false
}

fn build_old_version(kind: DiskKind) {
  Fs.supports_swaps = kind.can_swap
  Fs.supports_new_renames = kind.can_refuse_to_replace
  io.make_folders("out")
  io.save("out/notes", "mine")
  build_version("old")
}

// A rebuild makes fewer changes to the disk than this, as the first test checks.
const most_changes = 60

test "a rebuild leaves the new output and nothing else, on any disk" {
  build_old_version(each(DiskKind.all))
  changes_before = Fs.changes_tried
  build_version("new")
  expect Fs.changes_tried - changes_before < most_changes
  Disk.restart(0)
  expect version_shown() == "new"
  expect io.list_names("out") == ["chapters", "notes"]
}

test "a disk error leaves the old output or the new one, on any disk" {
  build_old_version(each(DiskKind.all))
  Fs.failing_changes = [each(0..most_changes)]
  has_succeeded = tries_version("new")
  Fs.failing_changes = []
  expect version_shown() == "new" or (version_shown() == "old" and not has_succeeded)
}

test "if a failed rebuild can't put the old output back, the next build does" {
  build_old_version(each(DiskKind.without_swap, :network))
  Fs.failing_changes = [each(0..most_changes), each(0..3)]
  _ = tries_version("new")
  Fs.failing_changes = []
  survivor = version_shown()
  fail_to_build()
  expect version_shown() == (survivor else "old")
}

test "after a power cut, even a build that fails leaves the old output or the new one" {
  kind = each(DiskKind.all)
  build_old_version(kind)
  Disk.power_loss_after = each(0..most_changes)
  has_succeeded = tries_version("new")
  Disk.restart(each(0..4))
  survivor = version_shown()
  expect survivor is not none or not kind.can_swap
  expect survivor == "new" or not has_succeeded

  fail_to_build()
  expect version_shown() == (survivor else "old")
  build_version("next")
  expect version_shown() == "next"
  expect io.list_names("out") == ["chapters", "notes"]
}

test "what's left of an output that was being removed doesn't come back" {
  build_old_version(:without_swap)
  Disk.power_loss_after = each(0..most_changes)
  _ = tries_version("new")
  Disk.restart(1)
  io.remove_tree("out/chapters")
  fail_to_build()
  expect version_shown() != "new"
}

test "two names that the disk takes for one fail the build" {
  Fs.ignores_case = true
  build_old_version(:local)
  expect replace_chapters("out", [], draft => {
    draft.add("01/Main.c", "one")
    draft.add("01/main.c", "two")
  }) fails io.Error { reason: :exists, .. }

  expect version_shown() == "old"
}
