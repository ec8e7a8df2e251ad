// Says whether a file is just something that a save left behind, and not the student's own.
//
// There are two ways to know that a file is an old version, and neither can replace the other.
// - The record lists a later version of the same original. `check` and a resumed coach can tell
//   that too. It stops being so once the later version is deleted, since the old one is then all
//   that the student has.
// - This coach saw the save (`SeenSaves`). That stays so whatever becomes of the later version, and
//   also covers a .bak that's no original, such as one that was made by copying.
//
// So to say where the student's file is, call `is_backup`, which goes by the record, and gives
// `check` the coach's answer. To decide what's a step or a copy, ask `SeenSaves`, which uses both.

import ./lessons { Lesson }
import ./originals { Original, Originals }
import ./snapshots { Entry, Identity, Snapshot }

// People choose this name too, so unlike an editor's temporary name, it isn't enough by itself.
pub const bak_suffix = ".bak"

// The path whose save may keep its .bak at `path`.
pub fn bak_owner(lesson: Lesson, path: Str) -> Text? {
  saved = try path.strip_suffix(bak_suffix)
  if lesson.has_goal_at(path) { none } else { saved }
}

// Whether this, at `path`, is an editor's temporary file or the .bak of an original.
pub fn is_backup(lesson: Lesson, known: Originals, path: Str, entry: Entry) -> Bool {
  entry.is_editors(path)
    or (bak_owner(lesson, path) is not none and has_later_version(known, entry.identity))
}

fn has_later_version(known: Originals, identity: Identity) -> Bool {
  files = known.files
  position = files.find_last_where(file => file.identity.is_same_file(identity)) else return false
  files[position + 1..].any(later => later.seed == files[position].seed)
}

// The record doesn't keep this. It only affects steps, which aren't judged once a coach has
// stopped.
pub type SeenSaves {
  saved_over: List<Identity> = [],   // the originals that a new version replaced
  bak_files: Set<Identity> = Set(),  // the .bak files that saves made
}

pub fn SeenSaves.new() -> SeenSaves { SeenSaves {} }

pub fn SeenSaves.add_saved_over(edit self, original: Identity) { @saved_over.push(original) }
pub fn SeenSaves.add_bak_file(edit self, identity: Identity) { @bak_files.add(identity) }

// Whether this, at `path`, is an editor's temporary file or a save's .bak. Until it's saved over,
// an original is the student's own even under a name like an editor's.
pub fn SeenSaves.is_leftover(
  self,
  lesson: Lesson,
  known: Originals,
  path: Str,
  entry: Entry,
) -> Bool {
  identity = entry.identity
  if entry.is_editors(path) {
    return known.seed_of(identity) is none or @was_saved_over(identity)
  }

  bak_owner(lesson, path) is not none
    and (@bak_files.has(identity) or has_later_version(known, identity))
}

// Whether `entry` may be a copy of `original`, although that's named like a backup. A resumed coach
// didn't see the save, but the record still shows that a file is no copy of its own old version.
pub fn SeenSaves.may_be_source(self, known: Originals, original: Original, entry: Entry) -> Bool {
  if @was_saved_over(original.identity) { return false }
  not has_later_version(known, original.identity)
    or known.seed_of(original.identity) != known.seed_of(entry.identity)
}

fn SeenSaves.was_saved_over(self, identity: Identity) -> Bool {
  @saved_over.any(earlier => earlier.is_same_file(identity))
}

// This and `forget_missing_bak_files` drop the files whose inode numbers may be reused.
pub fn SeenSaves.forget_original(edit self, identity: Identity) {
  @saved_over.retain(earlier => not earlier.is_same_file(identity))
}

pub fn SeenSaves.forget_missing_bak_files(edit self, snapshot: Snapshot) {
  if @bak_files.is_empty() { return }
  @bak_files = @bak_files.intersection(Set.of(snapshot.entries.map((_, entry) => entry.identity)))
}
