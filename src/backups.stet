// The backups that saves name .bak. People choose that name too, so unlike an editor's temporary
// file, one is known by how it was made, and is extra if it's left behind.

import ./lessons { Lesson }
import ./originals { Originals }
import ./snapshots { Entry, Identity, Snapshot }

pub const suffix = ".bak"

// The path whose save may keep its backup at `path`.
pub fn owner(lesson: Lesson, path: Str) -> Text? {
  saved = try path.strip_suffix(suffix)
  if lesson.has_goal_at(path) { none } else { saved }
}

// Whether this, at `path`, is a .bak of an original. The record is enough to tell, so `check` can.
pub fn is_old_version(lesson: Lesson, known: Originals, path: Str, entry: Entry) -> Bool {
  owner(lesson, path) is not none and known.has_later_version(entry.identity)
}

// The backups that a coach has seen made, by the latest version of the file that was saved.
pub type Backups { by_file: Map<Identity, List<Identity>> }

pub fn Backups.new() -> Backups { Backups { by_file: Map() } }

pub fn Backups.add(edit self, file: Identity, backup: Identity) {
  _ = @by_file.get_or_insert(file, []).push_unique(backup)
}

pub fn Backups.has(self, file: Identity, backup: Identity) -> Bool {
  @by_file.get(file) is some(made) and made.has(backup)
}

pub fn Backups.inherit(edit self, previous: Identity, successor: Identity) {
  if @by_file.swap_remove(previous) is some(made) { @by_file[successor] = made }
}

// Forgets those that are gone, since their numbers may be reused.
pub fn Backups.keep_those_in(edit self, snapshot: Snapshot) {
  if @by_file.is_empty() { return }
  present = Set.of(snapshot.entries.map((_, entry) => entry.identity))
  for _, edit made in @by_file { made.retain(backup => present.has(backup)) }
  @by_file.retain((_, made) => not made.is_empty())
}
