// The backups that saves name .bak. People choose that name too, so unlike an editor's temporary
// file, one is known by how it was made, and is extra if it's left behind.

import ./lessons { Lesson }
import ./originals { Originals }
import ./snapshots { Entry, Identity, Snapshot }

pub const suffix = ".bak"

// The path whose save may keep its backup at `path`.
pub fn owner(lesson: Lesson, path: Str) -> Text? {
  saved = try path.strip_suffix(suffix)
  if lesson.has_goal_at(path) { none } else { saved }
}

// Whether this, at `path`, is a .bak of an original. The record is enough to tell, so `check` can.
pub fn is_old_version(lesson: Lesson, known: Originals, path: Str, entry: Entry) -> Bool {
  owner(lesson, path) is not none and known.has_later_version(entry.identity)
}

// Forgets the backups that are gone, since their numbers may be reused.
pub fn forget_missing(edit kept: Set<Identity>, snapshot: Snapshot) {
  if kept.is_empty() { return }
  kept = kept.intersection(Set.of(snapshot.entries.map((_, entry) => entry.identity)))
}
