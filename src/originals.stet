// Which files are the ones that the lesson made.

import ./snapshots { Identity }

// `seed` is the path that the file started at.
pub data Original { seed: Text, identity: Identity }

// `saved_over` isn't kept in the record. It only matters to limits, which end when a coach stops.
pub data Originals { files: List<Original> = [], saved_over: List<Identity> = [] }

pub fn Originals.is_file_of(self, seed: Str, identity: Identity) -> Bool {
  @files.any(file => file.seed == seed and file.identity.is_same_file(identity))
}

pub fn Originals.seed_of(self, identity: Identity) -> Text? {
  @files.first_where(file => file.identity.is_same_file(identity))?.seed
}

// Whether this is an original, and not the old version that an editor keeps as its backup.
pub fn Originals.is_current(self, identity: Identity) -> Bool {
  @seed_of(identity) is not none and not @saved_over.any(earlier => earlier.is_same_file(identity))
}

// A seed's versions are listed in the order that they were saved.
pub fn Originals.has_later_version(self, identity: Identity) -> Bool {
  position = @files.find_last_where(file => file.identity.is_same_file(identity)) else return false
  @files[position + 1..].any(later => later.seed == @files[position].seed)
}

pub fn Originals.is_old_version_of(self, identity: Identity, other: Identity) -> Bool {
  @has_later_version(identity) and @seed_of(identity) == @seed_of(other)
}

// Many editors save by putting a new file in the old one's place. To the student it's still the
// same document, so it counts as the original too.
pub fn Originals.inherit(edit self, previous: Identity, successor: Identity) {
  seed = @seed_of(previous) else return
  @files.push(Original { seed, identity: successor })
  @saved_over.push(previous)
}

// Makes a new file the seed's only original. It may have the number of another that was deleted.
pub fn Originals.renew(edit self, seed: Str, identity: Identity) {
  claim @files.has(Original { seed, identity })
  claim every file in @files { (file.seed == seed) == file.identity.is_same_file(identity) }
  claim every file in old @files {
    @files.has(file) or file.seed == seed or file.identity.is_same_file(identity)
  }

  @forget(identity)
  @files.retain(file => file.seed != seed)
  @files.push(Original { seed, identity })
}

pub fn Originals.forget(edit self, identity: Identity) {
  @files.retain(file => not file.identity.is_same_file(identity))
  @saved_over.retain(earlier => not earlier.is_same_file(identity))
}
