// Which files are the ones that the lesson made.

import ./snapshots { Identity }

// `seed` is the path that the file started at.
pub data Original { seed: Text, identity: Identity }

// Each seed's versions are listed in the order that they were saved, which backups.stet relies on.
pub data Originals { files: List<Original> = [] }

pub fn Originals.is_file_of(self, seed: Str, identity: Identity) -> Bool {
  @files.any(file => file.seed == seed and file.identity.is_same_file(identity))
}

pub fn Originals.seed_of(self, identity: Identity) -> Text? {
  @files.first_where(file => file.identity.is_same_file(identity))?.seed
}

// Many editors save by putting a new file in the old one's place. To the student it's still the
// same document, so it counts as the original too.
pub fn Originals.inherit(edit self, previous: Identity, successor: Identity) {
  seed = @seed_of(previous) else return
  @files.push(Original { seed, identity: successor })
}

// Makes a new file the seed's only original. It may have the number of another that was deleted.
pub fn Originals.renew(edit self, seed: Str, identity: Identity) {
  claim @files.has(Original { seed, identity })
  claim every file in @files { (file.seed == seed) == file.identity.is_same_file(identity) }
  claim every file in old @files {
    @files.has(file) or file.seed == seed or file.identity.is_same_file(identity)
  }

  @forget(identity)
  @files.retain(file => file.seed != seed)
  @files.push(Original { seed, identity })
}

pub fn Originals.forget(edit self, identity: Identity) {
  @files.retain(file => not file.identity.is_same_file(identity))
}
