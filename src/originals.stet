// Which files are the ones that the lesson made.

import ./snapshots { Identity }

// `seed` is the path that the file started at.
pub data Original { seed: Text, identity: Identity }

pub data Originals { files: List<Original> = [] }

pub fn Originals.is_file_of(self, seed: Str, identity: Identity) -> Bool {
  @files.any(file => file.seed == seed and file.identity.is_same_file(identity))
}

pub fn Originals.seed_of(self, identity: Identity) -> Text? {
  @files.first_where(file => file.identity.is_same_file(identity))?.seed
}
