// Which files are the ones that the lesson made.

import ./snapshots { Identity }

// `seed` is the path that the file started at.
pub data Original { seed: Text, identity: Identity }

pub data Originals { files: List<Original> = [] }

pub fn Originals.is_file_of(self, seed: Str, identity: Identity) -> Bool {
  @files.any(file => file.seed == seed and file.identity.is_same_file(identity))
}

pub fn Originals.seed_of(self, identity: Identity) -> Text? {
  @files.first_where(file => file.identity.is_same_file(identity))?.seed
}

// Many editors save by putting a new file in the old one's place. To the student it's still the
// same document, so it counts as the original too.
pub fn Originals.inherit(edit self, saved_over: Identity, successor: Identity) {
  if @seed_of(saved_over) is some(seed) { @files.push(Original { seed, identity: successor }) }
}

pub fn Originals.forget(edit self, identity: Identity) {
  @files.retain(file => not file.identity.is_same_file(identity))
}
