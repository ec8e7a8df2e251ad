// One command may write to a file many times, and that's still one step.

import ./snapshots { Identity }

pub type Writes {
  // The files whose new contents a step accounts for.
  explained: Set<Identity> = Set(),
  // The names that were just created, and the files that were just written in place. Until they're
  // renamed, a further write to one is part of the same step.
  open_names: Set<Text> = Set(),
  open_files: Set<Identity> = Set(),
}

pub fn Writes.new() -> Writes { Writes {} }

pub fn Writes.explain(edit self, file: Identity) { @explained.add(file) }
pub fn Writes.is_explained(self, file: Identity) -> Bool { @explained.has(file) }

pub fn Writes.open_name(edit self, path: Str) { @open_names.add(path) }
pub fn Writes.close_name(edit self, path: Str) { _ = @open_names.swap_remove(path) }
pub fn Writes.open_file(edit self, file: Identity) { @open_files.add(file) }
pub fn Writes.close_file(edit self, file: Identity) { _ = @open_files.swap_remove(file) }

pub fn Writes.is_open(self, path: Str, file: Identity) -> Bool {
  @open_names.has(path) or @open_files.has(file)
}
