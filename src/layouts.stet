// The practice folder partway through a burst, as far as its events tell.

import ./names
import ./snapshots { Entry, Identity, Snapshot }

// The two indexes keep a burst of thousands of files quick. They list every path that has matched
// during the burst, so what they give is checked against `entries`.
pub type Layout {
  pub readonly entries: Map<Text, Entry> = Map(),
  // The unreadable files whose last name in the folder was removed, or given to another file.
  pub readonly deleted: List<Identity> = [],
  paths_by_inode: Map<Int, List<Text>> = Map(),
  paths_by_text: Map<Text, List<Text>> = Map(),
}

pub fn Layout.of(snapshot: Snapshot) -> Layout {
  var layout = Layout {}
  for path, entry in snapshot.entries { layout.put(path, entry) }
  layout
}

pub fn Layout.put(edit self, path: Str, take entry: Entry) {
  @paths_by_inode.get_or_insert(entry.identity.inode, []).push(path)

  // An empty file is no sign of a copy.
  if entry.text() is some(text) and not text.is_empty() and not entry.is_editors(path) {
    @paths_by_text.get_or_insert(text, []).push(path)
  }

  replaced = copy @entries.get(path)
  @entries[path] = entry
  if replaced is some(previous) { @note_lost_name(previous) }
}

fn Layout.note_lost_name(edit self, entry: Entry) {
  if entry.kind is :file(:unreadable) and @any_name_of(entry.identity) is none {
    @deleted.push(entry.identity)
  }
}

// If the file has a name already, it's kept as it is so far, since later events may change it.
pub fn Layout.add_name(edit self, path: Str, outcome: Entry) {
  linked = @any_name_of(outcome.identity)
  @put(path, if linked is some(other) { @entries[other] } else { outcome })
}

// Records a change to a file under each of its names.
pub fn Layout.update(edit self, entry: Entry) {
  paths = @names_of(entry.identity)

  // Without this, each write would make the next one slower.
  if edit @paths_by_inode.get(entry.identity.inode) is some(indexed) {
    indexed.retain(
      path => @entries.get(path) is some(other) and not other.identity.is_same_file(entry.identity)
    )
  }

  for path in paths { @put(path, entry) }
}

pub fn Layout.remove(edit self, path: Str) -> Entry? {
  entry = try @entries.swap_remove(path)
  @note_lost_name(entry)
  entry
}

pub fn Layout.take_tree(edit self, path: Str, may_be_folder: Bool) -> List<(Text, Entry)> {
  names.take_tree(edit @entries, path, may_be_folder)
}

pub fn Layout.put_tree(edit self, path: Str, take tree: List<(Text, Entry)>) {
  for (suffix, entry) in take tree { @put(path + suffix, entry) }
}

fn Layout.is_name_of(self, path: Str, identity: Identity) -> Bool {
  @entries.get(path) is some(entry) and entry.identity.is_same_file(identity)
}

pub fn Layout.names_of(self, identity: Identity) -> List<Text> {
  indexed = Set.of(@paths_by_inode.get(identity.inode) else return [])
  indexed.keys().filter(path => @is_name_of(path, identity))
}

pub fn Layout.any_name_of(self, identity: Identity) -> Text? {
  (try @paths_by_inode.get(identity.inode)).first_where(path => @is_name_of(path, identity))
}

// This and `path_with_text_of` leave out editors' temporary files.
pub fn Layout.name_of(self, identity: Identity) -> Text? {
  indexed = try @paths_by_inode.get(identity.inode)
  indexed.first_where(path => @is_name_of(path, identity) and not @entries[path].is_editors(path))
}

pub fn Layout.path_with_text_of(self, entry: Entry, is_left_out: fn(Str, Entry) -> Bool) -> Text? {
  text = try entry.text()
  (try @paths_by_text.get(text)).first_where(
    path => @entries.get(path) is some(other)
      and other.text() == text
      and not is_left_out(path, other)
  )
}
