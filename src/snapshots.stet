// What the practice folder holds at one moment.

import ./names

// Says which file a name stands for. Hard links share an identity, and a copy has its own. Linux
// reuses the number of a deleted inode, so the time of birth is kept too where it can be read.
pub data Identity { device: Int, inode: Int, born: Int? = none }

pub fn Identity.is_same_file(self, other: Identity) -> Bool {
  @device == other.device
    and @inode == other.inode
    and (@born is none or other.born is none or @born == other.born)
}

// `other` is for a file that's binary, or far longer than any lesson's.
pub type Contents = text(Text) | other(start: Text) | unreadable

// Where a symbolic link ends up, once every link on the way has been followed.
pub type Destination = inside(Text) | outside | nowhere

pub type Kind = file(Contents) | folder | symlink(target: Text, destination: Destination) | special

pub data Entry { identity: Identity, mode: Int, kind: Kind }

pub fn Entry.text(self) -> Str? {
  if @kind is :file(:text(text)) { text[..] } else { none }
}

// Whether what's known of the file's contents includes `wanted`.
pub fn Entry.includes(self, wanted: Str) -> Bool {
  @kind is :file(:text(known) | :other(known)) and known.contains(wanted)
}

// Whether this, at `path`, is an editor's temporary file. A folder never is.
pub fn Entry.is_editors(self, path: Str) -> Bool {
  @kind is not :folder and names.is_editor_temporary(path)
}

// `is_partial` means that some folder couldn't be read, so there may be more entries.
pub data Snapshot { entries: Map<Text, Entry> = Map(), is_partial: Bool = false }

pub fn Snapshot.has_file(self, identity: Identity) -> Bool {
  @entries.any((_, entry) => entry.identity.is_same_file(identity))
}

// The names like an editor's whose file has an ordinary name too.
pub fn Snapshot.disguised_names(self) -> Set<Text> {
  var temporaries = Map<Identity, List<Text>>(), disguised = Set<Text>()
  for path, entry in @entries {
    if entry.is_editors(path) { temporaries.get_or_insert(entry.identity, []).push(path) }
  }

  for path, entry in @entries {
    if temporaries.has(entry.identity) and not entry.is_editors(path) {
      disguised.extend(temporaries.swap_remove(entry.identity) else [])
    }
  }

  disguised
}

// Sets each symbolic link's destination, once all the entries are in.
pub fn Snapshot.resolve_links(edit self) {
  for path in @entries.keys() {
    if @entries[path].kind is :symlink(target, _) {
      kind = Kind.symlink(target, @resolve(path))
      @entries[path].kind = kind
    }
  }
}

const max_links_followed = 40  // as in Linux

// Follows `path` as the system would. An absolute target counts as outside, wherever it points.
pub fn Snapshot.resolve(self, path: Str) -> Destination {
  var reached = "", remaining = components_backward(path), links_followed = 0
  while remaining.pop() is some(name) {
    if name is "" | "." { continue }
    if name == ".." {
      if reached.is_empty() { return :outside }
      reached = names.parent(reached)
      continue
    }

    next = names.join(reached, name)
    entry = @entries.get(next) else return :nowhere
    match entry.kind {
      :folder => reached = next
      :file(_) | :special => return if remaining.is_empty() { :inside(next) } else { :nowhere }
      :symlink(target, _) => {
        if target.starts_with("/") { return :outside }
        if links_followed == max_links_followed { return :nowhere }
        links_followed += 1
        remaining.append(components_backward(target))
      }
    }
  }

  :inside(reached)
}

fn components_backward(path: Str) -> List<Text> {
  path.split('/').map(name => copy name).reversed()
}
