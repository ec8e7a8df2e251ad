// Reads a folder into a Snapshot. It follows no link, and opens nothing but regular files.

import file_details
import file_trees
import io
import system
import unix { FileInfo }
import ./snapshots { Contents, Entry, Identity, Kind, Snapshot }

// Every lesson's files are much shorter than this, so a longer one can't match a goal.
pub const max_text_bytes = 4096

// Of a longer or binary file we keep this much, to see if it's a lesson's that was added to.
pub const start_bytes = 256

// Surveys the folder `name` in `parent`. If that's no longer a folder, it counts as empty.
pub fn take_snapshot(parent: io.Folder, name: Str) -> Snapshot {
  var snapshot = Snapshot {}
  add_entries(edit snapshot, parent.subfolder(name)) catch e { note_failure(edit snapshot, e) }
  snapshot.resolve_links()
  snapshot
}

fn add_entries(edit snapshot: Snapshot, folder: io.Folder) {
  file_trees.walk_in(folder, item => {
    if item.event is :failed(reason) { note_failure(edit snapshot, folder.error("", reason)) }
    if item.event is :found(_) {
      path = system.decode_file_name(item.relative_path)
      found = read_entry(folder, path, item) catch e {
        note_failure(edit snapshot, e)
        return :skip
      }

      if found is some(entry) { snapshot.entries[path] = entry }
    }

    :enter
  })
}

// Passes on any failure that the student's own work doesn't explain.
fn note_failure(edit snapshot: Snapshot, failure: io.Error) {
  match failure.reason {
    // The name was removed or replaced meanwhile. The watch reports that, and we survey again.
    :missing | :not_folder | :is_folder | :not_file | :link => {}
    :denied | :busy | :changed => snapshot.is_partial = true
    else => fail failure
  }
}

fn read_entry(folder: io.Folder, path: Str, item: file_trees.WalkEntry) -> Entry? {
  metadata = try file_trees.metadata_of(item)
  var identity = Identity { device: metadata.device, inode: metadata.inode }
  kind: Kind = match metadata.kind {
    :folder => :folder
    :link => :symlink(system.decode_file_name(file_details.link_target_in(folder, path)), :nowhere)
    :file => {
      opened = file_trees.open_entry(item) catch io.Error { reason: :denied, .. } {
        return Entry { identity, mode: metadata.mode, kind: :file(:unreadable) }
      }

      file = try opened
      identity = identity_of(file)
      :file(read_contents(file))
    }
    :pipe | :socket | :char_device | :block_device | :unknown => :special
  }

  Entry { identity, mode: metadata.mode, kind }
}

pub fn read_contents(file: io.File) -> Contents {
  bytes = file.read_all(max_text_bytes) catch io.Error { reason: :too_large, .. } {
    return read_start(file)
  }

  if bytes.utf8() is some(text) { :text(text) } else { read_start(file) }
}

fn read_start(file: io.File) -> Contents {
  var start = List.filled(start_bytes, u8(0))
  size = file.read_at(0, edit start)
  :other(start[..size].utf8_lossy())
}

pub fn identity_of(file: io.File) -> Identity {
  stat = file.stat()
  born = match FileInfo.id_of(file.handle) {
    :ok(details) => details.created
    :unsupported => none
    :failed(reason) => fail file.error(reason)
  }

  Identity { device: stat.device, inode: stat.inode, born }
}
