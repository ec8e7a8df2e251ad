// Holds the lesson's original files open. While a file is open, Linux can't give its inode number
// to another, so a copy can't be taken for it even on a disk that keeps no times of birth.

import io
import ./originals { Originals }
import ./practice
import ./snapshots { Identity, Snapshot }
import ./survey

pub type Pins { files: Map<Identity, io.File> }

pub fn Pins.new() -> Pins { Pins { files: Map() } }

// Opens each original in the snapshot that isn't held yet.
pub fn Pins.hold(edit self, home: io.Folder, snapshot: Snapshot, known: Originals) {
  for path, entry in snapshot.entries {
    if known.seed_of(entry.identity) is none or @files.has(entry.identity) { continue }

    // The student may have moved or locked it since the snapshot. We try again after the next one.
    file = home.open("{practice.folder_name}/{path}") catch e {
      if e.reason is :missing | :denied | :not_folder | :is_folder | :not_file | :link { continue }
      fail e
    }

    if survey.identity_of(file) == entry.identity { @files[entry.identity] = file }
  }
}
