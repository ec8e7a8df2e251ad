// Holds the lesson's original files open. While a file is open, Linux can't give its inode number
// to another, so a copy can't be taken for it even on a disk that keeps no times of birth.
// An open file's count of links also tells one that was deleted from one that was moved away.

import file_details
import io
import ./lessons { Seed }
import ./originals { Originals }
import ./practice
import ./snapshots { Identity, Snapshot }
import ./survey

// How many more files the coach has to be able to open, once the originals are held.
const spare_descriptors = 128

pub type Pins { files: Map<Identity, io.File> }

pub fn Pins.new() -> Pins { Pins { files: Map() } }

// Opens each original in the snapshot that isn't held yet. A teacher's lesson may have more than
// the system lets us open, and the rest are then known by their identity alone.
pub fn Pins.hold(edit self, home: io.Folder, snapshot: Snapshot, known: Originals) {
  @hold_all(home, snapshot, known) catch io.Error { reason: :too_many, .. } {}
}

fn Pins.hold_all(edit self, home: io.Folder, snapshot: Snapshot, known: Originals) {
  // These are closed again on return, which leaves that much room.
  var reserved = List<io.File>()
  room = if known.files.size > spare_descriptors { spare_descriptors } else { 0 }
  for path, entry in snapshot.entries {
    if @files.has(entry.identity) or known.seed_of(entry.identity) is none { continue }

    // The student may have moved or locked it since the snapshot. We try again after the next one.
    name = "{practice.folder_name}/{path}"
    file = {
      while reserved.size < room { reserved.push(home.open(name)) }
      home.open(name)
    } catch e {
      if e.reason is :missing | :denied | :not_folder | :is_folder | :not_file | :link { continue }
      fail e
    }

    if survey.identity_of(file) == entry.identity { @files[entry.identity] = file }
  }
}

// The originals that couldn't be opened. Only events can tell that one of these was deleted.
pub fn Pins.unheld(self, known: Originals) -> List<Identity> {
  identities = known.files.map(original => original.identity)
  identities.filter(identity => not @files.any((held, _) => held.is_same_file(identity)))
}

// Closes the files that have no name left, and returns them. Their numbers may now be reused.
pub fn Pins.release_deleted(edit self, snapshot: Snapshot) -> List<Identity> {
  var released = List<Identity>()
  for identity in @files.keys() {
    if file_details.metadata_of(@files[identity]).links > 0 { continue }

    // If it was deleted after the snapshot, the next burst has yet to say how.
    if snapshot.has_file(identity) { continue }
    _ = @files.swap_remove(identity)
    released.push(identity)
  }

  released
}

pub fn Pins.identities(self) -> List<Identity> { @files.keys() }

// Whether this file, which has to be held, includes the seed's contents, wherever it now is.
pub fn Pins.has_contents(self, identity: Identity, seed: Seed) -> Bool {
  file = @files[identity]

  // The student may be writing to it just now. It's read again after the next burst.
  contents = survey.read_contents(file) catch io.Error { reason: :changed | :busy, .. } {
    return true
  }

  contents is :text(held) | :other(held) and held.contains(seed.text)
}
