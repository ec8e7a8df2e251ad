// Holds the lesson's original files open. While a file is open, Linux can't give its inode number
// to another, so a copy can't be taken for it even on a disk that keeps no times of birth.
// An open file's count of links also tells one that was deleted from one that was moved away.

import file_details
import io
import ./backups
import ./lessons { Lesson, Seed }
import ./originals { Originals }
import ./practice
import ./snapshots { Identity, Snapshot }
import ./survey

// How many more files the coach has to be able to open, once the originals are held.
const spare_descriptors = 128

pub type Pins { files: Map<Identity, io.File> }

pub fn Pins.new() -> Pins { Pins { files: Map() } }

// Opens each original in the snapshot that isn't held yet. A teacher's lesson may have more than
// the system lets us open, and the rest are then known by their identity alone.
pub fn Pins.hold(edit self, home: io.Folder, snapshot: Snapshot, known: Originals) {
  @hold_all(home, snapshot, known) catch io.Error { reason: :too_many, .. } {}
}

fn Pins.hold_all(edit self, home: io.Folder, snapshot: Snapshot, known: Originals) {
  // These are closed again on return, which leaves that much room.
  var reserved = List<io.File>()
  room = if known.files.size > spare_descriptors { spare_descriptors } else { 0 }
  for path, entry in snapshot.entries {
    if @files.has(entry.identity) or known.seed_of(entry.identity) is none { continue }

    // The student may have moved or locked it since the snapshot. We try again after the next one.
    name = "{practice.folder_name}/{path}"
    file = {
      while reserved.size < room { reserved.push(home.open(name)) }
      home.open(name)
    } catch e {
      if e.reason is :missing | :denied | :not_folder | :is_folder | :not_file | :link { continue }
      fail e
    }

    if survey.identity_of(file) == entry.identity { @files[entry.identity] = file }
  }
}

// The originals that couldn't be opened. Only events can tell that one of these was deleted.
pub fn Pins.unheld(self, known: Originals) -> List<Identity> {
  identities = known.files.map(original => original.identity)
  identities.filter(identity => not @files.any((held, _) => held.is_same_file(identity)))
}

// Closes the files that have no name left. Their numbers may now be reused, so they're forgotten.
pub fn Pins.release_deleted(edit self, snapshot: Snapshot, edit known: Originals) {
  for identity in @files.keys() {
    if file_details.metadata_of(@files[identity]).links > 0 { continue }

    // If it was deleted after the snapshot, the next burst has yet to say how.
    if snapshot.has_file(identity) { continue }
    _ = @files.swap_remove(identity)
    known.forget(identity)
  }
}

// The seeds that have an original outside the folder, and nothing but editors' backups inside it.
pub fn Pins.moved_out(self, lesson: Lesson, snapshot: Snapshot, known: Originals) -> List<Text> {
  inside = Set.of(snapshot.entries.filter_map((path, entry) => {
    is_backup = entry.is_editors(path) or backups.is_old_version(lesson, known, path, entry)
    if is_backup { none } else { known.seed_of(entry.identity) }
  }))

  outside = @files.keys().filter(identity => not snapshot.has_file(identity))
  outside.filter_map(identity => known.seed_of(identity)).filter(seed => not inside.has(seed))
}

// Whether any of the seed's originals still includes its contents, wherever that file now is.
pub fn Pins.have_contents(self, known: Originals, seed: Seed) -> Bool {
  for identity, file in @files {
    if known.is_file_of(seed.path, identity)
        and survey.read_contents(file) is :text(held) | :other(held)
        and held.contains(seed.text) {
      return true
    }
  }

  false
}
