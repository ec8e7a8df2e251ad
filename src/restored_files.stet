// Makes one starting file beside the practice folder, and then moves it in. That's a single step,
// so a failure leaves nothing half made there. As in practice.stet, no link is followed.

import file_details
import io
import ./lessons { Seed }
import ./names
import ./practice
import ./snapshots { Snapshot }
import ./survey

// It waits in a `folder` of its own, called `name`, which is laid out like the home. `top` is the
// part that the home lacks: the file itself, or the highest folder that's missing above it.
pub type RestoredFile { seed: Seed, name: Text, folder: io.Folder, top: Text }

pub fn RestoredFile.new(home: io.Folder, seed: Seed) -> RestoredFile {
  top = first_missing(home, seed)

  // A student may keep files in the home too, and so could have taken any fixed name.
  name = "coach-draft-{Random.below(Int.max_value())}"
  home.make_folders(name, durable: false)
  RestoredFile { seed, name, folder: home.subfolder(name), top }
}

fn folder_names(seed: Seed) -> List<Text> {
  var parts = seed.path.split('/').map(name => copy name)
  _ = parts.pop()
  parts
}

// Fails if anything but a folder is above the seed's path.
fn first_missing(home: io.Folder, seed: Seed) -> Text {
  var reached: Text = practice.folder_name
  {
    var folder = home.subfolder(reached)
    for name in folder_names(seed) {
      reached = names.join(reached, name)
      folder = folder.subfolder(name)
    }
  } catch io.Error { reason: :missing, .. } {
    return reached
  }

  names.join(practice.folder_name, seed.path)
}

// Makes the file and the folders above it, and returns what they'll be in the practice folder.
pub fn RestoredFile.fill(self) -> Snapshot {
  var folder = make_subfolder(@folder, practice.folder_name)
  for name in folder_names(@seed) { folder = make_subfolder(folder, name) }

  file_name = names.last_name(@seed.path)
  folder.save_new(file_name, @seed.text, durable: false)
  file_details.set_metadata(folder, file_name, mode: @seed.mode)
  @folder.sync_tree()

  made = survey.take_snapshot(@folder, practice.folder_name)
  if not made.entries.has(@seed.path) { fail folder.error(file_name, :missing) }
  made
}

fn make_subfolder(folder: io.Folder, name: Str) -> io.Folder {
  folder.make_folders(name, durable: false)
  file_details.set_metadata(folder, name, mode: lessons.folder_mode)
  folder.subfolder(name)
}

// Fails if the student has taken the name meanwhile. It doesn't sync, so a failure moves nothing.
pub fn RestoredFile.move_in(self, home: io.Folder) {
  claim never uses files except [io.Folder.rename_new]

  @folder.rename_new(@top, @top, durable: false, into: home)
}

pub fn RestoredFile.finish(self, home: io.Folder) {
  home.sync(names.parent(@top))
  @discard(home)
}

pub fn RestoredFile.discard(self, home: io.Folder) { home.remove_tree(@name) }
