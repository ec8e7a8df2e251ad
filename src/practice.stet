// Builds the practice folder. Every call goes through an open folder and follows no link, so
// nothing that a student leaves there can lead a reset to files elsewhere.

import file_details
import file_trees
import io
import system
import ./lessons { Lesson }
import ./originals { Original, Originals }
import ./survey

pub const folder_name = "practice"

// Replaces all that's in the practice folder with the lesson's files. A teacher's may have
// thousands, so they're synced just once, at the end.
pub fn build(home: io.Folder, lesson: Lesson) -> Originals {
  folder = open_emptied(home)
  for path in lesson.folders {
    folder.make_folders(path, durable: false)
    set_mode(folder, path, lessons.folder_mode)
  }

  var made = Originals {}
  for seed in lesson.files {
    folder.save_new(seed.path, seed.text, durable: false)
    set_mode(folder, seed.path, seed.mode)
    made.files.push(Original {
      seed: seed.path,
      identity: survey.identity_of(folder.open(seed.path)),
    })
  }

  for path, seed in lesson.links { file_details.make_hard_link_in(folder, seed.path, path) }
  folder.sync_tree()
  made
}

// The folder itself is kept if it's still there, since the student's shell is probably in it.
fn open_emptied(home: io.Folder) -> io.Folder {
  if home.stat(folder_name)?.kind != :folder {
    home.remove(folder_name)
    home.make_folders(folder_name)
  }

  set_mode(home, folder_name, lessons.folder_mode)
  folder = home.subfolder(folder_name)
  unlock_subfolders(folder)
  for name in folder.list_names() { folder.remove_tree(name, durable: false) }
  folder
}

// A student may have taken away their own right to read or change a folder. Files are left alone,
// since one could be a hard link to a file elsewhere.
fn unlock_subfolders(folder: io.Folder) {
  file_trees.walk_in(folder, item => {
    if item.event is :found(:folder) and file_trees.metadata_of(item) is some(metadata) {
      if (metadata.mode & 0o700) != 0o700 {
        set_mode(folder, system.decode_file_name(item.relative_path), 0o700)
      }
    }

    :enter
  })
}

fn set_mode(folder: io.Folder, path: Str, mode: Int) {
  require 0 <= mode <= 0o777

  file_details.set_metadata(folder, path, mode: mode)
}
