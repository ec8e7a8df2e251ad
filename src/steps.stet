// What a student did, in the terms that the course teaches.

import ./names { quoted }

// Where a new name's file came from.
pub type Origin =
  | new_file
  | new_folder
  | copy_of(Text)
  | hard_link_to(Text)
  | hard_link_to_unseen  // to an original whose other names are out of sight
  | symlink_to(Text)
  | outside

pub type Step =
  | made(path: Text, Origin)
  | replaced(path: Text, Origin)  // with no moment at which the name was missing
  | moved(from: Text, to: Text)
  | moved_over(from: Text, to: Text)
  | moved_out(path: Text)
  | swapped(path: Text, other: Text, vacated: List<Text>)  // the paths below them that are gone
  | saved(path: Text)  // by an editor that puts a new file in the old one's place
  | edited(path: Text, other_names: List<Text>)
  | overwrote(path: Text, source: Text, other_names: List<Text>)
  | changed_mode(path: Text, from: Int, to: Int)
  | deleted(path: Text)
  | deleted_after_copy(path: Text, duplicate: Text)
  | unlinked(path: Text, remaining: Text)

// Whether it made `path` in the folder, and didn't move it in.
pub fn Step.creates(self, path: Str) -> Bool {
  self is :made(made, origin) and made == path and origin is not :outside
}

// Completes a sentence that begins with "You".
pub fn Step.describe(self) -> Text {
  match self {
    :made(path, :copy_of(source)) => "copied {quoted(source)} to {quoted(path)}"
    :made(path, :outside) => "moved {quoted(path)} in from outside the practice folder"
    :made(path, origin) => "made {quoted(path)}, {origin.describe()}"
    :replaced(path, origin) => "replaced {quoted(path)} in one step with {origin.describe()}"
    :moved(from, to) => "moved {quoted(from)} to {quoted(to)}"
    :moved_over(from, to) => "moved {quoted(from)} onto {quoted(to)}, replacing it in one step"
    :moved_out(path) => "moved {quoted(path)} out of the practice folder"
    :swapped(path, other, _) => "exchanged {quoted(path)} and {quoted(other)} in one step"
    :saved(path) => "saved {quoted(path)} as a new file, which took the old one's place"
    :edited(path, others) => "wrote to {quoted(path)} in place{also_changed(others)}"
    :overwrote(path, source, others) => {
      "copied {quoted(source)} into {quoted(path)}, writing it in place{also_changed(others)}"
    }
    :changed_mode(path, from, to) => {
      "changed the mode of {quoted(path)} from {from.to_radix(8, 3)} to {to.to_radix(8, 3)}"
    }
    :deleted(path) => "deleted {quoted(path)}"
    :deleted_after_copy(path, duplicate) => {
      "deleted {quoted(path)} and kept {quoted(duplicate)}: a copy and a deletion, not a move"
    }
    :unlinked(path, remaining) => {
      "removed the name {quoted(path)}, and its file lives on as {quoted(remaining)}"
    }
  }
}

fn also_changed(other_names: [Text]) -> Text {
  match other_names {
    [] => ""
    [other] => ", and so to {quoted(other)}, which is the same file"
    [other, ..] => ", and so to {quoted(other)} and every other name of that file"
  }
}

fn Origin.describe(self) -> Text {
  match self {
    :new_file => "a new file"
    :new_folder => "a new folder"
    :copy_of(source) => "a copy of {quoted(source)}"
    :hard_link_to(other) => "a hard link to {quoted(other)}"
    :hard_link_to_unseen => "a hard link to one of the lesson's files"
    :symlink_to(target) => "a symbolic link to {quoted(target)}"
    :outside => "something from outside the practice folder"
  }
}
