// Saves a file on the fake disk by the calls that each editor makes. Paths are from the top of that
// disk, since a backup may be outside the practice folder.
import file_details
import io
import tasks
import ./names

pub type Editor = vim | vim_with_backup | emacs | idea | kate | nano | sed | perl | script

type Call =
  | write_draft
  | rename_draft
  | write_file  // This creates it again, if it was moved.
  | move_to_backup
  | link_to_backup  // It's moved instead if that name is taken.
  | copy_to_backup
  | remove_backup

table calls(editor: Editor) -> List<Call> {
  :vim             => [:remove_backup, :move_to_backup, :write_file, :remove_backup]
  :vim_with_backup => [:remove_backup, :move_to_backup, :write_file]
  :emacs           => [:move_to_backup, :write_file]
  :idea            => [:write_draft, :move_to_backup, :rename_draft, :remove_backup]
  :kate            => [:copy_to_backup, :write_draft, :rename_draft]
  :nano            => [:remove_backup, :copy_to_backup, :write_file]
  :sed             => [:write_draft, :move_to_backup, :rename_draft]
  :perl            => [:write_draft, :link_to_backup, :rename_draft]
  :script          => [:move_to_backup, :write_draft, :rename_draft]
}

// How long an editor is held up, after it moves the file to its backup and partway through a write.
pub data Stalls { after_move: Duration, in_write: Duration }

// With no `backup`, the calls about one are left out.
pub fn save(editor: Editor, path: Str, backup: Text?, contents: [u8], stalls: Stalls? = none) {
  top = io.Folder.open_to_edit(".")

  // The coach knows the first of these names, and not the second.
  draft = if editor is :idea {
    "{path}___jb_tmp___"
  } else {
    names.join(names.parent(path), "XXAb12Cd")
  }

  for call in calls(editor) {
    match call {
      :write_draft => write(top, draft, contents, stalls?.in_write)
      :rename_draft => top.rename(draft, path)
      :write_file => write(top, path, contents, stalls?.in_write)
      :link_to_backup if backup is some(name) and not top.exists(name) =>
        file_details.make_hard_link_in(top, path, name)
      :move_to_backup | :link_to_backup => {
        top.rename(path, backup else continue)
        if stalls is some(times) { _ = tasks.sleep(times.after_move) }
      }
      :copy_to_backup => write(top, backup else continue, top.read(path))
      :remove_backup => top.remove(backup else continue)
    }
  }
}

// Writes in place, as cp and a shell's > do too. Any `stall` comes after the first byte.
pub fn write(folder: io.Folder, path: Str, contents: [u8], stall: Duration? = none) {
  file = folder.open_to_write(path)
  file.resize(0)
  time = stall else return file.add(contents)
  file.add(contents[..1])
  _ = tasks.sleep(time)
  file.add(contents[1..])
}
