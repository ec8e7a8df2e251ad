// Plays a student on the fake disk. Each command makes the calls that its real namesake does.
//
// "save EDITOR BACKUP PATH [LINE]" is just a save, as editors.tests makes it. BACKUP is a suffix,
// "outside" or "none". "vim PATH [LINE]", and the same with emacs, idea or sed, is that save with
// the editor's usual backup, after any other files that the editor makes while it's open.
import file_details
import io
import shlex
import unix { FileControl }
import ./editors { Editor, write }
import ./names

// Runs commands such as "cp a b; rm a" or "cp a b && rm a" in home/practice.
pub fn run(commands: Str) {
  folder = io.Folder.open_to_edit("home/practice")
  for command in commands.replace("&&", ";").split(';') {
    run_one(folder, shlex.split(command) else panic("a quote is left open"))
  }
}

fn run_one(folder: io.Folder, words: [Text]) {
  match words {
    [] => {}
    ["mv", from, to] => folder.rename(from, to)
    ["exchange", from, to] => { _ = folder.swap(from, to) }
    ["mv-out", from] => folder.rename(from, "parked", into: io.Folder.open_or_create("away"))
    ["mv-in", to] => io.Folder.open_to_edit("away").rename("parked", to, into: folder)
    ["cp", from, to] => write(folder, to, folder.read(from))
    ["ln", from, to] => file_details.make_hard_link_in(folder, from, to)
    ["ln-in", at] => {
      top = io.Folder.open_to_edit(".")
      file_details.make_hard_link_in(top, "away/parked", "home/practice/{at}")
    }
    ["ln", "-s", target, at] => folder.with_parent(at, (parent, name) => {
      if FileControl.any_link_in(target, parent.handle, name) is :failed(reason) { fail reason }
    })
    ["ln", "-sf", target, at] => {
      scratch = names.join(names.parent(at), "CuAb12Cd")
      run_one(folder, ["ln", "-s", target, scratch])
      folder.rename(scratch, at)
    }
    ["rm", path] => folder.remove_tree(path)
    ["mkdir", path] => folder.make_folders(path)
    ["touch", path] => write(folder, path, "")
    ["write", path, line] => write(folder, path, "{line}\n")
    ["append", path, line] => folder.open_to_write(path).add("{line}\n")
    ["chmod", digits, path] => {
      file_details.set_metadata(
        folder,
        path,
        mode: Int(digits.parse_digits(8) else panic("a mode")),
      )
    }
    ["save", editor, backup, path, ..] => save(
      folder,
      Editor.from_name(editor) else panic("unknown editor"),
      backup,
      path,
      words.get(4),
    )
    ["vim", path, ..] => {
      write(folder, names.join(names.parent(path), ".{names.last_name(path)}.swp"), [0xb0])
      write(folder, "4913", "")
      folder.remove("4913")
      save(folder, :vim, "~", path, words.get(2))
    }
    ["emacs", path, ..] => {
      write(folder, "#{names.last_name(path)}#", edited(folder, path, words.get(2)))
      save(folder, :emacs, "~", path, words.get(2))
    }
    ["idea", path, ..] => save(folder, :idea, "___jb_old___", path, words.get(2))
    ["sed", path, ..] => save(folder, :sed, "none", path, words.get(2))
    else => panic("unknown command")
  }
}

// An editor saves the line that it's given, or else the file as it was.
fn edited(folder: io.Folder, path: Str, line: Text?) -> List<u8> {
  if line is some(typed) { "{typed}\n".bytes } else { folder.read(path) }
}

fn save(folder: io.Folder, editor: Editor, backup: Str, path: Str, line: Text?) {
  backup_path: Text? = match backup {
    "none" => none
    "outside" => "backup"
    else => "home/practice/{path}{backup}"
  }

  editors.save(editor, "home/practice/{path}", backup_path, edited(folder, path, line))
}
