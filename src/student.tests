// Plays a student on the fake disk. Each command makes the calls that its real namesake does.
import file_details
import io
import shlex
import unix { FileControl }
import ./names

// Runs commands such as "cp a b; rm a" or "cp a b && rm a" in home/practice.
pub fn run(commands: Str) {
  folder = io.Folder.open_to_edit("home/practice")
  for command in commands.replace("&&", ";").split(';') {
    run_one(folder, shlex.split(command) else panic("a quote is left open"))
  }
}

fn run_one(folder: io.Folder, words: [Text]) {
  match words {
    [] => {}
    ["mv", from, to] => folder.rename(from, to)
    ["exchange", from, to] => { _ = folder.swap(from, to) }
    ["mv-out", from] => folder.rename(from, "parked", into: io.Folder.open_or_create("away"))
    ["mv-in", to] => io.Folder.open_to_edit("away").rename("parked", to, into: folder)
    ["cp", from, to] => write(folder, to, folder.read(from))
    ["ln", from, to] => file_details.make_hard_link_in(folder, from, to)
    ["ln-in", at] => {
      top = io.Folder.open_to_edit(".")
      file_details.make_hard_link_in(top, "away/parked", "home/practice/{at}")
    }
    ["ln", "-s", target, at] => folder.with_parent(at, (parent, name) => {
      if FileControl.any_link_in(target, parent.handle, name) is :failed(reason) { fail reason }
    })
    ["ln", "-sf", target, at] => {
      scratch = names.join(names.parent(at), "CuAb12Cd")
      run_one(folder, ["ln", "-s", target, scratch])
      folder.rename(scratch, at)
    }
    ["rm", path] => folder.remove_tree(path)
    ["mkdir", path] => folder.make_folders(path)
    ["touch", path] => write(folder, path, "")
    ["write", path, line] => write(folder, path, "{line}\n")
    ["append", path, line] => folder.open_to_write(path).add("{line}\n")
    ["chmod", digits, path] => {
      file_details.set_metadata(
        folder,
        path,
        mode: Int(digits.parse_digits(8) else panic("a mode")),
      )
    }
    ["vim", path, ..] => save_like_vim(folder, path, edited(folder, path, words.get(2)))
    ["emacs", path, ..] => save_like_emacs(folder, path, edited(folder, path, words.get(2)))
    ["idea", path, ..] => save_like_idea(folder, path, edited(folder, path, words.get(2)))
    ["sed", path, ..] => {
      write(folder, "sedAb12Cd", edited(folder, path, words.get(2)))
      folder.rename("sedAb12Cd", path)
    }
    ["save", style, suffix, path, ..] => save_with_backup(
      Style.from_name(style) else panic("unknown style"),
      "home/practice/{path}",
      if suffix == "outside" { "backup" } else { "home/practice/{path}{suffix}" },
      edited(folder, path, words.get(4)),
    )
    else => panic("unknown command")
  }
}

fn write(folder: io.Folder, path: Str, contents: [u8]) {
  file = folder.open_to_write(path)
  file.resize(0)
  file.add(contents)
}

// An editor saves the line that it's given, or else the file as it was.
fn edited(folder: io.Folder, path: Str, line: Text?) -> List<u8> {
  if line is some(typed) { "{typed}\n".bytes } else { folder.read(path) }
}

fn save_like_vim(folder: io.Folder, path: Str, contents: [u8]) {
  swap_file = names.join(names.parent(path), ".{names.last_name(path)}.swp")
  write(folder, swap_file, [0xb0])
  write(folder, "4913", "")
  folder.remove("4913")
  folder.rename(path, "{path}~")
  write(folder, path, contents)
  folder.remove("{path}~")
}

fn save_like_emacs(folder: io.Folder, path: Str, contents: [u8]) {
  write(folder, "#{names.last_name(path)}#", contents)
  folder.rename(path, "{path}~")
  write(folder, path, contents)
}

fn save_like_idea(folder: io.Folder, path: Str, contents: [u8]) {
  write(folder, "{path}___jb_tmp___", contents)
  folder.rename(path, "{path}___jb_old___")
  folder.rename("{path}___jb_tmp___", path)
  folder.remove("{path}___jb_old___")
}

// The ways to save with a backup, as in "save sed .bak a new". Only `vim` removes it afterward, and
// only `nano` writes in place.
pub type Style = sed | perl | vim | emacs | script | kate | nano

fn save_with_backup(style: Style, path: Str, backup: Str, contents: [u8]) {
  top = io.Folder.open_to_edit(".")
  draft = names.join(names.parent(path), "XXAb12Cd")
  if style is :sed | :perl { write(top, draft, contents) }
  if style is :vim | :emacs | :nano { top.remove(backup) }
  match style {
    :perl if not top.exists(backup) => file_details.make_hard_link_in(top, path, backup)
    :kate | :nano => write(top, backup, top.read(path))
    else => top.rename(path, backup)
  }

  if style is :script | :kate { write(top, draft, contents) }
  if style is :vim | :emacs | :nano { write(top, path, contents) } else { top.rename(draft, path) }
  if style is :vim { top.remove(backup) }
}
