// Paths inside the practice folder, such as "archive/report.txt". The folder itself is "".

import printf

pub fn last_name(path: Str) -> Str {
  (_, name) = path.cut_last('/')
  name else path
}

pub fn parent(path: Str) -> Str {
  (folder, name) = path.cut_last('/')
  if name is none { "" } else { folder }
}

pub fn join(folder: Str, name: Str) -> Text {
  if folder.is_empty() { name } else { "{folder}/{name}" }
}

// Whether `path` is `top` or is below it.
pub fn is_within(path: Str, top: Str) -> Bool {
  path.starts_with(top) and (path.size == top.size or path[top.size] == '/')
}

// Each folder that holds any of the paths, at any depth, apart from the practice folder.
pub fn folders_above(paths: [Text]) -> List<Text> {
  var folders = Set<Text>()
  for path in paths {
    var folder = parent(path)
    while folder != "" and not folders.has(folder) {
      folders.add(folder)
      folder = parent(folder)
    }
  }

  folders.keys()
}

// The shortest target that leads from a symbolic link at `link` to `path`.
pub fn relative_target(link: Str, path: Str) -> Text {
  from = link.split('/').list()
  to = path.split('/').list()
  var common = 0
  while common < from.size - 1 and to.get(common) == from[common] { common += 1 }

  target = "../".repeat(from.size - 1 - common) + to[common..].join("/")
  if target.is_empty() { "." } else { target.trim_suffix("/") }
}

// Removes `path` and all that's below it from a map. Each value is returned with the rest of its
// path, which is "" for `path` itself and otherwise starts with a slash.
pub fn take_tree<T: Owned>(
  edit map: Map<Text, T>,
  path: Str,
  may_be_folder: Bool,
) -> List<(Text, T)> {
  var suffixes: List<Text> = [""], tree = List<(Text, T)>()
  if may_be_folder {
    for key, _ in map {
      if key.strip_prefix(path) is some(suffix) and suffix.starts_with("/") {
        suffixes.push(suffix)
      }
    }
  }

  for suffix in take suffixes {
    if map.swap_remove(path + suffix) is some(value) { tree.push((suffix, value)) }
  }

  tree
}

// A student can put anything in a name, including a terminal's escape codes.
pub fn quoted(path: Str) -> Text { "'{printf.replace_control_chars(path)}'" }

const temporary_prefixes: List<Text> = [
  ".#",       // Emacs's lock
  ".~lock.",  // LibreOffice's lock
  // NFS and FUSE keep a deleted file under these names for as long as it's open.
  ".nfs",
  ".fuse_hidden",
]

const temporary_suffixes: List<Text> = [
  "~",      // a backup by Vim, Emacs, nano and others
  ".save",  // nano's emergency copy
  ".kate-swp",
  "___jb_old___",  // JetBrains
  ".bck",          // Helix
]

const draft_suffixes: List<Text> = [
  "___jb_tmp___",  // JetBrains
  ".vsctmp",       // VS Code
  ".crswap",       // editors that run in Chrome
]

const gnome_draft_prefix = ".goutputstream-"

// Whether an editor would write a file's next version under this name, and then rename it.
pub fn is_editor_draft(path: Str) -> Bool {
  name = last_name(path)
  name.starts_with(gnome_draft_prefix) or draft_suffixes.any(suffix => name.ends_with(suffix))
}

// Whether an editor would give this name to a swap, backup, lock or draft file. It leaves out .tmp
// and .bak, which people choose for themselves.
pub fn is_editor_temporary(path: Str) -> Bool {
  name = last_name(path)
  temporary_prefixes.any(prefix => name.starts_with(prefix))
    or temporary_suffixes.any(suffix => name.ends_with(suffix))
    or (name.starts_with("#") and name.ends_with("#"))
    or is_editor_draft(name)
    or is_vim_temporary(name)
    or is_numbered_nano_copy(name)
}

// Vim's swap files count down from .NAME.swp. It also tests whether it may write in a folder by
// creating 4913, or if that's taken 5036, and so on.
fn is_vim_temporary(name: Str) -> Bool {
  if name is "4913" | "5036" | "5159" { return true }
  (_, some(extension)) = name.cut_last('.') else return false
  name.starts_with(".") and extension.bytes is ['s', 'w', 'a'..='z'] | ['s', 'w', 'p', 'x']
}

fn is_numbered_nano_copy(name: Str) -> Bool {
  (stem, some(number)) = name.cut_last('.') else return false
  stem.ends_with(".save") and number.parse_digits(10) is not none
}
