import system { FakeDisk }
import ./catalog

with Fs, Disk, FileInfo, FileControl = FakeDisk.new()

fn build_lesson(name: Str) -> Originals {
  build(io.Folder.open_or_create("home"), catalog.find(name) else panic("it's in the catalog"))
}

fn paths() -> List<Text> {
  io.walk("home/practice", _ => true).map(entry => copy entry.name).sorted()
}

test "each lesson is built as it's described, whatever the umask" {
  Fs.default_umask = each(0o022, 0o077, 0)
  lesson = each(catalog.all())
  made = build_lesson(lesson.name)

  entries = survey.take_snapshot(io.Folder.open_to_read("home"), folder_name).entries
  expect entries.size == lesson.folders.size + lesson.files.size + lesson.links.size
  for seed in lesson.files {
    for path in lesson.links.keys().filter(link => lesson.links[link] == seed) + [copy seed.path] {
      expect entries[path].text() == seed.text and entries[path].mode == seed.mode
      expect made.seed_of(entries[path].identity) == seed.path
    }
  }
}

test "a reset clears locked folders, and keeps the folder that the student's shell is in" {
  _ = build_lesson("tidy")
  before = io.stat("home/practice")?.inode
  io.make_folders("home/practice/cache/deep")
  file_details.chmod("home/practice/cache/deep", 0)
  file_details.chmod("home/practice/cache", 0o400)
  file_details.chmod("home/practice", 0)

  _ = build_lesson("move")
  expect paths() == ["archive", "notes.txt", "report.txt"]
  expect io.stat("home/practice")?.inode == before
}

test "a reset changes nothing that a link leads to" {
  Fs.files["mine/essay"] = copy "precious".bytes
  file_details.chmod("mine/essay", 0o400)
  file_details.chmod("mine", 0o750)
  _ = build_lesson("move")
  if each(true, false) {
    io.remove_tree("home/practice")
    file_details.make_symlink("/here/mine", "home/practice")
  } else {
    io.remove("home/practice/archive")
    io.remove("home/practice/notes.txt")
    file_details.make_symlink("/here/mine", "home/practice/archive")
    file_details.make_hard_link("mine/essay", "home/practice/notes.txt")
  }

  _ = build_lesson("move")
  expect paths() == ["archive", "notes.txt", "report.txt"]
  expect io.list_names("mine") == ["essay"] and io.read_text("mine/essay") == "precious"
  expect file_details.metadata("mine/essay", false)?.mode == 0o400
  expect file_details.metadata("mine", false)?.mode == 0o750
}
