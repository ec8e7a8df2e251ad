import system { FakeDisk }

with Fs, Disk, FileInfo, FileControl = FakeDisk.new()

fn practice() -> io.Folder {
  folder = io.Folder.open_or_create("home/practice")
  folder.make_folders("docs")
  folder.save("docs/a", "one\n")
  folder
}

fn look() -> Snapshot { take_snapshot(io.Folder.open_to_read("home"), "practice") }

test "a hard link shares its file's identity, and a copy doesn't" {
  folder = practice()
  file_details.make_hard_link_in(folder, "docs/a", "link")
  folder.copy_file("docs/a", "copy")
  file_details.set_metadata(folder, "copy", mode: 0o600)

  entries = look().entries
  expect entries.keys().sorted() == ["copy", "docs", "docs/a", "link"]
  expect entries["link"].identity.is_same_file(entries["docs/a"].identity)
  expect not entries["copy"].identity.is_same_file(entries["docs/a"].identity)
  expect entries["copy"].text() == "one\n" and entries["copy"].mode == 0o600
}

test "a new file that reuses an inode's number isn't the old one" {
  first = Identity { device: 1, inode: 7, born: 100 }
  expect not first.is_same_file(Identity { ..first, born: 200 })
  expect first.is_same_file(Identity { ..first, born: none })
}

fn destination_of(target: Str) -> snapshots.Destination {
  docs = practice().subfolder("docs")
  docs.remove("link")
  expect FileControl.any_link_in(target, docs.handle, "link") is :done
  :symlink(_, destination) = look().entries["docs/link"].kind else panic("it's a link")
  destination
}

test "a symbolic link is resolved from its own folder" {
  expect destination_of("a") == :inside("docs/a")
  expect destination_of(".././docs//a") == :inside("docs/a")
  expect destination_of("..") == :inside("")
  for target in ["docs/a", "a/", "a/../a", "link"] { expect destination_of(target) == :nowhere }
  for target in ["../../a", "/etc/passwd"] { expect destination_of(target) == :outside }
}

test "pipes, large files and binary files are listed with no more than their start" {
  folder = practice()
  file_details.make_pipe("home/practice/pipe", 0o600)
  folder.save("longest", "x".repeat(max_text_bytes))
  folder.save("large", "x".repeat(max_text_bytes + 1))
  folder.save("binary", [0xff])

  entries = look().entries
  expect entries["pipe"].kind == :special and entries["longest"].text() is not none
  expect entries["large"].kind == :file(:other("x".repeat(start_bytes)))
  expect entries["binary"].kind == :file(:other("\u{FFFD}"))
}

test "what can't be read isn't taken to be missing" {
  folder = practice()
  file_details.set_metadata(folder, "docs/a", mode: 0)
  expect look().entries["docs/a"].kind == :file(:unreadable) and not look().is_partial

  file_details.set_metadata(folder, each("docs", ""), mode: each(0, 0o644, 0o300))
  expect look().is_partial
}

test "a link in place of the practice folder isn't followed" {
  _ = practice()
  io.rename("home/practice", "home/other")
  expect look() == Snapshot {}
  file_details.make_symlink("other", "home/practice")
  expect look() == Snapshot {}
}
