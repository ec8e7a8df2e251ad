expect last_name("a/b/c") == "c" and last_name("c") == "c"
expect parent("a/b/c") == "a/b" and parent("c") == ""
expect join("", "c") == "c" and join("a", "c") == "a/c"
expect is_within("a/b/c", "a") and is_within("a", "a") and not is_within("ab", "a")
expect folders_above(["a/b/c", "a/d/e", "f"]) == ["a/b", "a", "a/d"]
expect quoted("a\nb") == "'a\u{FFFD}b'"

test relative_target {
  "link", "a/b"       => "a/b"
  "a/b/link", "a/c/d" => "../c/d"
  "a/b/link", "a"     => ".."
  "a/link", "a"       => "."
}

test "editors' temporary files are recognized in any folder" {
  name = each(
    "a.txt~",
    ".a.txt.swp",
    ".a.txt.swo",
    ".a.txt.swx",
    ".a.txt.swpx",
    ".swp",
    "4913",
    ".a.txt.un~",
    "#a.txt#",
    ".#a.txt",
    "a.txt.save",
    "a.txt.save.2",
    ".goutputstream-X1Y2Z3",
    ".a.txt.kate-swp",
    "a.txt___jb_tmp___",
    ".~lock.a.odt#",
  )
  expect is_editor_temporary(join(each("", "docs"), name))
}

test "ordinary names aren't taken for an editor's" {
  path = each("", "a.txt", "a.tmp", "a.bak", "movie.swf", "#1", "2024", "a~/b", "save.2", ".swift")
  expect not is_editor_temporary(path)
}
