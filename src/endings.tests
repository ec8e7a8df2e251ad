import ./teacher

fn ending(statements: Str) -> Text { summary(teacher.lesson(statements)).join("; ") }

test "the folders above what's required are required, but not those above what's absent" {
  expect ending("goal a/b/c line x; goal d/e absent")
    == "a is a folder; a/b is a folder; a/b/c has just the line 'x'; d/e is gone"
}

test "everything below an absent path has to go" {
  expect ending("file d/e/x; link d/y d/e/x; file dd; goal d absent")
    == "d is gone; d/e is gone; d/e/x is gone; d/y is gone; dd keeps its contents"
}

test "the START of an original has to go, unless it has a goal of its own" {
  moved = "c is the original 'a'"
  expect ending("file a; goal c original a") == "a is gone; {moved}"
  expect ending("file a; goal c original a; goal a mode 600")
    == "a has mode 600 and keeps its contents; {moved}"
  expect ending("file a; goal c original a; goal a symlink c")
    == "a is a relative symbolic link to 'c'; {moved}"
  expect ending("file a; link b a; goal c original a")
    == "a is gone; b has the contents that 'a' starts with; {moved}"
}

test "any other starting path stays, unless it has a goal other than mode or separate" {
  expect ending("folder d; goal d mode 700") == "d has mode 700 and is a folder"
  expect ending("file a; link b a; goal b separate a")
    == "a keeps its contents; b is separate from 'a' and has the contents that 'a' starts with"
  expect ending("file a; file b; goal b hard-link a")
    == "a keeps its contents; b is a hard link to 'a'"
}

expect ending("goal d folder; goal d folder; goal d/e folder") == "d is a folder; d/e is a folder"
