import ./teacher

fn flaws(file: [u8]) -> List<Flaw> {
  _ = parse(file) catch e { return e.flaws }
  []
}

// A flaw that has no line is given as 0.
fn faulted(statements: Str) -> List<Int> {
  flaws(teacher.file(statements)).map(flaw => flaw.line else 0)
}

test "a lesson has what its file states" {
  lesson = parse(teacher.sort_lesson + "task Now.\nlink d/e/bill \"inbox/gas bill.txt\"")
  bill = Seed { path: "inbox/gas bill.txt", text: "Gas: 40\n", mode: 0o644 }
  expect lesson.title == "Sort the inbox" and lesson.task == "Move the bill into papers/2026.\nNow."
  expect lesson.folders == ["d", "d/e", "inbox"] and lesson.limits == [:no_copies]
  expect lesson.files[0] == bill and lesson.links["d/e/bill"] == bill
}

test "order, line endings, comments and blank lines make no difference" {
  lines = teacher.sort_lesson.lines().reversed().join("\r\n \t\r\n# a \"comment\r\n  ")
  expect endings.summary(parse("\u{FEFF}{lines}")) == endings.summary(parse(teacher.sort_lesson))
}

test "a title and a task are needed" {
  expect flaws("") == [Flaw { reason: "there's no title" }, Flaw { reason: "there's no task" }]
  expect faulted("goal d folder; title Another") == [3]
}

test "every line that's wrong is reported in one run" {
  wrong =
    "file ../x; fiel a; link b c; goal e original f; limit whole d; goal d mode 600; file d/x~"
  expect faulted("{wrong}; folder d") == [1, 2, 3, 4, 5, 6, 7]
  expect flaws(concat(["title caf", [0xe9], "\n#", [0xff], "\nfile"])).map(flaw => flaw.line else 0)
    == [1, 2, 3, 0]
}

test "a line isn't blamed for another's fault" {
  expect faulted(`file d/a ""; goal b contents d/a; limit whole d/a; goal s symlink d`) == [1]
  expect faulted("goal b original typo; goal c hard-link b") == [1]
  expect flaws("title Two words\ntask \"open").map(flaw => flaw.line else 0) == [1, 2]
}

test faulted {
  "goal z folder; file a; file a"                                     => [3]
  "goal z folder; folder a; file a"                                   => [3]
  "goal z folder; file a; file a/b/c"                                 => [3]
  "goal z folder; folder a/b; file a"                                 => [3]
  "goal z folder; file a; link a a"                                   => [3]
  "goal z folder; file a; link b a; folder b/c"                       => [4]
  "goal z folder; folder a; folder a; file a/b"                       => []
  "goal z folder; file a; link b a; link c b"                         => [4]
  "goal z folder; folder a; goal b contents a"                        => [3]
  "goal z folder; file a cat; file b cats"                            => [2]
  "goal z folder; file a cat; file b cat"                             => [2, 3]
  "goal z folder; file a e; file b; file c"                           => []
  "goal d/e folder; goal d mode 644"                                  => [2]
  "folder d; goal d mode 500"                                         => []
  "folder d; goal d line x; goal d mode 644"                          => []
  "goal a hard-link b; goal c symlink d; goal e separate f"           => [1, 2, 3]
  "file a; goal b original a; limit whole a; limit whole b; limit whole c" => [3, 4, 5]
  "file a; file b; goal a symlink b; limit whole a"                   => [4]
  "file d/a; goal d absent; limit whole d/a"                          => [3]
  "file a; link d/b a; goal a line x; limit whole a; limit whole d/b" => []
}

fn reasons(statements: Str) -> List<Text> {
  flaws(teacher.file(statements)).map(flaw => copy flaw.reason)
}

test "a lesson with nothing to do is refused" {
  goals = each("", "goal a mode 644", "goal c absent", "goal a original a", "goal d mode 755")
  expect reasons("file a; link b a; folder d; {goals}")
    == ["the starting folder already meets every goal"]
}

test "goals that conflict are refused, and their paths are named" {
  (goals, paths) = each(
    ("goal c hard-link a; goal c hard-link b", "a b c"),
    ("goal c original a; goal d original a; goal c separate d", "c d"),
    ("goal d absent; goal d/x contents a", "d d/x"),
    ("goal a/x/y folder", "a a/x/y"),
    ("goal a/x original a", "a a/x"),
    ("file d/x; goal d line x", "d d/x"),
    ("file d/e/x; goal d absent; goal d/e/x mode 600", "d d/e/x"),
    ("goal c hard-link a; goal d hard-link c; goal d mode 600; goal a mode 640", "a c d"),
    ("goal c original a; goal d hard-link a", "a d"),
    ("goal c hard-link d; goal d folder", "c d"),
    ("goal c symlink d; goal d symlink a", "c d"),
    ("goal c symlink a; goal a absent", "a c"),
    ("goal c symlink a; goal c mode 644", "c"),
    ("goal c contents a; goal c line x", "c"),
  )
  [reason] = reasons("file a; file b; {goals}") else panic("there's one conflict")
  expect reason.starts_with("no folder can meet")
  for path in paths.words() { expect reason.contains("'{path}' ") }
}

expect reasons("goal a folder; goal a absent; goal b line x; goal b line y").size == 2

test "goals that only seem to conflict are accepted" {
  goals = each(
    "goal c contents a; goal c line x",
    "goal c original a; goal d original a",
    "goal c contents a; goal c separate a; goal c mode 600; goal a mode 640",
    "goal a/x original a; goal a folder",
    "goal d/link symlink d; goal d/link mode 777",
    "goal c hard-link d; goal d hard-link c",
  )
  expect reasons(`file a "x\n"; ` + goals) == []
}
