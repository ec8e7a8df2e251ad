fn words_of(line: Str) -> List<Text> {
  var words = List<Text>()
  split(line, edit words)
  words
}

fn read(line: Str) -> Statement { parse(words_of(line)) }

fn complaint(line: Str) -> Text {
  _ = read(line) catch e { return e.reason }
  "accepted"
}

expect words_of(`  a "b c"  "" "\n\"\\" d\n #e `) == ["a", "b c", "", "\n\"\\", "d\\n", "#e"]

test "words read back as they were written" (texts: List<Text>) {
  expect words_of(texts.map(text => word_for(text)).join(" ")) == texts
}

test "each kind of statement is read" {
  expect read(`title "Café au lait"`) == :title("Café au lait") and read(`task ""`) == :task("")
  expect read("folder a/b") == :folder("a/b") and read("link b a") == :link("b", "a")
  expect read("file a") == :file("a", none, 0o644)
    and read("file a 600") == :file("a", "600", 0o644)
  expect read(`file a "x\n" 400`) == :file("a", "x\n", 0o400)
  expect read("goal b original a") == :original("b", "a")
  expect read("goal b contents a") == :contents("b", "a")
  expect read("goal b symlink a") == :goal(Goal { path: "b", want: :symlink_to("a") })
  expect read("limit max-moves 0") == :limit(:max_moves(0))
}

test "a line that's wrong in itself is refused, with the reason" {
  (line, reason) = each(
    ("files a", "'files' isn't title"),
    ("file\ta", "isn't title"),
    ("title Two words", "in double quotes"),
    ("file a b 644 c", "expected file"),
    ("link a", "expected link"),
    ("goal a", "expected goal"),
    ("goal a original", "expected goal"),
    ("limit none", "expected limit"),
    (`task "open`, "isn't closed"),
    (`task "a\tb"`, "only escapes"),
    (`file a/"b c"`, "whole word"),
    (`file "a"b`, "whole word"),
    (`task "a\nb"`, "control"),
    ("title \u{1b}[2J", "control"),
    ("folder a\u{9b}", "control"),
    (`file a ""`, "empty"),
    ("file a x 0644", "octal"),
    ("file a x 648", "octal"),
    ("file a x 377", "from reading"),
    ("goal a mode 200", "from reading 'a'"),
    (`goal a line "x\n"`, "whitespace"),
    ("goal a separate a", "itself"),
    ("goal a symlink a", "itself"),
    ("limit max-moves -1", "number of moves"),
    ("limit max-moves 99999999999999999999", "number of moves"),
  )
  expect complaint(line).contains(reason)
}

test "a bad path is refused wherever it stands" {
  path = each("/etc", `""`, "a//b", "a/", ".", "a/./b", "../x", "a/..", "a~", "4913/a", "d/.a.swp")
  form = each(
    "folder @",
    "file @",
    "link @ a",
    "link a @",
    "goal @ absent",
    "goal @ original a",
    "goal a contents @",
    "goal a hard-link @",
    "goal a separate @",
    "goal a symlink @",
    "limit whole @",
  )
  expect read(form.replace("@", path)) fails Malformed { .. }
  expect read(form.replace("@", "d/...")) succeeds
}

test "each size may be reached but not passed" {
  (start, room) = each(
    ("folder ", 255),
    ("folder {"d/".repeat(2000)}", 95),
    ("file a ", 256),
    ("goal a line ", 4096),
    ("goal {"d/".repeat(1360)}link symlink ", 15),
  )
  expect complaint(start + "x".repeat(room)) == "accepted"
  expect complaint(start + "x".repeat(room + 1)).contains("over")
}
