// Reads and writes the lines of a lesson file, and refuses one that's wrong in itself.

import system
import ./lessons { Goal, Lesson, Limit, Want }
import ./names { quoted }
import ./survey

// Linux's limits on one name, and on a path or a symbolic link's target.
const max_name_bytes = 255
pub const max_path_bytes = 4095

pub type Statement =
  | title(Text)
  | task(Text)
  | folder(path: Text)
  | file(path: Text, text: Text?, mode: Int)
  | link(path: Text, start: Text)
  | goal(Goal)
  // These two become goals once their START has been found.
  | original(path: Text, start: Text)
  | contents(path: Text, start: Text)
  | limit(Limit)

pub data Malformed { reason: Text }

fn malformed(reason: Str) -> Malformed { Malformed { reason } }

// If it fails, `words` has those that came before the fault.
pub fn split(line: Str, edit words: List<Text>) {
  var rest = line.char_list().reversed()
  while rest.last() is some(next) {
    if next == ' ' {
      _ = rest.pop()
      continue
    }

    words.push(if next == '"' { pop_quoted_word(edit rest) } else { pop_plain_word(edit rest) })
    if rest.last() is some(after) and after != ' ' {
      fail malformed("double quotes have to go around a whole word")
    }
  }
}

fn pop_plain_word(edit rest: List<Char>) -> Text {
  var word = ""
  while rest.last() is some(next) and next is not ' ' | '"' {
    word.push_char(next)
    _ = rest.pop()
  }

  word
}

fn pop_quoted_word(edit rest: List<Char>) -> Text {
  _ = rest.pop()
  var word = ""
  while rest.pop() is some(next) {
    match next {
      '"' => return word
      '\\' => word.push_char(match rest.pop() {
        some('n') => '\n'
        some('"') => '"'
        some('\\') => '\\'
        else => fail malformed(`the only escapes are \n, \" and \\`)
      })
      else => word.push_char(next)
    }
  }

  fail malformed("a double quote isn't closed")
}

pub fn parse(words: [Text]) -> Statement {
  require not words.is_empty()

  match words {
    ["title", text] => :title(printable(text))
    ["task", text] => :task(printable(text))
    ["folder", path] => :folder(parse_path(path))
    ["file", path] => :file(parse_path(path), none, lessons.file_mode)
    ["file", path, text] => :file(parse_path(path), parse_text(text), lessons.file_mode)
    ["file", path, text, mode] => :file(parse_path(path), parse_text(text), parse_mode(mode, path))
    ["link", path, start] => :link(parse_path(path), parse_path(start))
    ["goal", path, "original", start] => :original(parse_path(path), parse_path(start))
    ["goal", path, "contents", start] => :contents(parse_path(path), parse_path(start))
    ["goal", path, ..] => :goal(parse_goal(parse_path(path), words[2..]))
    ["limit", "no-copies"] => :limit(:no_copies)
    ["limit", "max-moves", digits] => :limit(:max_moves(parse_count(digits)))
    ["limit", "whole", path] => :limit(:always_whole(parse_path(path)))
    else => fail misused(words[0])
  }
}

fn misused(keyword: Str) -> Malformed {
  malformed(match keyword {
    "title" | "task" => "expected {keyword} TEXT, in double quotes if it has spaces"
    "folder" => "expected folder PATH"
    "file" => "expected file PATH [TEXT [MODE]]"
    "link" => "expected link PATH START"
    "goal" => "expected goal PATH, and then folder, absent, original START, contents START, "
      + "line TEXT, hard-link PATH, separate PATH, symlink PATH or mode MODE"
    "limit" => "expected limit no-copies, limit max-moves N or limit whole PATH"
    else => "{quoted(keyword)} isn't title, task, folder, file, link, goal or limit"
  })
}

fn parse_goal(path: Str, words: [Text]) -> Goal {
  want: Want = match words {
    ["folder"] => :folder
    ["absent"] => :absent
    ["line", text] => :line(parse_line(text))
    ["hard-link", other] => :hard_link_to(parse_path(other))
    ["separate", other] => :separate_from(parse_path(other))
    ["symlink", other] => :symlink_to(parse_path(other))
    ["mode", mode] => :mode(parse_mode(mode, path))
    else => fail misused("goal")
  }

  match want {
    :separate_from(other) if other == path =>
      fail malformed("{quoted(path)} can't be separate from itself")
    :symlink_to(other) if other == path => fail malformed("{quoted(path)} can't lead to itself")
    :symlink_to(other) if names.relative_target(path, other).size > max_path_bytes =>
      fail malformed("the link's relative target would be over {max_path_bytes} bytes")
    else => Goal { path, want }
  }
}

fn printable(text: Str) -> Text {
  if text.chars.any(char => Int(char) is 0..=0x1f | 0x7f..=0x9f) {
    fail malformed("{quoted(text)} has a control character")
  }

  text
}

fn parse_path(word: Str) -> Text {
  if word.size > max_path_bytes { fail malformed("a path is over {max_path_bytes} bytes long") }
  if word.starts_with("/") { fail malformed("{quoted(word)} is an absolute path") }
  for name in word.split('/') {
    if name is "" | "." | ".." { fail malformed("{quoted(word)} has an empty, . or .. part") }
    if name.size > max_name_bytes { fail malformed("a name is over {max_name_bytes} bytes long") }
    if names.is_editor_temporary(name) {
      fail malformed("{quoted(word)} has an editor's temporary name")
    }
  }

  // A snapshot escapes a few private-use characters, and a goal has to spell them as it does.
  system.decode_file_name(printable(word))
}

fn parse_text(text: Str) -> Text {
  if text.is_empty() { fail malformed("a file's text can't be empty") }
  if text.size > survey.start_bytes {
    fail malformed("a file's text can't be over {survey.start_bytes} bytes")
  }

  text
}

fn parse_line(text: Str) -> Text {
  if text.trim_end() != text {
    fail malformed("a line that ends in whitespace never matches, since a file's is ignored")
  }

  if text.size > survey.max_text_bytes {
    fail malformed("a line of over {survey.max_text_bytes} bytes never matches")
  }

  text
}

fn parse_mode(digits: Str, path: Str) -> Int {
  mode = digits.parse_digits(8)
  if digits.size == 3 and mode is some(bits) {
    if (bits & 0o400) == 0 {
      fail malformed("mode {digits} stops the owner from reading {quoted(path)}")
    }

    return bits
  }

  fail malformed("{quoted(digits)} isn't a mode of three octal digits")
}

fn parse_count(digits: Str) -> Size {
  if digits.parse_digits(10) is some(number) and Size.of(number) is some(count) { return count }
  fail malformed("{quoted(digits)} isn't a number of moves")
}

// It states every goal, even one that would be implied, since their order is that of the hints.
pub fn lines_for(lesson: Lesson) -> List<Text> {
  var lines: List<Text> = ["title {word_for(lesson.title)}"]
  for line in lesson.task.split('\n') { lines.push("task {word_for(line)}") }

  lines.push("")
  for path in lesson.folders { lines.push("folder {word_for(path)}") }
  for seed in lesson.files {
    lines.push("file {word_for(seed.path)} {word_for(seed.text)} {seed.mode.to_radix(8, 3)}")
  }

  for path, seed in lesson.links { lines.push("link {word_for(path)} {word_for(seed.path)}") }

  lines.push("")
  for goal in lesson.goals {
    lines.push("goal {word_for(goal.path)} {words_for_want(goal.want)}")
  }

  for limit in lesson.limits { lines.push("limit {words_for_limit(limit)}") }
  lines
}

fn words_for_want(want: Want) -> Text {
  match want {
    :folder => "folder"
    :absent => "absent"
    :original(seed) => "original {word_for(seed.path)}"
    :contents_of(seed) => "contents {word_for(seed.path)}"
    :line(line) => "line {word_for(line)}"
    :hard_link_to(other) => "hard-link {word_for(other)}"
    :separate_from(other) => "separate {word_for(other)}"
    :symlink_to(other) => "symlink {word_for(other)}"
    :mode(mode) => "mode {mode.to_radix(8, 3)}"
  }
}

fn words_for_limit(limit: Limit) -> Text {
  match limit {
    :no_copies => "no-copies"
    :max_moves(most) => "max-moves {most}"
    :always_whole(path) => "whole {word_for(path)}"
  }
}

fn word_for(text: Str) -> Text {
  escaped = text.replace("\\", "\\\\").replace("\"", "\\\"").replace("\n", "\\n")
  if escaped == text and not text.is_empty() and not text.has(' ') { text } else { "\"{escaped}\"" }
}
