// Makes a Lesson from a teacher's file, or says what's wrong with it. README.md has the format.

import io
import ./default_texts { DefaultTexts }
import ./endings
import ./examples
import ./lessons { Goal, Lesson, Seed }
import ./names { quoted }
import ./statements { Malformed, Statement }

const max_file_bytes = 64 * 1024

// `line` is none if no one line is at fault.
pub data Flaw { line: Int? = none, reason: Text }
pub data InvalidLesson { flaws: List<Flaw> }

data Line { number: Int, statement: Statement }

// It remembers the lines that it drops, so that no other is blamed for their lack.
type Reader {
  flaws: List<Flaw> = [],
  refused: List<List<Text>> = [],  // their words, as far as they could be read
  doubtful: List<Text> = [],       // the paths that they were about
}

pub fn read(path: Path) -> Lesson {
  file = io.read(path, max_file_bytes) catch e {
    reason = if e.reason is :too_large { "it's over 64 KiB" } else { "{e.reason}" }
    fail InvalidLesson { flaws: [Flaw { reason }] }
  }

  parse(file)
}

// An attempt's lesson may date from when a `separate` goal could name any second path, so it's read
// back without `checks_separate_goals`.
pub fn parse(file: [u8], checks_separate_goals: Bool = true) -> Lesson {
  // There's something to do, and some folder passes.
  claim if succeeds {
    not examples.starting_folder(result).completes(result)
      and examples.finished_folder(result).completes(result)
  }

  var reader = Reader {}
  lines = reader.read_lines(file.strip_prefix("\u{FEFF}") else file)
  var lesson = Lesson {
    file_text: file.utf8(),
    title: reader.title(lines),
    task: reader.task(lines),
    files: [],
    goals: [],
  }

  reader.add_start(lines, edit lesson)
  reader.add_goals_and_limits(lines, edit lesson)
  endings.add_implied_goals(edit lesson)
  reader.check_against_ending(lines, lesson, checks_separate_goals)

  if not reader.flaws.is_empty() {
    fail InvalidLesson { flaws: reader.flaws.sorted_by(flaw => flaw.line else Int.max_value()) }
  }

  // These wait for a whole lesson, since a line that was dropped changes what's implied.
  if examples.starting_folder(lesson).completes(lesson) {
    fail InvalidLesson { flaws: [Flaw { reason: "the starting folder already meets every goal" }] }
  }

  if not examples.finished_folder(lesson).completes(lesson) {
    fail InvalidLesson { flaws: examples.conflicts(lesson).map(goals => conflict_flaw(goals)) }
  }

  lesson
}

fn conflict_flaw(goals: [Goal]) -> Flaw {
  asked = goals.map(goal => "{quoted(goal.path)} {endings.describe(goal)}")
  Flaw { reason: "no folder can meet these goals together: {asked.join("; ")}" }
}

fn Reader.refuse(edit self, line: Int?, reason: Str) { @flaws.push(Flaw { line, reason }) }

fn Reader.has_refused(self, start: [Text]) -> Bool {
  @refused.any(words => words.first_items(start.size) == start)
}

fn Reader.read_lines(edit self, file: [u8]) -> List<Line> {
  var lines = List<Line>()
  for index, line in file.split('\n').list() {
    var words = List<Text>()
    found = read_statement(line.strip_suffix("\r") else line, edit words) catch e {
      if words is ["folder" | "file" | "link" | "goal", path, ..] { @doubtful.push(path) }
      @refused.push(words)
      @refuse(index + 1, e.reason)
      continue
    }

    if found is some(statement) { lines.push(Line { number: index + 1, statement }) }
  }

  lines
}

fn read_statement(line: [u8], edit words: List<Text>) -> Statement? {
  is_skipped = line.trim() is [] | ['#', ..]
  if not is_skipped { statements.split(line.utf8_lossy(), edit words) }
  if line.utf8() is none { fail Malformed { reason: "the line isn't UTF-8" } }
  if is_skipped { none } else { statements.parse(words) }
}

fn Reader.title(edit self, lines: [Line]) -> Text {
  var title: Text? = none
  for line in lines {
    :title(text) = line.statement else continue
    if title is none { title = text } else { @refuse(line.number, "there's a title already") }
  }

  if title is none and not @has_refused(["title"]) { @refuse(none, "there's no title") }
  title else ""
}

fn Reader.task(edit self, lines: [Line]) -> Text {
  tasks = lines.filter_map(line => if line.statement is :task(text) { copy text } else { none })
  if tasks.is_empty() and not @has_refused(["task"]) { @refuse(none, "there's no task") }
  tasks.join("\n")
}

fn Reader.add_start(edit self, lines: [Line], edit lesson: Lesson) {
  @check_clashes(lines)
  @check_texts(lines)

  var folders = List<Text>(), texts = DefaultTexts.avoiding(lines.map(line => copy line.statement))
  for line in lines {
    if line.statement is :folder(path) { folders.push(path) }
    if line.statement is :file(path, text, mode) {
      lesson.files.push(Seed { path, text: text else texts.next(), mode })
    }
  }

  paths = lines.filter_map(line => line.starting_path())
  lesson.folders = Set.of(folders + names.folders_above(paths)).keys().sorted()
  for line in lines {
    if line.statement is :link(path, start)
        and @find_start(lesson, line.number, path, start) is some(seed) {
      lesson.links[path] = seed
    }
  }
}

fn Line.starting_path(self) -> Text? {
  if @statement is :folder(path) | :file(path, _, _) | :link(path, _) { path } else { none }
}

fn Reader.check_clashes(edit self, lines: [Line]) {
  var file_lines = Map<Text, Int>()
  for line in reverse lines {
    if line.statement is :file(path, _, _) | :link(path, _) { file_lines[path] = line.number }
  }

  for line in lines {
    path = line.starting_path() else continue
    for taken in names.folders_above([path]) + [copy path] {
      if file_lines.get(taken) is some(other) and other != line.number {
        @refuse(
          max(line.number, other),
          "{quoted(path)} on line {line.number} clashes with the file {quoted(taken)} on line {other}",
        )
        break
      }
    }
  }
}

// The coach tells copies, and lost contents, by their text.
fn Reader.check_texts(edit self, lines: [Line]) {
  texts = lines.filter_map(line => {
    if line.statement is :file(_, some(text), _) { (line.number, copy text) } else { none }
  })

  for (number, text) in texts {
    holder = texts.first_where(((other, longer)) => other != number and longer.contains(text))
    if holder is some((other, _)) {
      @refuse(number, "this file's text is contained in that of the file on line {other}")
    }
  }
}

fn Reader.find_start(edit self, lesson: Lesson, line: Int, path: Str, start: Str) -> Seed? {
  if lesson.files.first_where(file => file.path == start) is some(seed) { return seed }

  @doubtful.push(path)
  if not @has_refused(["file", start]) {
    @refuse(line, "no file statement has the path {quoted(start)}")
  }

  none
}

fn Reader.add_goals_and_limits(edit self, lines: [Line], edit lesson: Lesson) {
  for line in lines {
    match line.statement {
      :goal(goal) => lesson.goals.push(goal)
      :original(path, start) => if @find_start(lesson, line.number, path, start) is some(seed) {
        lesson.goals.push(Goal { path, want: :original(seed) })
      }
      :contents(path, start) => if @find_start(lesson, line.number, path, start) is some(seed) {
        lesson.goals.push(Goal { path, want: :contents_of(seed) })
      }
      :limit(limit) => { _ = lesson.limits.push_unique(limit) }
      :title(_) | :task(_) | :folder(_) | :file(_, _, _) | :link(_, _) => {}
    }
  }
}

// Refuses the lines that don't suit what their paths are at the end.
fn Reader.check_against_ending(
  edit self,
  lines: [Line],
  lesson: Lesson,
  checks_separate_goals: Bool,
) {
  for line in lines {
    is_separate_goal = line.statement is :goal(Goal { want: :separate_from(_), .. })
    if is_separate_goal and not checks_separate_goals { continue }
    (path, reason) = misfit(lesson, line.statement) else continue
    is_in_doubt = @doubtful.has(path)
      or (not lesson.has_goal_at(path) and @doubtful.any(other => names.is_within(other, path)))
    if not is_in_doubt { @refuse(line.number, "{quoted(path)} {reason}") }
  }
}

fn misfit(lesson: Lesson, statement: Statement) -> (Text, Text)? {
  match statement {
    :limit(:always_whole(path)) if lesson.seed_at(path) is none or not lesson.wants_file_at(path) =>
      (path, "has to be a file at both the start and the end to stay whole")
    :goal(Goal { path, want: :mode(mode) })
      if (mode & 0o100) == 0 and lesson.wants(path, :folder) =>
        (path, "is a folder, and this mode stops its owner from entering it")
    :goal(Goal { want: :hard_link_to(path) | :symlink_to(path), .. })
      if not lesson.has_goal_at(path) =>
        (path, "would be extra at the end, since it's no starting path and has no goal")
    :goal(Goal { want: :separate_from(path), .. }) if not lesson.requires(path) =>
      (path, "isn't required at the end, so any file could be separate from it")
    else => none
  }
}
