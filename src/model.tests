// A plain model of the practice folder, which knows what the student really did. It takes the
// commands of student.tests, and shares no logic with the coach.
import ./lessons { Goal, Lesson, Limit, Seed }

pub type Kind = file(Text) | folder | symlink(target: Text)

// `seed` is the lesson's file that this is, or that an editor saved it over.
pub data File {
  kind: Kind,
  mode: Int = 0o644,
  seed: Text? = none,
  is_saved_over: Bool = false,
  // These are cleared when it comes back into the folder.
  was_left_outside_by_a_save: Bool = false,
  was_outside_during_a_loss: Bool = false,
  rewrites: Int = 0,
}

// A name has the position of its file in `files`. What's moved out is named from `away`, and a
// backup that's kept outside is ../backup.
pub data Model {
  lesson: Lesson,
  names: Map<Text, Size> = Map(),
  files: List<File> = [],
  moves: Int = 0,
  moves_of_temporaries: Int = 0,
  has_copied: Bool = false,
  // A copy may go unnoticed if it's to or from an editor's file, or changes nothing.
  may_have_copied: Bool = false,
  // The names that were ever missing or written in place, other than during an editor's save.
  disturbed: Set<Text> = Set(),
  // Unlike Linux, the fake disk may report a write only under a name that's outside the folder. And
  // the watch may report lost events when a symbolic link that loops takes a folder's name.
  may_have_hidden_events: Bool = false,
  disturbed_unseen: Set<Text> = Set(),
  past_folders: Set<Text> = Set(),
}

const away = "../away"

pub fn is_temporary(path: Str) -> Bool { path.ends_with("~") or path.ends_with("#") }
fn is_within(path: Str, top: Str) -> Bool { path == top or path.starts_with("{top}/") }
fn is_outside(path: Str) -> Bool { path.starts_with("../") }
fn parent(path: Str) -> Str { path[..(path.find_last('/') else 0)] }

pub fn Model.new(lesson: Lesson) -> Model {
  var model = Model { lesson }
  for path in lesson.folders { model.make(path, File { kind: :folder, mode: 0o755 }) }
  for seed in lesson.files {
    model.make(seed.path, File { kind: :file(seed.text), mode: seed.mode, seed: seed.path })
  }

  for path, seed in lesson.links { model.names[path] = model.names[seed.path] }
  model
}

pub fn Model.at(self, path: Str) -> File? { @files[try @names.get(path)] }
pub fn Model.paths(self) -> List<Text> { @names.keys().filter(path => not is_outside(path)) }

// Returns none for a locked file.
fn Model.text_at(self, path: Str) -> Text? {
  file = try @at(path)
  if file.kind is :file(text) and file.mode != 0 { text } else { none }
}

fn Model.is_free(self, path: Str) -> Bool {
  not @names.has(path) and (parent(path) is "" | ".." or @at(parent(path))?.kind == :folder)
}

// Whether this is more than an editor's temporary file.
fn Model.is_students(self, path: Str) -> Bool {
  if not is_temporary(path) { return true }
  file = @at(path) else return false
  file.kind is :folder or (file.seed is not none and not file.is_saved_over)
}

fn Model.students_have(self, text: Str) -> Bool {
  @paths().any(path => @is_students(path) and @text_at(path) == text)
}

// Returns false, and changes nothing, if the command doesn't suit the files that it names.
pub fn Model.run(edit self, words: [Text]) -> Bool {
  // An editor's file may be a copy, which is the student's own once they give it another name.
  is_adopted = words is ["mv" | "ln", from, _] | ["mv-out", from] and not @is_students(from)
  @past_folders.extend(@paths().filter(path => @at(path)?.kind == :folder))
  before = @paths()
  if not @apply(words) { return false }

  @disturbed.extend(before.filter(path => not @names.has(path)))
  if is_adopted { @may_have_copied = true }
  if @past_folders.any(path => @names.has(path) and @follow("", path) is none) {
    @may_have_hidden_events = true
  }

  @follow_files_outside()
  true
}

fn Model.follow_files_outside(edit self) {
  inside = @paths().map(path => @names[path])
  for file in inside {
    @files[file].was_left_outside_by_a_save = false
    @files[file].was_outside_during_a_loss = false
  }

  if @hides_contents() { return }
  for file in @names.values().filter(named => not inside.has(named)) {
    if @lesson.files.any(seed => @files[file].seed == seed.path and @is_destroyed(seed)) {
      @files[file].was_outside_during_a_loss = true
    }
  }
}

fn Model.apply(edit self, words: [Text]) -> Bool {
  match words {
    ["mv", from, to] => return @move(from, to)
    ["mv-out", from] => return @is_free(away) and @move(from, away)
    ["mv-in", to] => return @move(away, to)
    ["exchange", one, other] => {
      if not @names.has(one) or not @names.has(other) { return false }
      if @names[one] == @names[other] { return false }  // Linux does nothing.
      if is_within(one, other) or is_within(other, one) { return false }
      @rename(one, "../aside")
      @rename(other, one)
      @rename("../aside", other)
      @moves += 1
    }
    ["cp", from, to] => {
      text = @text_at(from) else return false
      may_mend = from.ends_with(".bak") and @names.has(to)
      is_noticeable =
        @is_students(from) and not is_temporary(to) and not may_mend and @text_at(to) != text
      if @names.get(to) == @names[from] or not @write(to, text) { return false }
      @may_have_copied = true
      if is_noticeable { @has_copied = true }
    }
    ["ln", from, to] if @text_at(from) is not none and @is_free(to) => @names[to] = @names[from]
    ["ln", "-f", from, to] if @text_at(from) is not none and @text_at(to) is not none =>
      @names[to] = @names[from]
    ["ln", "-s", target, at] if @is_free(at) =>
      @make(at, File { kind: :symlink(target), mode: 0o777 })
    ["rm", path] if @names.has(path) => @names.retain((name, _) => not is_within(name, path))
    ["mkdir", path] if @is_free(path) => @make(path, File { kind: :folder, mode: 0o755 })
    // The coach can't tell a line that's typed from a copy, if one of the student's files has it.
    ["write", path, line] if not @students_have("{line}\n") => return @write(path, "{line}\n")
    ["chmod", digits, path] if @at(path)?.kind is some(:file(_)) => {
      @files[@names[path]].mode = Int(digits.parse_digits(8) else panic("a mode"))
    }
    ["vim" | "emacs" | "idea" | "sed", path, ..] => return @save(words[0], path, words.get(2))
    ["save", editor, suffix, path, ..] =>
      return @save_with_backup(editor, suffix, path, words.get(4))
    ["restore", path] => return @restore(path)
    else => return false
  }

  true
}

fn Model.make(edit self, path: Str, take file: File) {
  @names[path] = @files.size
  @files.push(file)
}

fn Model.rename(edit self, from: Str, to: Str) {
  for path in @names.keys().filter(name => is_within(name, from)) {
    file = @names.swap_remove(path) else panic("it was just listed")
    @names[to + path[from.size..]] = file
  }
}

fn Model.move(edit self, from: Str, to: Str) -> Bool {
  file = @at(from) else return false
  may_replace = file.kind is not :folder and @at(to) is some(target) and target.kind is not :folder
  if not may_replace and not @is_free(to) { return false }
  if is_within(to, from) or @names.get(to) == @names[from] { return false }

  is_restored = file.seed is not none and to != away and not is_temporary(to)
  was_students = @is_students(from) or is_restored
  @rename(from, to)
  if was_students and (from != away or @is_students(to)) {
    @moves += 1
  } else {
    @moves_of_temporaries += 1
  }

  true
}

fn Model.write(edit self, path: Str, text: Str) -> Bool {
  if @is_free(path) {
    @make(path, File { kind: :file(text) })
    return true
  }

  if @text_at(path) is none { return false }
  @files[@names[path]].kind = :file(text)
  @files[@names[path]].rewrites += 1
  linked = @names.keys().filter(name => @names[name] == @names[path])
  if linked.any(name => is_outside(name)) {
    @may_have_hidden_events = true
    @disturbed_unseen.extend(linked)
  } else {
    @disturbed.extend(linked)
  }

  true
}

fn Model.save(edit self, editor: Str, path: Str, line: Text?) -> Bool {
  before = @text_at(path) else return false
  backup = "{path}~"
  if is_temporary(path) or @at(backup)?.kind == :folder or @names.get(backup) == @names[path] {
    return false
  }

  text = if line is some(typed) { "{typed}\n" } else { before }
  if editor == "vim" { _ = @names.swap_remove(backup) }
  if editor == "emacs" {
    autosave = "#{path.cut_last('/').1 else path}#"
    if not @write(autosave, text) { return false }
    if @paths().any(name => not is_temporary(name) and @names[name] == @names[autosave]) {
      @may_have_copied = true
    }

    @names[backup] = @names[path]
  }

  // NOTES.md says that it's no save if the new file is a copy of some other one.
  is_copy = @text_at(path) != text
    and @paths().any(name => not is_temporary(name) and @text_at(name) == text)
  if is_copy { @has_copied = true } else { @files[@names[path]].is_saved_over = true }
  if is_copy and editor != "sed" {
    @moves += 1
    @disturbed.add(path)
  }

  @make(path, File { kind: :file(text), seed: if is_copy { none } else { @at(path)?.seed } })
  true
}

// It's a plain save, except that the old version may keep a name.
fn Model.save_with_backup(edit self, editor: Str, suffix: Str, path: Str, line: Text?) -> Bool {
  backup = if suffix == "outside" { "../backup" } else { "{path}{suffix}" }
  previous = copy @names.get(path) else return false
  if @at(backup)?.kind == :folder or @names.get(backup) == previous { return false }
  if not @save("sed", path, line) { return false }

  // No event reports a hard link that's made outside, so it can't be told from the student's own.
  is_link = editor == "perl" and not @names.has(backup)
  if suffix == "outside" and not is_link { @files[previous].was_left_outside_by_a_save = true }
  if editor == "vim" { _ = @names.swap_remove(backup) } else { @names[backup] = previous }
  true
}

// Whether the original or its contents are gone, and can't be moved back.
pub fn Model.is_destroyed(self, seed: Seed) -> Bool {
  paths = @recoverable_paths()
  not @has_text_at(paths, seed) or not paths.any(path => @at(path)?.seed == seed.path)
}

fn Model.restore(edit self, path: Str) -> Bool {
  seed = copy @lesson.files.first_where(file => file.path == path) else return false
  is_blocked = @paths().any(name => is_within(path, name) and @at(name)?.kind != :folder)
  if @names.has(path) or is_blocked or not @is_destroyed(seed) { return false }

  for edit file in @files {
    if file.seed == seed.path { file.seed = none }
  }

  var folder = parent(path)
  while folder != "" and not @names.has(folder) {
    @make(folder, File { kind: :folder, mode: 0o755 })
    folder = parent(folder)
  }

  @make(path, File { kind: :file(seed.text), mode: seed.mode, seed: seed.path })
  true
}

pub fn Model.has_broken(self, limit: Limit) -> Bool {
  match limit {
    :no_copies => @has_copied
    :max_moves(most) => @moves > most
    :always_whole(path) => @disturbed.has(path)
  }
}

pub fn Model.may_have_broken(self, limit: Limit) -> Bool {
  @has_broken(limit)
    or (limit is :no_copies and @may_have_copied)
    or (limit is :always_whole(path) and @disturbed_unseen.has(path))
}

pub fn Model.extras(self) -> List<Text> {
  @paths().filter(path => {
    is_ignored = is_temporary(path) and @at(path)?.kind != :folder
    not is_ignored and not @lesson.goals.any(goal => goal.path == path)
  })
}

pub fn Model.is_done(self) -> Bool {
  @extras().is_empty() and @lesson.goals.all(goal => @meets(goal))
}

fn Model.meets(self, goal: Goal) -> Bool {
  file = @at(goal.path) else return goal.want is :absent
  match goal.want {
    :absent => false
    :folder => file.kind is :folder
    :original(seed) => file.kind == :file(seed.text) and file.seed == seed.path
    :contents_of(seed) => file.kind == :file(seed.text)
    :line(line) => file.kind == :file("{line}\n")
    :hard_link_to(other) => file.kind is :file(_) and @names.get(other) == @names[goal.path]
    :separate_from(other) => @names.get(other) != @names[goal.path]
    :symlink_to(other) => file.kind is :symlink(_) and @follow("", goal.path) == other
    :mode(mode) => file.mode == mode
  }
}

pub fn Model.follow(self, from: Str, path: Str, depth: Int = 0) -> Text? {
  var reached: Text = from
  for name in path.split('/') {
    if depth == 10 or (name == ".." and reached == "") { return none }
    next: Text = if name == ".." { parent(reached) } else { "{reached}/{name}".trim_prefix("/") }
    if next != "" and (try @at(next)).kind is :symlink(target) {
      reached = try @follow(reached, target, depth + 1)
    } else {
      reached = next
    }
  }

  reached
}

fn Model.is_backup(self, path: Str) -> Bool {
  file = @names[path]
  is_temporary(path)
    or (path.ends_with(".bak")
      and @names.any((_, later) => later > file and @files[later].seed == @files[file].seed))
}

// The names outside of the originals that the student moved out.
pub fn Model.moved_out(self) -> List<Text> {
  @names.keys().filter(path => {
    file = @files[@names[path]]
    is_outside(path) and file.seed is not none and not file.was_left_outside_by_a_save
  })
}

// Adds the names outside of each intact original that has left nothing but backups behind.
pub fn Model.recoverable_paths(self) -> List<Text> {
  inside = @paths().filter(path => not @is_backup(path)).filter_map(path => @at(path)?.seed)
  outside = @moved_out().filter(path => not @files[@names[path]].was_outside_during_a_loss)
  @paths() + outside.filter(path => @lesson.files.any(seed => {
    @at(path)?.seed == seed.path and @text_at(path) == seed.text and not inside.has(seed.path)
  }))
}

// Whether all that the goals need is in these names' files.
pub fn Model.has_essentials_at(self, paths: [Text]) -> Bool {
  @lesson.goals.all(goal => match goal.want {
    :original(seed) => @has_text_at(paths, seed) and paths.any(path => @at(path)?.seed == seed.path)
    :contents_of(seed) => @has_text_at(paths, seed)
    else => true
  })
}

fn Model.has_text_at(self, paths: [Text], seed: Seed) -> Bool {
  paths.any(path => @text_at(path) == seed.text)
}

// The coach can't read a file that's locked.
pub fn Model.hides_contents(self) -> Bool { @names.any((_, file) => @files[file].mode == 0) }
