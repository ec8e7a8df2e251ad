// What a lesson is made of. The built-in ones are in catalog.stet, and lesson_files.stet reads a
// teacher's.

import ./names { quoted }

// A file that the practice folder starts with.
pub data Seed { path: Text, text: Text, mode: Int = file_mode }

// What a goal asks of its path.
pub type Want =
  | folder
  | absent
  | original(Seed)       // that very file, with its contents unchanged
  | contents_of(Seed)    // any regular file with those contents
  | line(Text)           // a regular file with this one line, which the student types
  | hard_link_to(Text)   // the same file as the one at that path
  | separate_from(Text)  // not the same file as the one at that path
  | symlink_to(Text)     // a relative symbolic link that leads to that path
  | mode(Int)

pub data Goal { path: Text, want: Want }

// A rule about how the goal is reached, which the final state can't show.
pub type Limit = no_copies | max_moves(Size) | always_whole(path: Text)

pub data Lesson {
  name: Text = "",
  file_text: Text? = none,  // A teacher's lesson has this in place of a name.
  title: Text,
  task: Text,
  folders: List<Text> = [],
  files: List<Seed>,
  links: Map<Text, Seed> = Map(),  // the other names that those files start with
  goals: List<Goal>,
  limits: List<Limit> = [],
}

pub const file_mode = 0o644
pub const folder_mode = 0o755

// What a record or a request keeps of the lesson, for `catalog.from_source`.
pub fn Lesson.source(self) -> Text { @file_text else @name }

// The file that starts at `path`.
pub fn Lesson.seed_at(self, path: Str) -> read Seed? {
  @links.get(path) else @files.first_where(seed => seed.path == path)
}

pub fn Lesson.seeds_by_path(self) -> Map<Text, Seed> {
  var seeds = Map.of(@files, seed => (copy seed.path, copy seed))
  for path, seed in @links { seeds[path] = seed }
  seeds
}

pub fn Lesson.goal_paths(self) -> Set<Text> {
  claim every path: Text {
    result.has(path) == any goal in @goals { goal.path == path }
  }

  Set.of(@goals.map(goal => copy goal.path))
}

pub fn Lesson.has_goal_at(self, path: Str) -> Bool { @goals.any(goal => goal.path == path) }

pub fn Lesson.requires(self, path: Str) -> Bool {
  @goals.any(goal => goal.path == path and goal.want is not :absent)
}

pub fn Lesson.wants(self, path: Str, want: Want) -> Bool {
  @goals.any(goal => goal.path == path and goal.want == want)
}

pub fn Lesson.wants_file_at(self, path: Str) -> Bool {
  @goals.any(goal => goal.path == path and goal.want.is_for_a_file())
}

pub fn Want.is_for_a_file(self) -> Bool {
  self is :original(_) | :contents_of(_) | :line(_) | :hard_link_to(_)
}

pub fn Limit.statement(self) -> Text {
  match self {
    :no_copies => "Don't copy any file."
    :max_moves(most) => "Use at most {most.with_noun("move")}."
    :always_whole(path) => "{quoted(path)} must never be missing or be written to in place."
  }
}

// All that the student will be judged by.
pub fn Lesson.briefing(self) -> Text {
  var text = "{@title}\n\n{@task}\n\nLimits:\n"
  for limit in @limits { text.add("- {limit.statement()}\n") }
  text + "- Keep the other files' names and contents, and leave nothing extra behind.\n"
}
