// All that a teacher's lesson asks of the folder at the end, whether it's stated or implied.

import ./lessons { Goal, Lesson }
import ./names { quoted }

// Adds the goals that a teacher needn't state, after those that the lesson has.
pub fn add_implied_goals(edit lesson: Lesson) {
  var goals = Set.of(lesson.goals + fates_of_starting_paths(lesson))
  required = goals.filter_map(goal => if goal.want is :absent { none } else { copy goal.path })
  for path in names.folders_above(required) { goals.add(Goal { path, want: :folder }) }
  lesson.goals = goals.keys()
}

fn fates_of_starting_paths(lesson: Lesson) -> List<Goal> {
  var named = Set<Text>(), changed = Set<Text>(), gone = Set<Text>(), moved = Set<Text>()
  for goal in lesson.goals {
    named.add(goal.path)
    if goal.want is not :mode(_) | :separate_from(_) { changed.add(goal.path) }
    if goal.want is :absent { gone.add(goal.path) }
    if goal.want is :original(seed) { moved.add(seed.path) }
  }

  // In sorted order, a folder's fate is known before that of what it holds.
  seeds = lesson.seeds_by_path()
  var fates = List<Goal>()
  for path in (lesson.folders + seeds.keys()).sorted() {
    if gone.has(names.parent(path)) or (moved.has(path) and not named.has(path)) {
      gone.add(path)
      fates.push(Goal { path, want: :absent })
    } else if not changed.has(path) {
      fates.push(Goal {
        path,
        want: if seeds.get(path) is some(seed) { :contents_of(seed) } else { :folder },
      })
    }
  }

  fates
}

// One line for each path, sorted.
pub fn summary(lesson: Lesson) -> List<Text> {
  by_path = lesson.goals.group_by(goal => copy goal.path)
  by_path.keys().sorted().map(path => {
    "{path} {by_path[path].map(goal => describe(goal)).join(" and ")}"
  })
}

// Completes a sentence that begins with the goal's path.
pub fn describe(goal: Goal) -> Text {
  match goal.want {
    :folder => "is a folder"
    :absent => "is gone"
    :original(seed) => "is the original {quoted(seed.path)}"
    :contents_of(seed) if seed.path == goal.path => "keeps its contents"
    :contents_of(seed) => "has the contents that {quoted(seed.path)} starts with"
    :line(line) => "has just the line {quoted(line.replace("\n", "\\n"))}"
    :hard_link_to(other) => "is a hard link to {quoted(other)}"
    :separate_from(other) => "is separate from {quoted(other)}"
    :symlink_to(other) => "is a relative symbolic link to {quoted(other)}"
    :mode(mode) => "has mode {mode.to_radix(8, 3)}"
  }
}
