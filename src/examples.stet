// Imagines a lesson's folder at the start and at the end, so that the judge can be asked about both
// before anything is built.

import graph { UnionFind }
import ./goals { State }
import ./lessons { Goal, Lesson }
import ./names
import ./originals { Original, Originals }
import ./snapshots { Entry, Identity, Kind, Snapshot }

const symlink_mode = 0o777  // Linux allows no other.

fn entry(inode: Int, mode: Int, take kind: Kind) -> Entry {
  Entry { identity: Identity { device: 0, inode }, mode, kind }
}

pub fn starting_folder(lesson: Lesson) -> State {
  var entries = Map<Text, Entry>(), known = Originals {}
  for path in lesson.folders {
    entries[path] = entry(entries.size, lessons.folder_mode, :folder)
  }

  for seed in lesson.files {
    entries[seed.path] = entry(entries.size, seed.mode, :file(:text(seed.text)))
    known.files.push(Original { seed: seed.path, identity: entries[seed.path].identity })
  }

  for path, seed in lesson.links { entries[path] = entries[seed.path] }
  State { snapshot: Snapshot { entries }, originals: known }
}

// A folder that meets the goals, if any can. They have to include the implied ones.
pub fn finished_folder(lesson: Lesson) -> State {
  var snapshot = Snapshot {}, known = Originals {}
  for inode, group in goals_by_file(lesson) {
    chosen = entry_for(group, inode)
    for goal in group {
      if goal.want is not :absent { snapshot.entries[goal.path] = chosen }
      if goal.want is :original(seed) {
        known.files.push(Original { seed: seed.path, identity: chosen.identity })
      }
    }
  }

  snapshot.resolve_links()
  State { snapshot, originals: known }
}

// Paths have to be one file if they're hard links, or are the same original.
fn goals_by_file(lesson: Lesson) -> List<List<Goal>> {
  var files = UnionFind.new(), by_path = Map<Text, Size>(), by_seed = Map<Text, Size>()
  for position, goal in lesson.goals {
    _ = files.union(position, by_path.get_or_insert(goal.path, position))
    if goal.want is :hard_link_to(other) {
      _ = files.union(position, by_path.get_or_insert(other, position))
    }

    if goal.want is :original(seed) {
      _ = files.union(position, by_seed.get_or_insert(seed.path, position))
    }
  }

  var groups = Map<Size, List<Goal>>()
  for position, goal in lesson.goals { groups.get_or_insert(files.find(position), []).push(goal) }
  groups.values()
}

fn entry_for(group: [Goal], inode: Int) -> Entry {
  var kind: Kind? = none, line = "", mode: Int? = none
  for goal in group {
    match goal.want {
      :folder => kind = :folder
      :original(seed) | :contents_of(seed) => kind = :file(:text(seed.text))
      :symlink_to(other) => kind = :symlink(names.relative_target(goal.path, other), :nowhere)
      :line(text) => line = text
      :mode(bits) => mode = bits
      :absent | :hard_link_to(_) | :separate_from(_) => {}
    }
  }

  // A file's text may meet a line too, though it has more whitespace at its end.
  chosen: Kind = kind else :file(:text(line))
  usual = if chosen is :folder { lessons.folder_mode } else { lessons.file_mode }
  entry(inode, if chosen is :symlink(_, _) { symlink_mode } else { mode else usual }, chosen)
}

// Sets of goals that no folder can meet together.
pub fn conflicts(lesson: Lesson) -> List<List<Goal>> {
  best = finished_folder(lesson)
  unmet = lesson.goals.filter(goal => not best.meets(goal))
  paths = Set.of(unmet.map(goal => copy goal.path))

  // A conflict over a folder is told once, and not again for what it holds.
  goals_by_file(lesson)
    .filter(
      group => group.any(goal => paths.has(goal.path) and not paths.has(names.parent(goal.path)))
    )
    .map(group => Set.of(group + group.flat_map(goal => related(lesson, goal))).keys())
}

// The goals of other paths that bear on this one.
fn related(lesson: Lesson, goal: Goal) -> List<Goal> {
  match goal.want {
    :symlink_to(target) => lesson.goals.filter(other => other.path == target)
    :folder => copy lesson.goals
      .filter(other => {
        other.want is not :absent and names.is_within(names.parent(other.path), goal.path)
      })
      .first_items(1)
    else => []
  }
}
