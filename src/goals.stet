// Compares the practice folder with a lesson's goals.

import ./lessons { Goal, Lesson, Seed }
import ./originals { Originals }
import ./snapshots { Entry, Snapshot }

// All that can be known without the events. `moved_out` has the seeds whose original is known to
// exist still, outside the practice folder.
pub data State { snapshot: Snapshot, originals: Originals, moved_out: List<Text> = [] }

pub fn State.at(self, path: Str) -> read Entry? { @snapshot.entries.get(path) }

pub fn State.is_original(self, entry: Entry, seed: Seed) -> Bool {
  entry.kind is :file(_) and @originals.is_file_of(seed.path, entry.identity)
}

// Asking `is_original` of each entry would go through all the originals each time.
pub fn State.names_of_original(self, seed: Seed) -> List<Text> {
  claim every path in result { @at(path) is some(entry) and @is_original(entry, seed) }
  claim every path, entry in @snapshot.entries {
    if @is_original(entry, seed) { result.has(path) }
  }

  own = @originals.files.filter(file => file.seed == seed.path)
  var paths = List<Text>()
  for path, entry in @snapshot.entries {
    if entry.kind is :file(_) and own.any(file => file.identity.is_same_file(entry.identity)) {
      paths.push(path)
    }
  }

  paths
}

pub fn State.meets(self, goal: Goal) -> Bool {
  entry = @at(goal.path) else return goal.want is :absent
  match goal.want {
    :absent => false
    :folder => entry.kind is :folder
    :original(seed) => @is_original(entry, seed) and entry.text() == seed.text
    :contents_of(seed) => entry.text() == seed.text
    // Editors differ on how they end the last line.
    :line(line) => entry.text() is some(text) and text.trim_end() == line
    :hard_link_to(other) => entry.kind is :file(_) and @is_named(entry, other)
    :separate_from(other) => not @is_named(entry, other)
    :symlink_to(other) => entry.kind is :symlink(_, :inside(destination)) and destination == other
    :mode(mode) => entry.mode == mode
  }
}

// Whether `path` is one of the names of the entry's file.
pub fn State.is_named(self, entry: Entry, path: Str) -> Bool {
  @at(path) is some(other) and other.identity.is_same_file(entry.identity)
}

// Whether the lesson has no place for this entry.
pub fn is_extra(goal_paths: Set<Text>, path: Str, entry: Entry) -> Bool {
  not entry.is_editors(path) and not goal_paths.has(path)
}

pub spec fn State.is_goal_of(self, lesson: Lesson) -> Bool {
  not @snapshot.is_partial
    and (every goal in lesson.goals { @meets(goal) })
    and every path, entry in @snapshot.entries {
      entry.is_editors(path) or any goal in lesson.goals { goal.path == path }
    }
}

pub fn State.completes(self, lesson: Lesson) -> Bool {
  claim result == @is_goal_of(lesson)

  goal_paths = lesson.goal_paths()
  not @snapshot.is_partial
    and lesson.goals.all(goal => @meets(goal))
    and not @snapshot.entries.any((path, entry) => is_extra(goal_paths, path, entry))
}

// Something that a goal needs, and that no step inside the folder can bring back. It's named by the
// path that it started at.
pub type Loss = file(Text) | contents(Text)

pub fn Loss.path(self) -> Str {
  match self {
    :file(path) | :contents(path) => path
  }
}

pub fn State.loss_for(self, goal: Goal) -> Loss? {
  if @meets(goal) { return none }  // This only saves searching the folder.
  match goal.want {
    :original(seed) if @has_lost_file(seed) => :file(seed.path)
    :original(seed) | :contents_of(seed) if @has_lost_contents(seed) => :contents(seed.path)
    else => none
  }
}

fn State.may_be_out_of_sight(self, seed: Seed) -> Bool {
  @snapshot.is_partial or @moved_out.has(seed.path)
}

pub fn State.has_lost_file(self, seed: Seed) -> Bool {
  not @may_be_out_of_sight(seed) and @names_of_original(seed).is_empty()
}

// An editor's backup is as good as any other file here, and so is one that has only been added to.
pub fn State.has_lost_contents(self, seed: Seed) -> Bool {
  not @may_be_out_of_sight(seed) and not @may_hold_contents(seed)
}

pub fn State.may_hold_contents(self, seed: Seed) -> Bool {
  @snapshot.is_partial or @snapshot.entries.any((_, entry) => may_hold(entry, seed))
}

fn may_hold(entry: Entry, seed: Seed) -> Bool {
  entry.kind is :file(:unreadable) or entry.includes(seed.text)
}

// `made` has the seed's new file, and the folders above it in case they're missing.
pub fn State.with_restored(self, seed: Seed, made: Snapshot) -> State {
  var state = copy self
  for path, entry in made.entries { _ = state.snapshot.entries.get_or_insert(path, entry) }
  state.snapshot.resolve_links()
  state.originals.renew(seed.path, made.entries[seed.path].identity)
  state
}
