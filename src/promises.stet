// The harms that a verdict or a restore must never do, for any lesson and any folder. They're
// stated from the snapshot's own fields, and not by the judge's helpers.

import ./goals { State }
import ./judge { History, verdict }
import ./lessons { Goal, Lesson, Seed }
import ./names
import ./restores
import ./snapshots { Entry, Identity }

pub proof fn a_copy_never_passes_for_a_hard_link(
  lesson: Lesson,
  state: State,
  history: History,
  goal: Goal,
) {
  require lesson.goals.has(goal)
  require verdict(lesson, state, history) is :passed

  claim if goal.want is :hard_link_to(path) {
    state.snapshot.entries.get(goal.path) is some(link)
      and state.snapshot.entries.get(path) is some(file)
      and link.kind is :file(_)
      and link.identity.device == file.identity.device
      and link.identity.inode == file.identity.inode
  }
}

pub proof fn only_a_recorded_original_passes_for_a_move(
  lesson: Lesson,
  state: State,
  history: History,
  goal: Goal,
) {
  require lesson.goals.has(goal)
  require verdict(lesson, state, history) is :passed

  claim if goal.want is :original(seed) {
    state.snapshot.entries.get(goal.path) is some(moved) and any original in state.originals.files {
      original.seed == seed.path
        and original.identity.device == moved.identity.device
        and original.identity.inode == moved.identity.inode
    }
  }
}

spec fn is_reached(state: State, goal: Goal) -> Bool {
  entries = state.snapshot.entries
  entry = entries.get(goal.path) else return goal.want is :absent
  match goal.want {
    :absent => false
    :folder => entry.kind is :folder
    :original(seed) => holds(entry, seed) and is_on_record(state, seed, entry)
    :contents_of(seed) => holds(entry, seed)
    :line(line) => entry.kind is :file(:text(text)) and text.trim_end() == line
    :hard_link_to(path) => entry.kind is :file(_)
      and entries.get(path) is some(other)
      and are_one(entry.identity, other.identity)
    :separate_from(path) => if entries.get(path) is some(other) {
      not are_one(entry.identity, other.identity)
    } else {
      true
    }
    :symlink_to(path) => entry.kind is :symlink(_, :inside(destination)) and destination == path
    :mode(mode) => entry.mode == mode
  }
}

spec fn holds(entry: Entry, seed: Seed) -> Bool {
  entry.kind is :file(:text(text)) and text == seed.text
}

spec fn are_one(a: Identity, b: Identity) -> Bool {
  was_reused = a.born is some(first) and b.born is some(second) and first != second
  a.device == b.device and a.inode == b.inode and not was_reused
}

spec fn is_on_record(state: State, seed: Seed, entry: Entry) -> Bool {
  any original in state.originals.files {
    original.seed == seed.path and are_one(original.identity, entry.identity)
  }
}

pub proof fn the_final_state_passes_exactly_when_it_is_the_goal(lesson: Lesson, state: State) {
  claim (verdict(lesson, state, :events_missed) is :passed)
    == (not state.snapshot.is_partial
      and (every goal in lesson.goals { is_reached(state, goal) })
      and every path, entry in state.snapshot.entries {
        (names.is_editor_temporary(path) and entry.kind is not :folder)
          or any goal in lesson.goals { goal.path == path }
      })
}

// `littered` is `clean` with one more file, which has an editor's name that no goal mentions.
pub proof fn an_editors_file_never_spoils_a_pass(
  lesson: Lesson,
  clean: State,
  littered: State,
  history: History,
  temporary: Text,
) {
  require verdict(lesson, clean, history) is :passed
  require names.is_editor_temporary(temporary)
  require every goal in lesson.goals {
    goal.path != temporary and goal.want != :separate_from(temporary)
  }

  require not clean.snapshot.entries.has(temporary)
  require littered.snapshot.entries.get(temporary) is some(entry) and entry.kind is not :folder
  require every path: Text {
    path == temporary or littered.snapshot.entries.get(path) == clean.snapshot.entries.get(path)
  }

  require littered.originals == clean.originals and not littered.snapshot.is_partial

  claim verdict(lesson, littered, history) is :passed
}

pub proof fn missed_events_are_never_held_against_a_student(
  lesson: Lesson,
  state: State,
  history: History,
) {
  claim verdict(lesson, state, :events_missed) is not :over_limit(_)
  claim if verdict(lesson, state, history) is :passed {
    verdict(lesson, state, :events_missed) is :passed
  }
}

spec fn is_intact(state: State, seed: Seed, entry: Entry) -> Bool {
  entry.kind is :file(:text(text)) and text == seed.text and any original in state.originals.files {
    original.seed == seed.path and original.identity == entry.identity
  }
}

pub proof fn nothing_is_called_destroyed_while_it_is_in_the_folder(
  lesson: Lesson,
  state: State,
  history: History,
) {
  require every goal in lesson.goals {
    if goal.want is :original(seed) | :contents_of(seed) {
      any _, entry in state.snapshot.entries { is_intact(state, seed, entry) }
    }
  }

  claim verdict(lesson, state, history) is not :destroyed(_)
}

spec fn is_gone(state: State, goal: Goal) -> Bool {
  entries = state.snapshot.entries
  :original(seed) | :contents_of(seed) = goal.want else return false
  has_file = any _, entry in entries { is_on_record(state, seed, entry) }
  may_have_contents = any _, entry in entries {
    entry.kind is :file(:unreadable)
      or (entry.kind is :file(:text(text) | :other(text)) and text.contains(seed.text))
  }

  not state.snapshot.is_partial
    and not state.moved_out.has(seed.path)
    and (not may_have_contents or (goal.want is :original(_) and not has_file))
}

pub proof fn nobody_is_left_to_work_on_without_something_essential(
  lesson: Lesson,
  state: State,
  history: History,
  goal: Goal,
) {
  require lesson.goals.has(goal) and is_gone(state, goal)

  claim verdict(lesson, state, history) is :destroyed(_) | :over_limit(_)
}

spec fn may_restore(lesson: Lesson, state: State, path: Str) -> Bool {
  _ = restores.allow(lesson, :open, state, path) catch _ { return false }
  true
}

spec fn starts_with(lesson: Lesson, seed: Seed) -> Bool {
  lesson.files.has(seed) and every file in lesson.files { file == seed or file.path != seed.path }
}

// Otherwise a restore would be a way to copy a file, or to undo a move for free.
pub proof fn a_file_that_survives_is_never_restored(lesson: Lesson, state: State, seed: Seed) {
  require starts_with(lesson, seed)
  require state.snapshot.is_partial
    or state.moved_out.has(seed.path)
    or any _, entry in state.snapshot.entries { is_intact(state, seed, entry) }

  claim not may_restore(lesson, state, seed.path)
}

pub proof fn what_is_called_destroyed_may_be_restored(
  lesson: Lesson,
  state: State,
  history: History,
) {
  require every goal in lesson.goals {
    if goal.want is :original(seed) | :contents_of(seed) { starts_with(lesson, seed) }
  }

  claim if verdict(lesson, state, history) is :destroyed(:file(path) | :contents(path)) {
    may_restore(lesson, state, path) == not state.snapshot.entries.has(path)
  }
}
