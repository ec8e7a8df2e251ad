// The harms that a verdict must never do, for any lesson and any folder. They're stated from the
// snapshot's own fields, and not by the judge's helpers.

import ./goals { State }
import ./judge { History, verdict }
import ./lessons { Goal, Lesson, Seed }
import ./names
import ./snapshots { Entry }

pub proof fn a_copy_never_passes_for_a_hard_link(
  lesson: Lesson,
  state: State,
  history: History,
  goal: Goal,
) {
  require lesson.goals.has(goal)
  require verdict(lesson, state, history) is :passed

  claim if goal.want is :hard_link_to(path) {
    state.snapshot.entries.get(goal.path) is some(link)
      and state.snapshot.entries.get(path) is some(file)
      and link.kind is :file(_)
      and link.identity.device == file.identity.device
      and link.identity.inode == file.identity.inode
  }
}

pub proof fn only_a_recorded_original_passes_for_a_move(
  lesson: Lesson,
  state: State,
  history: History,
  goal: Goal,
) {
  require lesson.goals.has(goal)
  require verdict(lesson, state, history) is :passed

  claim if goal.want is :original(seed) {
    state.snapshot.entries.get(goal.path) is some(moved) and any original in state.originals.files {
      original.seed == seed.path
        and original.identity.device == moved.identity.device
        and original.identity.inode == moved.identity.inode
    }
  }
}

// `littered` is `clean` with one more file, which has an editor's name that no goal mentions.
pub proof fn an_editors_file_never_spoils_a_pass(
  lesson: Lesson,
  clean: State,
  littered: State,
  history: History,
  temporary: Text,
) {
  require verdict(lesson, clean, history) is :passed
  require names.is_editor_temporary(temporary)
  require every goal in lesson.goals {
    goal.path != temporary and goal.want != :separate_from(temporary)
  }

  require not clean.snapshot.entries.has(temporary)
  require littered.snapshot.entries.get(temporary) is some(entry) and entry.kind is not :folder
  require every path: Text {
    path == temporary or littered.snapshot.entries.get(path) == clean.snapshot.entries.get(path)
  }

  require littered.originals == clean.originals and not littered.snapshot.is_partial

  claim verdict(lesson, littered, history) is :passed
}

pub proof fn missed_events_are_never_held_against_a_student(
  lesson: Lesson,
  state: State,
  history: History,
) {
  claim verdict(lesson, state, :events_missed) is not :over_limit(_)
  claim if verdict(lesson, state, history) is :passed {
    verdict(lesson, state, :events_missed) is :passed
  }
}

spec fn is_intact(state: State, seed: Seed, entry: Entry) -> Bool {
  entry.kind is :file(:text(text)) and text == seed.text and any original in state.originals.files {
    original.seed == seed.path and original.identity == entry.identity
  }
}

pub proof fn nothing_is_called_destroyed_while_it_is_in_the_folder(
  lesson: Lesson,
  state: State,
  history: History,
) {
  require every goal in lesson.goals {
    if goal.want is :original(seed) | :contents_of(seed) {
      any _, entry in state.snapshot.entries { is_intact(state, seed, entry) }
    }
  }

  claim verdict(lesson, state, history) is not :destroyed(_)
}
