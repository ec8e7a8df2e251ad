// Finds the files that a student mustn't get rid of, although a hint finds fault with them.

import ./goals { State }
import ./lessons { Lesson, Seed }
import ./snapshots { Entry }

type Need = file(Seed) | contents(Seed)

fn supplies(state: State, entry: Entry, need: Need) -> Bool {
  // The claims below rest on this function, so it's held to the snapshot's own fields.
  claim if need is :file(seed) {
    result
      == (entry.kind is :file(_) and any original in state.originals.files {
        original.seed == seed.path and original.identity.is_same_file(entry.identity)
      })
  }

  claim if need is :contents(seed) {
    result == (entry.kind is :file(:text(held) | :other(held)) and held.contains(seed.text))
  }

  match need {
    :file(seed) => state.is_original(entry, seed)
    :contents(seed) => entry.includes(seed.text)
  }
}

// Whether the names that are kept have every original and all the contents that the goals need, as
// far as the folder has them.
pub spec fn are_kept(lesson: Lesson, state: State, is_kept: fn(Str) -> Bool) -> Bool {
  every goal in lesson.goals {
    (if goal.want is :original(seed) { is_met(state, :file(seed), is_kept) })
      and (if goal.want is :original(seed) | :contents_of(seed) {
        is_met(state, :contents(seed), is_kept)
      })
  }
}

spec fn is_met(state: State, need: Need, is_kept: fn(Str) -> Bool) -> Bool {
  (every _, entry in state.snapshot.entries { not supplies(state, entry, need) })
    or any path, entry in state.snapshot.entries { supplies(state, entry, need) and is_kept(path) }
}

// Returns those of the `doomed` names that have to stay for now.
pub fn among(lesson: Lesson, state: State, doomed: Set<Text>) -> List<Text> {
  claim are_kept(lesson, state, path => result.has(path) or not doomed.has(path))

  var spared = List<Text>()
  for goal in lesson.goals {
    if state.meets(goal) and not doomed.has(goal.path) { continue }
    if goal.want is :original(seed) { spare(edit spared, state, :file(seed), doomed) }
    if goal.want is :original(seed) | :contents_of(seed) {
      spare(edit spared, state, :contents(seed), doomed)
    }
  }

  spared
}

fn spare(edit spared: List<Text>, state: State, need: Need, doomed: Set<Text>) {
  claim is_met(state, need, path => spared.has(path) or not doomed.has(path))
  claim every path in old spared { spared.has(path) }

  candidates = if need is :file(seed) {
    state.names_of_original(seed)
  } else {
    state.snapshot.entries.filter_map((path, entry) => if supplies(state, entry, need) {
      copy path
    } else {
      none
    })
  }

  is_at_risk = candidates.all(path => doomed.has(path) and not spared.has(path))
  if is_at_risk and candidates.first() is some(path) { spared.push(path) }
}
