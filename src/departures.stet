// Rules on which of the lesson's files count as moved out of the practice folder, and so as not
// destroyed. Only the originals that are held open can be followed there.

import ./backups
import ./goals { State }
import ./lessons { Lesson, Seed }
import ./pins { Pins }
import ./snapshots { Identity }

// An original that's outside, and whose seed has nothing but backups left in the folder.
data Departure { identity: Identity, seed: Seed }

pub type Departures {
  current: List<Departure> = [],
  // The originals that are outside but don't count. One that's brought back in is as good as ever.
  written_off: Set<Identity> = Set(),
}

pub fn Departures.new() -> Departures { Departures {} }

// Call this after each change to the folder, with the old versions that its saves moved outside.
// Those are written off. So is a version that's outside while the one inside has its contents
// destroyed, or else freeing that one's name would undo the loss and take away the restore.
pub fn Departures.update(
  edit self,
  lesson: Lesson,
  state: State,
  held: Pins,
  backups_outside: [Identity],
) {
  inside = seeds_inside(lesson, state)
  var next = Departures {}
  for identity in held.identities() {
    if state.snapshot.has_file(identity) { continue }
    if @written_off.has(identity) or backups_outside.any(backup => backup.is_same_file(identity)) {
      next.written_off.add(identity)
      continue
    }

    seed = lesson.seed_at(state.originals.seed_of(identity) else continue) else continue
    if not inside.has(seed.path) {
      next.current.push(Departure { identity, seed })
    } else if not state.may_hold_contents(seed) {
      next.written_off.add(identity)
    }
  }

  self = next
}

fn seeds_inside(lesson: Lesson, state: State) -> Set<Text> {
  known = state.originals
  Set.of(state.snapshot.entries.filter_map((path, entry) => {
    if backups.is_backup(lesson, known, path, entry) { none } else { known.seed_of(entry.identity) }
  }))
}

// For a verdict, a seed that has left counts as moved out if it has its contents, or any file in
// the folder does, since the student can still mend it.
pub fn Departures.recoverable(self, state: State, held: Pins) -> List<Text> {
  var found = List<Text>()
  for departure in @current {
    seed = departure.seed
    if held.has_contents(departure.identity, seed) or state.may_hold_contents(seed) {
      found.push(seed.path)
    }
  }

  found
}

// For a restore, it counts only if one of its own versions has them, so a spoiled one may be put
// back.
pub fn Departures.intact(self, state: State, held: Pins) -> List<Text> {
  if @current.is_empty() { return [] }  // This only saves the search.
  departed = Map.of(@current, departure => (copy departure.seed.path, copy departure.seed))
  var found = List<Text>()
  for identity in held.identities() {
    seed = departed.get(state.originals.seed_of(identity) else continue) else continue
    if not @written_off.has(identity) and held.has_contents(identity, seed) {
      found.push(seed.path)
    }
  }

  found
}
