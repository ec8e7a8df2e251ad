// One try at a lesson, kept up to date from the observer's bursts.

import io
import json { Json }
import ./backups { SeenSaves }
import ./departures { Departures }
import ./events
import ./goals { State }
import ./interpreter
import ./judge { History, Verdict }
import ./lessons { Lesson }
import ./observer { Burst }
import ./originals { Originals }
import ./pins { Pins }
import ./practice
import ./snapshots { Identity, Snapshot }
import ./steps { Step }
import ./survey

pub type Attempt {
  pub readonly lesson: Lesson,
  pub readonly state: State,
  pub readonly history: History,
  pub readonly moves_left: Int? = none,
  held: Pins,
  departures: Departures = Departures.new(),
  seen_saves: SeenSaves = SeenSaves.new(),
}

// What a coach that's watching has found, which a look at the folder may not show.
pub data Findings {
  saw_all: Bool = false,
  moves_left: Int? = none,
  moved_out: List<Text> = [],
  has_loss: Bool = false,
}

pub Findings is Json { removed = ["may_move"] }

// Builds the practice folder afresh.
pub fn Attempt.begin(home: io.Folder, take lesson: Lesson) -> Attempt {
  known = practice.build(home, lesson)
  state = State { snapshot: survey.take_snapshot(home, practice.folder_name), originals: known }
  Attempt.of(home, lesson, state, :complete([]))
}

// Picks up an attempt that we haven't been watching.
pub fn Attempt.resume(
  home: io.Folder,
  take lesson: Lesson,
  take snapshot: Snapshot,
  take known: Originals,
) -> Attempt {
  Attempt.of(home, lesson, State { snapshot, originals: known }, :events_missed)
}

fn Attempt.of(
  home: io.Folder,
  take lesson: Lesson,
  take state: State,
  take history: History,
) -> Attempt {
  var attempt = Attempt { lesson, state, history, held: Pins.new() }
  attempt.locate_originals(home)
  attempt
}

// Returns the burst's steps, as far as they can be told.
pub fn Attempt.advance(edit self, home: io.Folder, take burst: Burst) -> List<Step> {
  // Missed events are never forgotten, and until then nor is any step.
  claim if succeeds and @history is :complete(all) {
    old @history is :complete(before)
      and all == before + result
      and not (old burst).has_missed_events
  }

  var taken = List<Step>(), backups_outside = List<Identity>(), is_explained = false
  if not burst.has_missed_events {
    seen = events.from_changes(burst.changes, burst.after)
    replay = interpreter.replay(@lesson, @state.snapshot, seen, @state.originals, @seen_saves)
    is_explained = replay.explains(burst.after) and not burst.after.is_partial
    taken = replay.steps()
    backups_outside = replay.backups_outside

    deleted = @held.unheld(@state.originals).filter(identity => replay.deleted_unread(identity))
    @state.originals = replay.originals
    @seen_saves = replay.seen_saves
    for identity in deleted { @forget(identity) }
  }

  if not is_explained { @history = :events_missed }
  if edit @history is :complete(earlier) { earlier.extend(taken) }
  @moves_left = judge.moves_left(@lesson, @history)
  @state.snapshot = burst.after
  @seen_saves.forget_missing_bak_files(@state.snapshot)
  @locate_originals(home, backups_outside)
  taken
}

pub fn Attempt.state_for_restoring(self) -> State {
  State { ..@state, moved_out: @departures.intact(@state, @held) }
}

// Goes on from `state`, in which the coach has put back the file at `path`. That's no step.
pub fn Attempt.take_in_restore(edit self, home: io.Folder, take state: State, path: Str) {
  // The new file may have the inode number of one that was deleted.
  @seen_saves.forget_original(state.snapshot.entries[path].identity)
  @state = state
  @locate_originals(home)
}

fn Attempt.locate_originals(edit self, home: io.Folder, backups_outside: [Identity] = []) {
  @held.hold(home, @state.snapshot, @state.originals)
  for identity in @held.release_deleted(@state.snapshot) { @forget(identity) }

  @departures.update(@lesson, @state, @held, backups_outside)
  @state.moved_out = @departures.recoverable(@state, @held)
}

// Forgets an original that was deleted, since another file may get its inode number.
fn Attempt.forget(edit self, identity: Identity) {
  @state.originals.forget(identity)
  @seen_saves.forget_original(identity)
}

pub fn Attempt.verdict(self) -> Verdict { judge.verdict(@lesson, @state, @history) }

pub fn Attempt.findings(self) -> Findings {
  Findings {
    saw_all: @history is :complete(_),
    moves_left: @moves_left,
    moved_out: @state.moved_out,
    has_loss: @verdict() is :destroyed(_),
  }
}

// Takes the word of a coach that's still watching, and that has found no limit broken.
pub fn Attempt.adopt(edit self, found: Findings) {
  if found.saw_all { @history = :complete([]) }
  @moves_left = found.moves_left
  @state.moved_out = found.moved_out
}
